#!/usr/bin/env python3
# Runs the built program, $PROGRAM, on large jobs with split units, and checks every segment with
# another XML parser. It runs in an empty folder.
import os
import subprocess
import xml.etree.ElementTree as ElementTree

TOTAL = 100_000


# A torque of 1 would be doubtful, for its plural.
def torque(number):
    return number + 2


def original(number):
    return f"Tighten the bolts to {torque(number)} Nm."


def usual(number):
    return f"Bolzen auf {torque(number)} Nm drehen."


# No two of these are worded alike.
def varied(number):
    word = "".join(chr(ord("a") + int(digit)) for digit in str(number))
    return f"Bolzen {word} auf {torque(number)} Nm drehen."


def fixed(number):
    return f"Mit {torque(number)} Nm anziehen."


def is_locked(number):
    return number % 7 == 3


def marks(numbers, text):
    return " ".join(f'<mrk mtype="seg" mid="{n}">{text(n)}</mrk>' for n in numbers)


def unit(numbers, translation, conf="Draft"):
    target = f"<target>{marks(numbers, translation)}</target>" if translation else ""
    entries = "".join(
        f'<sdl:seg id="{n}" conf="{conf}" locked="{str(is_locked(n)).lower()}"/>' for n in numbers
    )
    return (
        f'<trans-unit id="{numbers[0]}"><source>{" ".join(map(original, numbers))}</source>'
        f"<seg-source>{marks(numbers, original)}</seg-source>{target}"
        f"<sdl:seg-defs>{entries}</sdl:seg-defs></trans-unit>\n"
    )


def write(name, units):
    with open(name, "w", encoding="utf-8") as file:
        file.write('<xliff version="1.2" xmlns:sdl="urn:editor"><file original="manual"><body>\n')
        file.write("".join(units) + "</body></file></xliff>\n")


def spread(*options):
    command = [os.environ["PROGRAM"], *options, "corrections.xlf", "job.xlf"]
    report = subprocess.run(command, check=True, stdout=subprocess.PIPE, text=True, timeout=60)
    return report.stdout.splitlines()[-1]


def check(unit_size, translation, options=()):
    starts = range(0, TOTAL, unit_size)
    write("job.xlf", [unit(range(start, start + unit_size), translation) for start in starts])
    write("corrections.xlf", [unit([0], fixed, "ApprovedTranslation")])
    locked = sum(map(is_locked, range(TOTAL)))
    assert spread(*options) == f"{TOTAL - locked} corrected, {locked} locked"

    root = ElementTree.parse("job.xlf").getroot()
    found = [(mark.get("mid"), mark.text) for mark in root.findall(".//trans-unit/target/mrk")]
    kept = translation or (lambda _: None)
    assert found == [(str(n), kept(n) if is_locked(n) else fixed(n)) for n in range(TOTAL)]

    old = [(version.get("mid"), version[0].text) for version in root.iter("alt-trans")]
    assert old == [(str(n), kept(n)) for n in range(TOTAL) if not is_locked(n)]

    confs = [entry.get("conf") for entry in root.iter("{urn:editor}seg")]
    repeats = ["Draft" if translation or is_locked(n) else "Translated" for n in range(1, TOTAL)]
    assert confs == ["ApprovedTranslation", *repeats]

    inode = os.stat("job.xlf").st_ino
    assert spread(*options) == f"{TOTAL - locked} already right, {locked} locked"
    assert inode == os.stat("job.xlf").st_ino, "the second run saved the file"


check(unit_size=5, translation=usual)
check(unit_size=TOTAL, translation=None)
check(unit_size=5, translation=varied, options=["--any-wording"])


def icon(number, state):
    text = '<x id="1"/>'
    target = f'<target state="{state}">{text}</target>'
    return f'<trans-unit id="{number}"><source>{text}</source>{target}</trans-unit>\n'


# Each of these is very short, and has to look past all the others for its neighbors.
write("job.xlf", [icon(number, "translated") for number in range(TOTAL)])
write("corrections.xlf", [icon(0, "final")])
assert spread() == f"{TOTAL} already right"
