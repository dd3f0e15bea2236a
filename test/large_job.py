#!/usr/bin/env python3
# Runs the built program, $PROGRAM, on a large job, and checks every sentence with another XML
# parser. It runs in an empty folder.
import os
import subprocess
import xml.etree.ElementTree as ElementTree

FILE_COUNT = 40
UNITS_PER_FILE = 2500
SHAPE_COUNT = 500
NAMESPACE = "urn:oasis:names:tc:xliff:document:1.2"


def word(number):
    return "".join(chr(ord("a") + int(digit)) for digit in str(number))


def unit(number, verb, state):
    name = word(number % SHAPE_COUNT)
    tag = f'<g id="{number}">AB-{number}</g>'
    lock = ' translate="no"' if is_locked(number) else ""
    return (
        f'<trans-unit id="{number}"{lock}>'
        f"<source>Tighten {name} &amp; its {tag} to {number % 90}.5 Nm.</source>"
        f'<target state="{state}">{name} &amp; {tag} mit {number % 90},5 Nm {verb}.</target>'
        "</trans-unit>\n"
    )


def is_locked(number):
    return number % 7 == 3


def numbers_in(index):
    return range(index * UNITS_PER_FILE, (index + 1) * UNITS_PER_FILE)


def document(index, verb, state):
    units = "".join(unit(number, verb, state) for number in numbers_in(index))
    return (
        f'<xliff version="1.2" xmlns="{NAMESPACE}">'
        f'<file original="part{index}" source-language="en" target-language="de">'
        f"<body>\n{units}</body></file></xliff>\n"
    )


def write(name, text):
    with open(name, "w", encoding="utf-8") as file:
        file.write(text)


def spread():
    command = [os.environ["PROGRAM"], "corrections.xlf", *names]
    return subprocess.run(command, check=True, stdout=subprocess.PIPE, text=True).stdout


def targets(root):
    path = f".//{{{NAMESPACE}}}trans-unit/{{{NAMESPACE}}}target"
    return [(t.text, t[0].attrib, t[0].text, t[0].tail) for t in root.findall(path)]


names = [f"part{index}.xlf" for index in range(FILE_COUNT)]
for index, name in enumerate(names):
    write(name, document(index, "drehen", "translated"))

# She corrects every sentence of the first file.
write("corrections.xlf", document(0, "anziehen", "signed-off"))

total = FILE_COUNT * UNITS_PER_FILE
locked = sum(map(is_locked, range(total)))
assert spread().endswith(f"\n{total - locked} corrected, {locked} locked\n")

for index, name in enumerate(names):
    old = targets(ElementTree.fromstring(document(index, "drehen", "")))
    new = targets(ElementTree.fromstring(document(index, "anziehen", "")))
    expected = [a if is_locked(n) else b for n, a, b in zip(numbers_in(index), old, new)]
    assert targets(ElementTree.parse(name).getroot()) == expected, name

inodes = [os.stat(name).st_ino for name in names]
assert spread().endswith(f"\n{total - locked} already right, {locked} locked\n")
assert inodes == [os.stat(name).st_ino for name in names], "the second run saved a file"
