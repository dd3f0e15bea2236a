#!/usr/bin/env python3
# Runs the built program, $PROGRAM, on a job that declares a prefix inside its units, and opens what
# it saves with a parser that knows namespaces. It runs in an empty folder.
import os
import subprocess
import xml.etree.ElementTree as ElementTree

CLOSE = "Close the cover before you start."
FIXED = "Vor dem Start die Haube schließen."
DECLARATION = 'xmlns:its="urn:example:its"'


def term(text):
    return f'<mrk mtype="term" its:term="yes">{text}</mrk>'


def write(name, *units):
    body = "".join(f'<trans-unit id="{n}">{unit}</trans-unit>' for n, unit in enumerate(units, 1))
    with open(name, "w", encoding="utf-8") as file:
        file.write(f'<xliff version="1.2"><file original="m"><body>{body}</body></file></xliff>')


write("fixes.xlf", f'<source>{CLOSE}</source><target state="signed-off">{FIXED}</target>')
write(
    "job.xlf",
    f"<source>{CLOSE}</source>"
    f"<target {DECLARATION}>Vor dem Start den {term('Deckel')} schließen.</target>",
    f"<source {DECLARATION}>{term(CLOSE)}</source>",
)

command = [os.environ["PROGRAM"], "fixes.xlf", "job.xlf"]
report = subprocess.run(command, check=True, stdout=subprocess.PIPE, encoding="utf-8").stdout
assert report.splitlines() == [
    f"job.xlf: 1: corrected: {FIXED}",
    f"job.xlf: 2: corrected: {term(FIXED)}",
    "2 corrected",
]

marks = ElementTree.parse("job.xlf").findall(".//target/mrk")
found = [(mark.text, mark.get("{urn:example:its}term")) for mark in marks]
assert found == [("Deckel", "yes"), (FIXED, "yes")]
