#!/usr/bin/env python3
# Runs README.md's example with the built program, $PROGRAM, and checks that it goes as shown. It
# runs in an empty folder.
import os
import re
import shutil
import subprocess
from pathlib import Path

PROJECT = Path(__file__).resolve().parent.parent


def read(path):
    return Path(path).read_text(encoding="utf-8")


def blocks(language):
    return re.findall(rf"```{language}\n(.*?)```", read(PROJECT / "README.md"), re.DOTALL)


def run(command):
    return subprocess.check_output(command, shell=True, stderr=subprocess.STDOUT, encoding="utf-8")


def holds(path, excerpt):
    return " ".join(excerpt.split()) in " ".join(read(path).split())


shutil.copytree(PROJECT / "example", "example")
os.mkdir("tmp")
os.symlink(os.environ["PROGRAM"], "tmp/main")

[session] = blocks("console")
commands = re.findall(r"^\$ (.*)", session, re.MULTILINE)
assert "".join(f"$ {command}\n{run(command)}" for command in commands) == session

before, correction, corrected, doubtful = blocks("xml")
assert holds("example/manual.xlf", before)
assert holds("example/corrections.xlf", correction)
assert holds("tmp/manual.xlf", corrected)
assert holds("tmp/manual.xlf", doubtful)

saved = read("tmp/manual.xlf")
run(commands[-1])
assert read("tmp/manual.xlf") == saved, "the second run changed the file"
