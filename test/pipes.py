#!/usr/bin/env python3
# Runs the built program, $PROGRAM, on real pipes, which the simulated disk doesn't have. It runs in
# an empty folder.
import os
import subprocess
from pathlib import Path


def document(name, translation, state="translated"):
    return (
        f'<xliff version="1.2"><file original="{name}"><body><trans-unit id="1">'
        f'<source>Tighten all the screws.</source><target state="{state}">{translation}</target>'
        "</trans-unit></body></file></xliff>"
    )


def spread(*arguments, piped=""):
    command = [os.environ["PROGRAM"], *arguments]
    run = subprocess.run(command, input=piped, capture_output=True, text=True, timeout=20)
    return run.returncode, run.stdout, run.stderr


def expect_refusal(name, piped=""):
    message = f"spread: {name} isn't a regular file, so it can't be updated in place\n"
    for files in [("job.xlf", name), (name, "job.xlf")]:
        result = spread("fixes.xlf", *files, piped=piped)
        assert result == (2, "", message), result
        assert Path("job.xlf").read_text() == JOB


JOB, FIXES = document("job", "Alt."), document("job", "Neu.", "final")
Path("job.xlf").write_text(JOB)
Path("fixes.xlf").write_text(FIXES)

expect_refusal("/dev/stdin", piped=document("piped", "Alt."))

# It's refused whether or not it would change, and without waiting for anyone to write to it.
expect_refusal("/dev/stdin", piped=document("piped", "Neu."))
os.mkfifo("pipe")
os.symlink("pipe", "link")
for name in ["pipe", "link", "/dev/null"]:
    expect_refusal(name)

# What's only read may be a pipe.
code, report, _ = spread("--dry-run", "fixes.xlf", "/dev/stdin", piped=JOB)
assert (code, report) == (0, "/dev/stdin: 1: corrected: Neu.\n1 corrected\n")
assert spread("/dev/stdin", "job.xlf", piped=FIXES) == (
    0, "job.xlf: 1: corrected: Neu.\n1 corrected\n", ""
)
assert ">Neu.</target>" in Path("job.xlf").read_text()
