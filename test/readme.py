#!/usr/bin/env python3
# Runs the example at the top of README.md, and compares what it prints with what's shown there.
import os
import pathlib
import re
import subprocess

project = pathlib.Path(__file__).resolve().parent.parent
blocks = re.findall(r"(?m)(?:^    .*\n)+", (project / "README.md").read_text())
commands, shown = [[line.strip() for line in block.splitlines()] for block in blocks[:2]]
build, command = commands
assert build == "stet build"

# This folder gets what the command would find in the project's, after a build.
os.symlink(project / "example", "example")
os.mkdir("tmp")
os.symlink(os.environ["PROGRAM"], "tmp/main")

run = subprocess.run(
    command,
    shell=True,
    env={**os.environ, "TMPDIR": os.getcwd()},
    stdout=subprocess.PIPE,
    stderr=subprocess.STDOUT,
    text=True,
    timeout=90,
)
assert (run.returncode, run.stdout.splitlines()) == (0, shown), run.stdout
