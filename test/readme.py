#!/usr/bin/env python3
# Runs the README's examples in order, with the built program, $PROGRAM, as tmp/main. Each has to
# print just what's shown.
import os
import re
import shutil
import subprocess
import textwrap
from pathlib import Path

project = Path(__file__).resolve().parent.parent
shutil.copytree(project / "examples", "examples")
os.mkdir("tmp")
os.symlink(os.environ["PROGRAM"], "tmp/main")

# An example is an indented line that begins with $, and the other indented lines after it.
readme = (project / "README.md").read_text()
examples = re.findall(r"^    \$ (.*)\n((?:    [^$].*\n)*)", readme, re.MULTILINE)
assert examples, "the README has no examples"
for command, shown in examples:
    printed = subprocess.getoutput(command)
    assert printed == textwrap.dedent(shown).rstrip("\n"), f"{command} printed:\n{printed}"
