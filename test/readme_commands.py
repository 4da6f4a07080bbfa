#!/usr/bin/env python3
# Runs the commands that README.md shows, and checks that they print what it says.
import os
import re
import shutil
import subprocess
import textwrap

from common import PROJECT

shutil.copytree(PROJECT / "examples", "examples")
readme = (PROJECT / "README.md").read_text()
shown = re.findall(r"^    \$ out/giraffe (.*)\n((?:    .*\n)+)", readme, flags=re.MULTILINE)
assert len(shown) >= 2, "README.md should show a first coat and a refit"
for arguments, output in shown:
    printed = subprocess.check_output([os.environ["PROGRAM"], *arguments.split()], text=True)
    assert printed == textwrap.dedent(output), printed
