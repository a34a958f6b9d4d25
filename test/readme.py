#!/usr/bin/env python3
"""Checks that the example at the top of README.md runs as shown."""
import os
import re
import shutil
import subprocess
import textwrap
from pathlib import Path

PROJECT = Path(__file__).resolve().parent.parent

example = (PROJECT / "README.md").read_text().split("\n## ")[1]
indented_blocks = re.findall(r"^    .*\n(?:\n*    .*\n)*", example, re.MULTILINE)
description, commands, printed, one_input, manifest, table = map(textwrap.dedent, indented_blocks)

shutil.copytree(PROJECT / "examples", "examples")
assert Path("examples/towns.pack").read_text() == description

Path("tmp").mkdir()
_, *arguments = commands.splitlines()[-1].split()
assert subprocess.check_output([os.environ["PROGRAM"], *arguments], text=True) == printed
assert Path("tmp/towns/in/tow003.in").read_text() == one_input
assert Path("tmp/towns/manifest.json").read_text().startswith(manifest)
assert Path("tmp/towns/extremes.txt").read_text().startswith(table)
