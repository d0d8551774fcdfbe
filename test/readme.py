#!/usr/bin/env python3
"""Runs the example in README.md, and checks that it prints what's shown there."""
import os
import shutil
import subprocess
from pathlib import Path

project = Path(__file__).resolve().parent.parent
shutil.copytree(project / "example", "example")
example = (project / "README.md").read_text(encoding="utf-8").split("```console\n")[1].split("```")[0]

exit_codes = []
for step in example.split("$ tmp/main ")[1:]:
    arguments, shown = step.split("\n", 1)
    result = subprocess.run([os.environ["PROGRAM"], *arguments.split()], capture_output=True, text=True)
    assert result.stdout + result.stderr == shown, result
    exit_codes.append(result.returncode)

assert exit_codes == [0, 4, 1]
