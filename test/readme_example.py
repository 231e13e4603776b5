#!/usr/bin/env python3
# README.md shows the example's own file, and just what it prints.
import os
import subprocess
import sys
from pathlib import Path

project = Path(__file__).resolve().parent.parent
readme = (project / "README.md").read_text(encoding="utf-8")
file = project / "example/announcements.json"

command = [sys.executable, project / "example/practice.py", os.environ["PROGRAM"], file]
printed = subprocess.check_output(command, text=True, timeout=120)
assert f"```json\n{file.read_text()}```" in readme
assert f"```text\n{printed}```" in readme, printed
