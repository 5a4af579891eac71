#!/usr/bin/env python3
"""Runs README.md's `sh` blocks in one shell, and expects them to print its `text` blocks."""
import os
import re
import subprocess
from pathlib import Path

README = (Path(__file__).resolve().parent.parent / "README.md").read_text()

# The program is built already, and the server has to stop even if a command fails.
SET_UP = """
set -euo pipefail
stet() { mkdir tmp && ln -s "$PROGRAM" tmp/main; }
trap 'kill $SERVER 2> /dev/null || true' EXIT
"""


def blocks(language):
    return "".join(re.findall(f"```{language}\n(.*?)```", README, re.DOTALL))


commands = blocks("sh").replace("http://127.0.0.1:8080", os.environ["URL"])
script = SET_UP + commands + "wait $SERVER"
printed = subprocess.check_output(["timeout", "60", "bash", "-c", script], text=True)
assert printed == blocks("text"), printed
