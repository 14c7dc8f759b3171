#!/usr/bin/env python3
"""Runs README.md's example, whose comment lines are what it has to print."""
import os
import re
import shutil
import subprocess
import sys
from pathlib import Path

from built_server import running

if not (shutil.which("curl") and shutil.which("jq")):
    Path(os.environ["SKIP_FILE"]).write_text("the example needs curl and jq")
    sys.exit()

# The first block builds the server and starts it, which `running` does here.
readme = (Path(__file__).resolve().parent.parent / "README.md").read_text()
steps = "".join(re.findall(r"```sh\n(.*?)```", readme, re.DOTALL)[1:])
with running():
    printed = subprocess.run(["bash", "-ec", steps], check=True, text=True, stdout=subprocess.PIPE, timeout=300).stdout

assert printed and printed.splitlines() == re.findall(r"^# (.*)", steps, re.MULTILINE), printed
