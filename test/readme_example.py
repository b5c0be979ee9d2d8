#!/usr/bin/env python3
"""Runs the requests in README.md's example, which have to give the report that it shows."""
import os
import pathlib
import re
import subprocess

from support.service import TOKEN, running

readme = (pathlib.Path(__file__).resolve().parent.parent / "README.md").read_text()
[_, requests] = re.findall(r"```sh\n(.*?)```", readme, re.DOTALL)
[shown] = re.findall(r"```json\n(.*?)```", readme, re.DOTALL)

with running():
    script = requests.replace("127.0.0.1:8080", os.environ["URL"])
    printed = subprocess.check_output(["sh", "-ec", script], env={**os.environ, "ADMIN_TOKEN": TOKEN}, text=True)

assert '"error"' not in printed, printed
assert printed.splitlines()[-1] == "".join(shown.split()), printed
