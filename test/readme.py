#!/usr/bin/env python3
"""Runs README.md's example as it's shown, but on this script's own port and with the server that's
already built. What it prints has to end as README.md says.
"""
import os
import re
import signal
import subprocess
from contextlib import suppress
from pathlib import Path

readme = (Path(__file__).resolve().parent.parent / "README.md").read_text(encoding="utf-8")
steps = "".join(re.findall(r"```sh\n(.*?)```", readme, re.DOTALL))
[shown] = re.findall(r"```text\n(.*?)```", readme, re.DOTALL)

Path("tmp").mkdir()
Path("tmp/main").symlink_to(os.environ["PROGRAM"])
shell = subprocess.Popen(
    ["sh", "-ec", steps.replace("stet build\n", "").replace("8080", os.environ["PORT"])],
    env={**os.environ, "TMPDIR": os.getcwd()},
    stdout=subprocess.PIPE,
    text=True,
    start_new_session=True,
)
try:
    printed, _ = shell.communicate(timeout=120)
finally:
    # If a step failed, the example never stopped its server.
    with suppress(ProcessLookupError):
        os.killpg(shell.pid, signal.SIGKILL)

assert shell.returncode == 0 and printed.endswith(shown), printed
assert Path("tmp/tower.html").read_text(encoding="utf-8").count("<polygon") == 3
