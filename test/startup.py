#!/usr/bin/env python3
"""Checks how the built server exits when it can't start."""
import subprocess

from client import COMMAND, PROGRAM, new_server


def check(command, exit_code, reason):
    ended = subprocess.run(command, capture_output=True, text=True, timeout=60)
    assert ended.returncode == exit_code, ended
    assert reason in ended.stderr and ended.stdout == "", ended


check([PROGRAM], 2, "--listen is needed")
check([PROGRAM, "--listen", "nonsense"], 2, "--listen has to be HOST:PORT")
with new_server():
    check(COMMAND, 1, "in use")
