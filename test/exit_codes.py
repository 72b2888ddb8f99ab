#!/usr/bin/env python3
"""Checks how the built server exits when it can't start."""
import os
import subprocess

from harness import PORT, server

LISTEN = ["--listen", f"127.0.0.1:{PORT}"]


def exit_code(*options):
    return subprocess.run([os.environ["PROGRAM"], *options], timeout=30).returncode


assert exit_code(*LISTEN, "--max-digits", "0") == 2
assert exit_code(*LISTEN, "--max-digits", "10000001") == 2
assert exit_code() == 2

with server(PORT):
    assert exit_code(*LISTEN) == 1
