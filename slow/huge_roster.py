#!/usr/bin/env python3
"""Casts five parts from 4,000 actors who are free on all of 62 days, through the built server.

Joining takes about a minute, so the gate doesn't run this. Run `stet build && slow/huge_roster.py`.
"""
import os
import pathlib
import sys
import tempfile
import time

ACTORS = 4_000
project = pathlib.Path(__file__).resolve().parent.parent
os.environ |= dict(PROGRAM=str(project / "tmp/main"), PORT="8123", URL="http://127.0.0.1:8123")
sys.dont_write_bytecode = True
sys.path.append(str(project / "test"))
from large_roster import add_actors, cast_a_family, running_server

with tempfile.TemporaryDirectory() as folder:
    os.chdir(folder)

    # Restarting keeps under the server's limit on sign-ups from one address.
    for first in range(0, ACTORS, 250):
        with running_server():
            add_actors(range(first, first + 250))

    with running_server() as admin:
        started = time.monotonic()
        cast_a_family(admin, ACTORS)
        assert time.monotonic() - started < 10
