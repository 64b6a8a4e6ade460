#!/usr/bin/env python3
"""Types README.md's example into the built server, and checks that each reply is as it's shown."""
import pathlib
import re
import sys

sys.dont_write_bytecode = True
from server import Client, Server

README = (pathlib.Path(__file__).resolve().parent.parent / "README.md").read_text()
[TEACHERS] = re.findall(r"^    TEACHERS=(\S+)", README, re.MULTILINE)
CALLS = re.findall(r"^    > (.*)\n((?:    [^>].*\n)+)", README, re.MULTILINE)

assert {"ASSESS", "GAME", "FIT", "PAIR"} <= {request.split()[0] for request, _ in CALLS}
with Server(TEACHERS):
    client = Client(is_teacher=False)
    for request, shown in CALLS:
        reply = client.call(request)
        assert reply == [line.strip() for line in shown.splitlines()], (request, reply)
