#!/usr/bin/env python3
"""Starts the built server on a data folder from before games had a first day.

Its archive is the folder that commit 2789e30 wrote, given RIGHT, MISTYPED and FIT.
"""
import sys

sys.dont_write_bytecode = True
from server import Client, Server, unpack_data_for

RIGHT = "GAME g1 2026-03-01 ann bo 0 6.5 black"
MISTYPED = "GAME g2 1026-03-01 ann bo 0 6.5 black"


def check_ranking(client, ann, bo, summary):
    _, first, second, last = client.call("RANKING")
    assert first.startswith(f"RANK place=1 name=ann rating={ann} "), first
    assert second.startswith(f"RANK place=2 name=bo rating={bo} "), second
    assert last == summary, last


def run(server):
    client = Client()
    check_ranking(client, 2107, 893, "OK fit=2 games=2 students=2")
    assert client.call(MISTYPED) == ["OK duplicate"]
    assert client.call(MISTYPED.replace("black", "white")) == ["ERR conflict"]

    assert client.call("VOID g2") == ["OK voided"]
    assert client.call(MISTYPED) == ["ERR voided"]
    assert client.call("FIT")[-1] == "OK fit=3 games=1 students=2"
    check_ranking(client, 1673, 1327, "OK fit=3 games=1 students=2")

    server.crash_and_restart()
    client = Client()
    assert client.call(RIGHT) == ["OK duplicate"]
    assert client.call(MISTYPED) == ["ERR voided"]


unpack_data_for(__file__)
with Server() as server:
    run(server)
