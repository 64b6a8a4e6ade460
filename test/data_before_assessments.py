#!/usr/bin/env python3
"""Starts the built server on a data folder from before there were assessments.

Its archive is the folder that commit 6dea903 wrote, given GAMES, VOID g3 and FIT.
"""
import sys

sys.dont_write_bytecode = True
from server import Client, Server, unpack_data_for

GAMES = [
    "GAME g1 2026-03-01 ann bo 0 6.5 black",
    "GAME g2 2026-04-01 bo ann 0 6.5 white",
    "GAME g3 2026-04-01 bo ann 0 6.5 black",
]


def check_games(client):
    assert [client.call(game) for game in GAMES] == [["OK duplicate"]] * 2 + [["ERR voided"]]


def run(server):
    client = Client()
    assert client.call("RANKING") == [
        "GROUP number=1 students=2 incomparable=0",
        "RANK place=1 name=ann rating=1719 uncertainty=346 date=2026-04-01",
        "RANK place=2 name=bo rating=1281 uncertainty=346 date=2026-04-01",
        "OK fit=4 games=2 students=2",
    ]
    check_games(client)

    assert client.call("ASSESS g3 2026-04-01 bo 15k") == ["ERR conflict"]
    assert client.call("ASSESS a1 2026-04-01 bo 15k") == ["OK recorded"]
    assert client.call("FIT")[-1] == "OK fit=5 games=2 students=2 assessments=1"
    ranking = client.call("RANKING")
    assert ranking == [
        "GROUP number=1 students=2 incomparable=0",
        "RANK place=1 name=ann rating=1130 uncertainty=387 date=2026-04-01 rank=10k",
        "RANK place=2 name=bo rating=600 uncertainty=99 date=2026-04-01 rank=15k",
        "OK fit=5 games=2 students=2 assessments=1",
    ], ranking

    # The folder now has rows from both programs.
    server.crash_and_restart()
    client = Client()
    assert client.call("RANKING") == ranking
    check_games(client)


unpack_data_for(__file__)
with Server() as server:
    run(server)
