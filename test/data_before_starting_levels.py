#!/usr/bin/env python3
"""Starts the built server on a data folder from before groups had starting levels.

Its archive is the folder that commit 6c15e9a wrote, given ENTRIES and FIT. It rated Bo 1500.
"""
import sys

sys.dont_write_bytecode = True
from server import Client, Server, unpack_data_for

ENTRIES = [
    "ASSESS a1 2026-03-01 ann 25k",
    "ASSESS a2 2026-03-01 cy 10k",
    "GAME g1 2026-03-01 bo ann 0 6.5 black",
]


def run():
    client = Client()
    ranking = client.call("RANKING")
    assert ranking == [
        "GROUP number=1 students=2 incomparable=1",
        "RANK place=1 name=bo rating=35 uncertainty=398 date=2026-03-01 rank=21k",
        "RANK place=2 name=ann rating=-400 uncertainty=99 date=2026-03-01 rank=25k",
        "GROUP number=2 students=1 incomparable=2",
        "RANK place=1 name=cy rating=1100 uncertainty=100 date=2026-03-01 rank=10k",
        "OK fit=3 games=1 students=3 assessments=2",
    ], ranking
    assert [client.call(entry) for entry in ENTRIES] == [["OK duplicate"]] * 3


unpack_data_for(__file__)
with Server():
    run()
