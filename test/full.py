#!/usr/bin/env python3
"""Fills the built server with a million games, with teachers racing for the last places."""
import sys

sys.dont_write_bytecode = True
from server import MAX_ENTRIES, Client, Server, enter

SENT = MAX_ENTRIES + 1000


def game(number, winner="black"):
    return f"GAME g{number} 2020-03-01 ann bo 0 6.5 {winner}"


def run(server):
    replies = enter([game(number) for number in range(SENT)])
    assert set(replies) == {"OK recorded", "ERR full"}, set(replies)
    refused = [number for number, reply in enumerate(replies) if reply == "ERR full"]
    assert len(refused) == SENT - MAX_ENTRIES, len(refused)

    # All but a new game still works, and a refused one has left no trace.
    client = Client()
    assert client.call(game(0)) == ["OK duplicate"]
    assert client.call(game(0, "white")) == ["ERR conflict"]
    assert client.call(f"VOID g{refused[0]}") == ["ERR unknown_game"]
    assert client.call("VOID g0") == ["OK voided"]
    assert client.call(game(0)) == ["ERR voided"]
    assert client.call(game(refused[0])) == ["ERR full"]
    assert client.call("ASSESS a1 2020-03-01 ann 5k") == ["ERR full"]
    assert client.call("ASSESS a1 1020-03-01 ann 5k") == ["ERR early_date"]
    assert client.call(game(refused[0]).replace(" 2020-", " 1020-")) == ["ERR early_date"]
    fit = f"OK fit={MAX_ENTRIES + 1} games={MAX_ENTRIES - 1} students=2"
    assert client.call("FIT")[-1] == fit

    # Ann has never lost, and her rating is still an ordinary number.
    ranking = client.call("RANKING")
    assert ranking[1].startswith("RANK place=1 name=ann rating=2"), ranking
    without = f"OK fit={MAX_ENTRIES + 1} without=g1 games={MAX_ENTRIES - 2} students=2"
    assert client.call("WITHOUT g1")[-1] == without

    server.crash_and_restart()
    client = Client()
    assert client.call("RANKING") == ranking
    assert client.call(game(refused[0])) == ["ERR full"]


with Server() as server:
    run(server)
