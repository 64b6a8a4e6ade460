#!/usr/bin/env python3
"""Copies the built server's data folder, and starts from that copy, as README.md says to."""
import subprocess
import sys

sys.dont_write_bytecode = True
from server import Client, Server


def game(number):
    return f"GAME g{number} 2020-03-01 ann s{number} 0 6.5 black"


def shell(command):
    subprocess.run(command, shell=True, check=True)


def run(server):
    client = Client()
    for number in range(3):
        assert client.call(game(number)) == ["OK recorded"]
    assert client.call("VOID g0") == ["OK voided"]
    assert client.call("FIT")[-1] == "OK fit=4 games=2 students=3"
    assert client.call(game(3)) == ["OK recorded"]
    ranking = client.call("RANKING")

    server.stop()
    shell("tar -czf copy.tar.gz data && sync")

    server.start()
    client = Client()
    assert client.call(game(4)) == ["OK recorded"]
    assert client.call("VOID g1") == ["OK voided"]
    server.stop()

    # Until the copy is in place, the server won't start with no games.
    shell("mv data data.before")
    server.launch(DATA_THERE="1")
    assert server.process.wait(30) == 2

    # The copy has all that was confirmed before it, and nothing from after.
    shell("tar -xzf copy.tar.gz")
    server.start(DATA_THERE="1")
    client = Client()
    assert client.call("RANKING") == ranking
    assert client.call(game(0)) == ["ERR voided"]
    for number in range(1, 4):
        assert client.call(game(number)) == ["OK duplicate"]
    assert client.call(game(4)) == ["OK recorded"]
    assert client.call("FIT")[-1] == "OK fit=6 games=4 students=5"


with Server() as server:
    run(server)
