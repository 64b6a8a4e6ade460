#!/usr/bin/env python3
"""Copies the built server's data folder, and starts from that copy, as README.md says to.

PROGRAM and PORT have to be set, and the current folder has to be empty.
"""
import os
import subprocess
import sys

sys.dont_write_bytecode = True
from server import Client, launch_server, start_server


def game(number):
    return f"GAME g{number} 2020-03-01 ann s{number} 0 6.5 black"


def shell(command):
    subprocess.run(command, shell=True, check=True)


def stop(server):
    server.terminate()
    assert server.wait(30) == 0


def run(servers):
    servers.append(start_server())
    client = Client()
    for number in range(3):
        assert client.call(game(number)) == ["OK recorded"]
    assert client.call("VOID g0") == ["OK voided"]
    assert client.call("FIT")[-1] == "OK fit=4 games=2 students=3"
    assert client.call(game(3)) == ["OK recorded"]
    ranking = client.call("RANKING")

    stop(servers[-1])
    shell("tar -czf copy.tar.gz data && sync")

    servers.append(start_server())
    client = Client()
    assert client.call(game(4)) == ["OK recorded"]
    assert client.call("VOID g1") == ["OK voided"]
    stop(servers[-1])

    # Until the copy is in place, the server won't start with no games.
    shell("mv data data.before")
    os.environ["DATA_THERE"] = "1"
    servers.append(launch_server())
    assert servers[-1].wait(30) == 2

    # The copy has all that was confirmed before it, and nothing from after.
    shell("tar -xzf copy.tar.gz")
    servers.append(start_server())
    client = Client()
    assert client.call("RANKING") == ranking
    assert client.call(game(0)) == ["ERR voided"]
    for number in range(1, 4):
        assert client.call(game(number)) == ["OK duplicate"]
    assert client.call(game(4)) == ["OK recorded"]
    assert client.call("FIT")[-1] == "OK fit=6 games=4 students=5"


started = []
try:
    run(started)
finally:
    for process in started:
        process.kill()
