#!/usr/bin/env python3
"""Sends the built server some bytes and closes the sending side, which a scene can't do."""
import socket
import sys

sys.dont_write_bytecode = True
from server import TOKEN, Client, Server

AUTH, SIGNED_IN = f"AUTH {TOKEN}\n", "OK teacher=sato"
UNFINISHED, TOO_LONG = "ERR unfinished_line", "ERR too_long"


def check(text, expected):
    client = Client(is_teacher=False)
    client.socket.sendall(text.encode())
    client.socket.shutdown(socket.SHUT_WR)
    replies = [line for line in client.lines.read().splitlines() if not line.startswith("PROGRESS")]
    client.close()
    assert replies == expected, (text[:200], len(text), replies)


def check_lost_game():
    games = "GAME g1 2026-03-01 ann bo 0 6.5 black\nGAME g2 2026-03-01 bo ann 0 6.5 black"
    check(AUTH + games, [SIGNED_IN, "OK recorded", UNFINISHED])
    check(f"{AUTH}FIT\nVOID g1", [SIGNED_IN, "OK fit=1 games=1 students=2", UNFINISHED])
    check(f"{AUTH}{games}\n", [SIGNED_IN, "OK duplicate", "OK recorded"])


def check_strangers():
    for text in ["RANKING", " ", "PAIR " + "x" * 300]:
        check(text, [UNFINISHED])
    check("x" * 300, [TOO_LONG])
    check("", [])


def check_every_cut():
    calls = [
        ("CURVE zed\n", "ERR unrated"),
        (AUTH, SIGNED_IN),
        ("GAME g1 2026-03-01 ann bo 0 6.5 black\r\n", "OK duplicate"),
        ("VOID g12\n", "ERR unknown_game"),
    ]
    batch = "".join(line for line, _ in calls)
    for sent in [batch[:cut] for cut in range(1, len(batch) + 1)]:
        replies = [reply for _, reply in calls[:sent.count("\n")]]
        check(sent, replies if sent.endswith("\n") else replies + [UNFINISHED])


def check_longest_lines():
    for start, room in [("SUGGEST ", 256), ("PAIR ", 4096), ("AUTH ", 5 + 16_384)]:
        for ending in ["", "\r"]:
            check(start.ljust(room, "x") + ending, [UNFINISHED])
            check("CURVE zed\n" + start.ljust(room + 1, "x") + ending, ["ERR unrated", TOO_LONG])


def check_lines_that_may_become_a_pair():
    for text in [" " * 300, " " * 4096, " " * 300 + "PAI"]:
        check(text, [UNFINISHED])
    for text in [" " * 4097, " " * 300 + "X", " " * 300 + "PAI\n"]:
        check(text, [TOO_LONG])


def check_http():
    line = "POST / HTTP/1.1"
    for text in [line, f"{line}\r", f"{line}\r\nHost: x", f"{line}\r\n\r\n{AUTH}VOID g1"]:
        check(text, [])
    check(AUTH + line, [SIGNED_IN, UNFINISHED])


with Server():
    check_lost_game()
    check_strangers()
    check_every_cut()
    check_longest_lines()
    check_lines_that_may_become_a_pair()
    check_http()
