#!/usr/bin/env python3
"""Fits large groups that have one assessment each: one_assessment.py [ENTRIES].

Nothing else holds such a group's level, so the student is rated just what was assessed.
"""
import datetime
import random
import shutil
import sys
import time

sys.dont_write_bytecode = True
from server import Client, Server, record

ENTRIES = int(sys.argv[1]) if len(sys.argv) > 1 else 50_000
GAMES = ENTRIES - 1
FIRST_DAY = datetime.date(2014, 1, 1)
rng = random.Random(1)


def win(black, white, day=0):
    return "GAME", f"{FIRST_DAY + datetime.timedelta(day)} s{black} s{white} 0 6.5 black"


def assessment(student):
    return "ASSESS", f"{FIRST_DAY} s{student} 25k"


def ten_years():
    strengths = [rng.gauss(0, 300) for _ in range(ENTRIES // 500)]
    for _ in range(GAMES):
        pair = rng.sample(range(len(strengths)), 2)
        chance = 1 / (1 + 10 ** ((strengths[pair[1]] - strengths[pair[0]]) / 400))
        yield win(*(pair if rng.random() < chance else pair[::-1]), rng.randrange(3650))


def groups_of_every_size():
    """Each has a student who has been assessed, and has played just once."""
    first, size = 0, 2
    while 2 * (first + size) < GAMES:
        if first > 0:
            yield assessment(first)
        yield win(first, first + 1)
        for _ in range(2 * size - 2):
            yield win(*rng.sample(range(first + 1, first + size + 1), 2), rng.randrange(30))
        first, size = first + size + 1, size + 1


def all_played_the_assessed():
    for student in range(1, GAMES + 1):
        yield win(0, student) if student < GAMES / 3 else win(student, 0)


def all_played_another():
    yield win(0, 1)
    for student in range(2, GAMES + 1):
        yield win(1, student) if student < GAMES / 3 else win(student, 1)


def unbeaten_atop_a_ladder():
    for student in range(1, GAMES // 2):
        yield win(0, 1)
        yield win(*rng.sample([student, student + 1], 2))


def record_with_ids(entries):
    record([f"{command} e{i} {rest}" for i, (command, rest) in enumerate(entries)])


def check_hub(others, rating):
    """The assessed student has lost her only game, to one who is even with all the others."""
    entries = [assessment(0), win(1, 0)]
    for student in range(2, others + 2):
        for winner in ["black", "white"]:
            entries.append(("GAME", f"{FIRST_DAY} s1 s{student} 0 6.5 {winner}"))
    record_with_ids(entries)

    client = Client()
    assert client.call("FIT")[-1].startswith(f"OK fit={len(entries)} ")
    ratings = dict(line.split()[2:4] for line in client.call("RANKING")[1:-1])
    assert ratings.pop("name=s0") == "rating=-400"
    assert list(ratings.values()) == [f"rating={rating}"] * (others + 1), set(ratings.values())


def check(shape):
    entries = [assessment(0), *shape()]
    record_with_ids(entries)
    client, began = Client(), time.monotonic()
    fit = client.call("FIT")
    print(f"{shape.__name__}: {len(fit) - 2} rounds, {time.monotonic() - began:.1f} s", flush=True)
    assert fit[-1].startswith(f"OK fit={len(entries)} "), fit[-1]
    for name in [rest.split()[1] for command, rest in entries if command == "ASSESS"]:
        point = client.call(f"CURVE {name}")[1]
        assert point.startswith("POINT rating=-400 ") and f" date={FIRST_DAY} " in point, point


def on_new_server(run, *args):
    with Server():
        run(*args)
    shutil.rmtree("data")


on_new_server(check_hub, 2000, 934)
on_new_server(check_hub, 50_000, 1437)
for each in [
    ten_years,
    groups_of_every_size,
    all_played_the_assessed,
    all_played_another,
    unbeaten_atop_a_ladder,
]:
    on_new_server(check, each)
