#!/usr/bin/env python3
"""Runs the built server on a made-up academy: academy.py [GAMES [STUDENTS [DAYS [ASSESSMENTS]]]].

It enters the games from many connections, asks for suggestions while fits run, checks the ratings
against the strengths that the games were drawn from, pairs the largest class that fits in a line,
and kills and restarts the server.
"""
import datetime
import random
import statistics
import sys
import time
from concurrent.futures import ThreadPoolExecutor

sys.dont_write_bytecode = True
from server import MAX_ENTRIES, Client, Server, record

SIZES = [int(n) for n in sys.argv[1:]] + [100_000, 200, 730, 0][len(sys.argv) - 1:]
GAMES, STUDENTS, DAYS, ASSESSMENTS = SIZES
ENTRIES = GAMES + ASSESSMENTS
FIRST_DAY = datetime.date(2024, 1, 1) - datetime.timedelta(DAYS)


def fields(line):
    return dict(word.split("=") for word in line.split() if "=" in word)


def timed(label, work):
    began = time.monotonic()
    result = work()
    print(f"{label}: {time.monotonic() - began:.2f} s", flush=True)
    return result


rng = random.Random(1)
first_strengths = [rng.gauss(800, 300) for _ in range(STUDENTS)]
gains = [rng.uniform(0, 400) for _ in range(STUDENTS)]


def strength(student, day):
    return first_strengths[student] + gains[student] * day / DAYS


def draw_game(number):
    day = rng.randrange(DAYS)
    pair = (0, 1) if number == 0 else rng.sample(range(STUDENTS), 2)
    black, white = sorted(pair, key=lambda student: strength(student, day))
    gap = strength(white, day) - strength(black, day)
    stones = min(9, max(1, round(gap / 100 + rng.gauss(0.5, 1))))
    lead = 100 * (stones - 1 + 6 / 13) - gap
    winner = "black" if rng.random() < 1 / (1 + 10 ** (-lead / 400)) else "white"
    date = FIRST_DAY + datetime.timedelta(day)
    return f"GAME g{number} {date} s{black} s{white} {stones} 0.5 {winner}"


def draw_assessment(number):
    student, day = number % STUDENTS, rng.randrange(DAYS)
    kyu = round((2100 - rng.gauss(strength(student, day), 100)) / 100)
    rank = f"{kyu}k" if kyu > 0 else f"{1 - kyu}d"
    return f"ASSESS a{number} {FIRST_DAY + datetime.timedelta(day)} s{student} {rank}"


def with_suggestions_beside(request, pool):
    """Makes a long call, and checks that suggestions are answered while it runs."""
    long_call = pool.submit(Client().call, request)
    client, waits = Client(), []
    while not long_call.done():
        began = time.monotonic()
        assert client.call("SUGGEST s0 s1")[0].startswith(("OK fit=1 ", f"OK fit={ENTRIES} "))
        waits.append(time.monotonic() - began)
        time.sleep(0.002)

    reply = long_call.result()
    percents = [int(fields(line)["percent"]) for line in reply if line.startswith("PROGRESS")]
    assert percents == sorted(percents) and percents[0] == 0 and percents[-1] == 100, reply[:50]
    print(f"{len(percents) - 1} rounds, {len(waits)} suggestions, slowest {max(waits):.3f} s")
    assert len(waits) > 5 and max(waits) < 2
    return reply


def true_strength(row):
    day = (datetime.date.fromisoformat(row["date"]) - FIRST_DAY).days
    return strength(int(row["name"][1:]), day)


def check_against_truth(ranking):
    rows = [fields(line) for line in ranking if line.startswith("RANK")]
    misses = [int(row["rating"]) - true_strength(row) for row in rows]

    # Games alone give only the gaps between students. Assessments give their level too.
    miss = statistics.pstdev(misses, mu=0 if ASSESSMENTS else None)
    claimed = statistics.mean(int(row["uncertainty"]) for row in rows)
    print(f"ratings miss by {miss:.0f}, and their uncertainty is {claimed:.0f}")
    assert miss < 1.5 * claimed


def check_largest_class(ranking):
    rows = [fields(line) for line in ranking if line.startswith("RANK")]
    ratings = {row["name"]: int(row["rating"]) for row in rows}
    request = " ".join(["PAIR"] + [f"s{student}" for student in range(1000)])
    request = request[:4097].rsplit(" ", 1)[0].ljust(4096)
    names = request.split()[1:]
    line_up = sorted(ratings.keys() & names, key=lambda name: (-ratings[name], name))
    expected = [sorted(line_up[at:at + 2]) for at in range(0, len(line_up), 2)]
    expected += [[name] for name in sorted(names) if name not in ratings]

    client = Client(is_teacher=False)
    reply = timed("PAIR", lambda: client.call(request))
    assert [sorted(set(fields(line).values()) & set(names)) for line in reply[:-1]] == expected
    assert reply[-1] == f"OK fit={ENTRIES} matches={len(line_up) // 2}"
    assert client.call(" ".join(["PAIR"] + names[::-1])) == reply
    assert client.call(request + " ") == ["ERR too_long"]


def run(pool, server):
    games = [draw_game(number) for number in range(GAMES)]
    assessments = [draw_assessment(number) for number in range(ASSESSMENTS)]
    entries = games + assessments
    record(games[:1])
    assert Client().call("FIT")[-1] == "OK fit=1 games=1 students=2"
    timed("GAME and ASSESS", lambda: record(entries[1:]))
    assert Client().call(entries[-1]) == ["OK duplicate"]
    if ENTRIES == MAX_ENTRIES:
        assert Client().call(draw_game(GAMES)) == ["ERR full"]
        assert Client().call(draw_assessment(ASSESSMENTS)) == ["ERR full"]

    fit = timed("FIT", lambda: with_suggestions_beside("FIT", pool))
    assert fit[-1].startswith(f"OK fit={ENTRIES} games={GAMES} ")
    assert int(fields(fit[-1]).get("assessments", 0)) == ASSESSMENTS
    ranking = timed("RANKING", lambda: Client().call("RANKING"))
    check_against_truth(ranking)
    check_largest_class(ranking)
    curve = timed("CURVE", lambda: Client().call("CURVE s0"))
    days = {entry.split()[2] for entry in entries if " s0 " in entry}
    assert len(curve) - 1 == len(days) + sum(" s0 " in entry for entry in assessments)
    without = timed("WITHOUT", lambda: with_suggestions_beside("WITHOUT g0", pool))
    assert without[-1].startswith(f"OK fit={ENTRIES} without=g0 games={GAMES - 1} ")
    if ASSESSMENTS:
        without = timed("WITHOUT", lambda: with_suggestions_beside("WITHOUT a0", pool))
        assert without[-1].endswith(f" assessments={ASSESSMENTS - 1}")

    timed("restart", server.crash_and_restart)
    assert Client().call("RANKING") == ranking

    # A shutdown doesn't wait for a calculation.
    client = Client()
    assert client.call("VOID g0") == ["OK voided"]
    client.send(["FIT"])
    assert client.lines.readline().startswith("PROGRESS")
    timed("shutdown", lambda: server.stop(timeout=10))


with ThreadPoolExecutor(1) as pool, Server() as server:
    run(pool, server)
