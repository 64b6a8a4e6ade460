#!/usr/bin/env python3
"""Opens connections to the built server until it has no room for another."""
import resource
import sys
import time

sys.dont_write_bytecode = True
from server import Client, Server

# The server inherits this limit, and takes as many connections as it leaves room for.
MAX_FILES = 256
resource.setrlimit(resource.RLIMIT_NOFILE, (MAX_FILES, MAX_FILES))

EMPTY = ["OK fit=0 games=0 students=0"]


def fill():
    """Returns the students who got in before one was turned away."""
    students = []
    while True:
        student = Client(is_teacher=False)
        reply = student.call("RANKING")
        if reply != EMPTY:
            assert reply == ["ERR busy"], reply
            assert student.lines.readline() == ""
            return students
        students.append(student)


def run():
    teacher = Client()
    students = fill()
    assert len(students) >= MAX_FILES // 8, len(students)

    # Nobody who was there has lost their place.
    assert teacher.call("GAME g1 2020-03-01 ann bo 0 6.5 black") == ["OK recorded"]
    assert all(student.call("RANKING") == EMPTY for student in students)

    # A place comes free once the server has seen its student leave.
    students.pop().close()
    deadline = time.monotonic() + 30
    while (reply := Client(is_teacher=False).call("RANKING")) != EMPTY:
        assert reply == ["ERR busy"] and time.monotonic() < deadline, reply
        time.sleep(0.1)


with Server():
    run()
