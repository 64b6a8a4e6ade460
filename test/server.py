"""Starts the built server and talks to it, for the scripts in this folder.

PROGRAM and PORT have to be set, and the current folder has to be empty.
"""
import os
import pathlib
import socket
import subprocess
from concurrent.futures import ThreadPoolExecutor

MAX_ENTRIES = 1_000_000  # games and assessments together
PORT = int(os.environ["PORT"])
TOKEN = "a-token-of-more-than-16-bytes"
CONNECTIONS = 200
BATCH_SIZE = 100


class Client:
    def __init__(self, is_teacher=True):
        self.socket = socket.create_connection(("127.0.0.1", PORT), timeout=600)
        self.lines = self.socket.makefile("r")
        if is_teacher:
            assert self.call(f"AUTH {TOKEN}") == ["OK teacher=sato"]

    def close(self):
        self.lines.close()
        self.socket.close()

    def send(self, requests):
        self.socket.sendall("".join(f"{request}\n" for request in requests).encode())

    def reply(self):
        lines = []
        while not lines or not lines[-1].startswith(("OK", "ERR")):
            line = self.lines.readline()
            assert line, f"the server closed the connection after {lines[-3:]}"
            lines.append(line.rstrip("\n"))
        return lines

    def call(self, request):
        self.send([request])
        return self.reply()


def enter(lines):
    """Sends GAME and ASSESS lines from many teachers at once. Returns each line's reply."""
    replies = [None] * len(lines)

    def enter_share(first):
        client, share = Client(), range(first, len(lines), CONNECTIONS)
        for at in range(0, len(share), BATCH_SIZE):
            batch = share[at:at + BATCH_SIZE]
            client.send(lines[i] for i in batch)
            for i in batch:
                [replies[i]] = client.reply()

    with ThreadPoolExecutor(CONNECTIONS) as pool:
        list(pool.map(enter_share, range(CONNECTIONS)))
    return replies


def record(lines):
    """Enters lines that all have to be new."""
    replies = set(enter(lines))
    assert replies == {"OK recorded"}, replies


def unpack_data_for(script):
    """Unpacks the data folder in the archive that has the script's name."""
    subprocess.run(["tar", "-xzf", pathlib.Path(script).with_suffix(".tar.gz")], check=True)


class Server:
    """It listens from the start of a `with` block, and is killed at the end."""

    def __init__(self, teachers=f"sato:{TOKEN}"):
        self.teachers = teachers

    def __enter__(self):
        self.start()
        return self

    def __exit__(self, *_):
        self.kill()

    def launch(self, **settings):
        self.process = subprocess.Popen(
            [os.environ["PROGRAM"], "--listen", f"127.0.0.1:{PORT}"],
            env={**os.environ, "TEACHERS": self.teachers, **settings},
            stdout=subprocess.PIPE,
        )

    def start(self, **settings):
        """Launches it, and waits until it listens."""
        self.launch(**settings)
        assert self.process.stdout.readline().startswith(b"listening on")

    def stop(self, timeout=30):
        self.process.terminate()
        assert self.process.wait(timeout) == 0

    def kill(self):
        self.process.kill()
        self.process.wait()

    def crash_and_restart(self):
        self.kill()
        self.start()
