"""Starts the built server and talks to it, for the scripts in this folder."""
import os
import socket
import subprocess

MAX_GAMES = 1_000_000
PORT = int(os.environ["PORT"])
TOKEN = "a-token-of-more-than-16-bytes"


class Client:
    def __init__(self, is_teacher=True):
        self.socket = socket.create_connection(("127.0.0.1", PORT), timeout=600)
        self.lines = self.socket.makefile("r")
        if is_teacher:
            assert self.call(f"AUTH {TOKEN}") == ["OK teacher=sato"]

    def close(self):
        self.lines.close()
        self.socket.close()

    def send(self, requests):
        self.socket.sendall("".join(f"{request}\n" for request in requests).encode())

    def reply(self):
        lines = []
        while not lines or not lines[-1].startswith(("OK", "ERR")):
            line = self.lines.readline()
            assert line, f"the server closed the connection after {lines[-3:]}"
            lines.append(line.rstrip("\n"))
        return lines

    def call(self, request):
        self.send([request])
        return self.reply()


def launch_server():
    return subprocess.Popen(
        [os.environ["PROGRAM"], "--listen", f"127.0.0.1:{PORT}"],
        env={**os.environ, "TEACHERS": f"sato:{TOKEN}"},
        stdout=subprocess.PIPE,
    )


def start_server():
    server = launch_server()
    assert server.stdout.readline().startswith(b"listening on")
    return server
