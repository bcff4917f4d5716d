"""Starts the built server and talks to it, for the scripts in this folder."""
import json
import os
import socket
import subprocess
from contextlib import contextmanager

PORT = int(os.environ["PORT"])
INSTRUMENTS = [f"icp-{n}" for n in range(8)]


def token(name):
    return f"a-token-for-testing-{name}"


@contextmanager
def running_server(plan, data):
    """Runs the server on that data folder, and kills it at the end if it's still running."""
    with open("plan.json", "w") as file:
        json.dump(plan, file)
    server = subprocess.Popen(
        [os.environ["PROGRAM"], "--listen", f"127.0.0.1:{PORT}", "--data", data, "--plan", "plan.json"],
        env={
            "LAB_TOKENS": f"lab:{token('lab')}",
            "INSTRUMENT_TOKENS": ",".join(f"{name}:{token(name)}" for name in INSTRUMENTS),
        },
        stdout=subprocess.PIPE,
    )
    try:
        assert server.stdout.readline().startswith(b"listening")
        yield server
    finally:
        server.kill()
        server.wait()


class Connection:
    """Each reply is returned as a list of words."""

    def __init__(self):
        self.socket = socket.create_connection(("127.0.0.1", PORT), timeout=60)
        self.replies = self.socket.makefile("r")

    def read(self):
        return self.replies.readline().split()

    def send(self, request):
        self.socket.sendall(f"{request}\n".encode())
        return self.read()

    def ask(self, request):
        """Sends a request that has to get OK."""
        reply = self.send(request)
        assert reply[:1] == ["OK"], (request, reply)
        return reply

    def list(self, request):
        return [self.read() for _ in range(int(self.ask(request)[1]))]


def log_in(name):
    connection = Connection()
    assert connection.ask(f"LOGIN {token(name)}") == ["OK"]
    return connection
