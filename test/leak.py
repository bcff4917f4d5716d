#!/usr/bin/env python3
"""Checks that an instrument which leaks connections can't use up the built server's open files."""
import json
import os
import resource
import socket
import subprocess

PORT = int(os.environ["PORT"])


def ask(connection, request):
    connection.sendall(f"{request}\n".encode())
    with connection.makefile("r") as replies:
        return replies.readline().strip()


def log_in(name):
    connection = socket.create_connection(("127.0.0.1", PORT), timeout=60)
    return connection, ask(connection, f"LOGIN a-token-for-testing-{name}")


with open("plan.json", "w") as plan:
    json.dump({"standards": [{"name": "CU-MID", "grade": 1.2, "sd": 0.02}], "limits": {"blank": 0.005}}, plan)

resource.setrlimit(resource.RLIMIT_NOFILE, (1024, 1024))
server = subprocess.Popen(
    [os.environ["PROGRAM"], "--listen", f"127.0.0.1:{PORT}", "--data", "data", "--plan", "plan.json"],
    env={"LAB_TOKENS": "lab:a-token-for-testing-lab", "INSTRUMENT_TOKENS": "icp-1:a-token-for-testing-icp-1"},
    stdout=subprocess.PIPE,
)
try:
    assert server.stdout.readline().startswith(b"listening")
    leaked = [log_in("icp-1") for _ in range(900)]  # It doesn't even close those that are refused.
    replies = [reply for _, reply in leaked]
    assert replies == ["OK"] * 16 + ["ERR down"] * 884, (replies.count("OK"), set(replies))

    lab, reply = log_in("lab")
    assert reply == "OK", reply
    assert ask(lab, "STOP icp-1") == "OK stopped"
finally:
    server.kill()
