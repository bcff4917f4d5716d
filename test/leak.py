#!/usr/bin/env python3
"""Checks that an instrument which leaks connections can't use up the built server's open files."""
import resource

from harness import Connection, log_in, running_server, token

PLAN = {"standards": [{"name": "CU-MID", "grade": 1.2, "sd": 0.02}], "limits": {"blank": 0.005}}

resource.setrlimit(resource.RLIMIT_NOFILE, (1024, 1024))  # The server inherits this.
with running_server(PLAN, "data"):
    leaked, replies = [], []
    for _ in range(900):
        leaked.append(Connection())  # It doesn't even close those that are refused.
        replies.append(" ".join(leaked[-1].send(f"LOGIN {token('icp-1')}")))
    assert replies == ["OK"] * 16 + ["ERR down"] * 884, (replies.count("OK"), set(replies))

    assert log_in("lab").ask("STOP icp-1") == ["OK", "stopped"]
