#!/usr/bin/env python3
"""Runs the largest cases against the built server, with the largest plan that it accepts.

Each scenario has a server and a data folder of its own. SAMPLES sets the size of the busy lab.
"""
import os
import socket
import time
from concurrent.futures import ThreadPoolExecutor
from contextlib import contextmanager

from harness import INSTRUMENTS, log_in, running_server

SAMPLES = int(os.environ.get("SAMPLES", 2000))
STANDARDS = {f"std-{n}": n for n in range(1, 21)}
ROUND = 1 + len(STANDARDS)  # The jobs in a round.
STRETCH = 200
PLAN = {
    "standards": [{"name": name, "grade": grade, "sd": 0.01} for name, grade in STANDARDS.items()],
    "limits": {"blank": 0.005, "drift": [{"readings": 100, "sigmas": 0}]},
    "stretch_size": STRETCH,
    "max_spoiled": 100,
    "max_strikes": 100,
}


@contextmanager
def server_that_exits_cleanly(data):
    with running_server(PLAN, data) as server:
        yield
        server.terminate()
        assert server.wait(10) == 0


def sample_name(number):
    return f"{number:064}"


def true_grade(sample):
    return int(sample) % 50_000 / 10_000


def measure(name, jobs):
    """Has the only busy instrument do this many jobs well, and returns the ore among them."""
    instrument, bench, ore = log_in(name), log_in("lab"), []
    for _ in range(jobs):
        instrument.ask("NEXT")
        [(_, job, kind, material)] = bench.list("BENCH")
        instrument.ask(f"READING {job} {STANDARDS.get(material, 0)}")
        if kind == "ore":
            ore.append(material)
    return ore


def submit(first):
    lab = log_in("lab")
    for number in range(first, SAMPLES, 8):
        lab.ask(f"SUBMIT {sample_name(number)} 1000000 1")


def run_instrument(name):
    """Measures until there's nothing to do, and returns the number of controls that failed."""
    instrument, bench = log_in(name), log_in("lab")
    bias, ore_count, failures = 0, 0, 0
    while (reply := instrument.ask("NEXT")) != ["OK", "idle"]:
        [(kind, material)] = [line[2:] for line in bench.list("BENCH") if line[0] == name]
        ore_count += kind == "ore"
        if name in INSTRUMENTS[:4] and kind == "ore" and ore_count == 5:
            bias = 0.1
        grade = true_grade(material) if kind == "ore" else STANDARDS.get(material, 0)
        reading = grade * (1 + bias)
        if instrument.ask(f"READING {reply[2]} {reading:.4f}")[1] == "failed":
            bias, failures = 0, failures + 1
    return failures


def follow():
    feed = log_in("lab")
    feed.ask("FOLLOW 0")
    return [feed.read() for _ in range(SAMPLES)]


def follow_through_pipe():
    feed = log_in("lab")
    feed.socket.sendall(b"FOLLOW 0\n")
    feed.socket.shutdown(socket.SHUT_WR)
    return [line.split() for line in feed.replies]


def run_busy_lab():
    """Has eight instruments work at once, and returns the results.

    Half of them lose their calibration partway through their first stretch. No reading that they
    take after that may be released.
    """
    began = time.monotonic()
    with ThreadPoolExecutor(9) as pool:
        list(pool.map(submit, range(8)))
        feed = pool.submit(follow)
        assert sum(pool.map(run_instrument, INSTRUMENTS)) == 4
        results = feed.result()
    print(f"{SAMPLES} samples in {time.monotonic() - began:.1f} s")

    assert [int(line[0]) for line in results] == list(range(1, SAMPLES + 1))
    assert sorted(line[1] for line in results) == [sample_name(n) for n in range(SAMPLES)]
    assert all(float(line[2]) == true_grade(line[1]) for line in results)
    return results


def carry_on_after_kill(results):
    """Reads the busy lab's results back in each way, and adds one more."""
    lab, listed = log_in("lab"), []
    while page := lab.list(f"RESULTS {len(listed)}"):
        assert len(page) == min(100, SAMPLES - len(listed))
        listed += page
    assert listed == results
    assert follow() == results
    assert follow_through_pipe() == [["OK"]] + results
    assert len(lab.list("JOBS icp-0 0")) == 100

    lab.ask("SUBMIT one-more 1 1")
    assert measure("icp-0", 1 + ROUND) == ["one-more"]  # Its round from before the kill still counts.
    assert [line[:2] for line in lab.list(f"RESULTS {SAMPLES}")] == [[f"{SAMPLES + 1}", "one-more"]]


def spoil_everything():
    """Gives one sample 101 attempts, flags 101 samples, and pages through both lists."""
    instrument, lab = log_in("icp-0"), log_in("lab")
    # Only 100 attempts can be spoiled, so the first is doubted, by a blank that fills its line.
    lab.ask("SUBMIT small-000 500 1")
    measure("icp-0", ROUND)
    assert instrument.ask(f"READING {instrument.ask('NEXT')[2]} 1") == ["OK", "provisional"]
    longest = f"READING {instrument.ask('NEXT')[2]} 0.".ljust(1024, "9")
    assert instrument.ask(longest) == ["OK", "failed", "blank"]

    for number in range(1, 101):
        lab.ask(f"SUBMIT small-{number:03} 1 1")
    while (reply := instrument.ask("NEXT")) != ["OK", "idle"]:
        if reply == ["OK", "stopped"]:
            assert lab.list("INSTRUMENTS")[0] == ["icp-0", "stopped", "100"]
            lab.ask("RESUME icp-0")
            continue
        [(_, job, kind, material)] = lab.list("BENCH")
        instrument.ask(f"FAULT {job}" if kind == "ore" else f"READING {job} {STANDARDS.get(material, 0)}")

    assert [len(lab.list(f"HISTORY small-000 {after}")) for after in (0, 100)] == [100, 1]
    assert lab.ask("SAMPLE small-000") == ["OK", "flagged", "399.000"]
    assert [line[0] for line in lab.list("FLAGGED")] == [f"small-{n:03}" for n in range(100)]
    assert lab.list("FLAGGED small-099") == [["small-100", "0.000"]]

    # The blank and each sample gave one strike, which makes 102.
    assert [line[2] for line in lab.list("SERVICE icp-0 0")] == ["strikes", "resume"]
    assert lab.list("INSTRUMENTS")[0] == ["icp-0", "running", "2"]


def interrupt_full_stretches():
    """Stops an instrument that holds 200 samples, parks it with 200, and pages through its events."""
    instrument, lab = log_in("icp-1"), log_in("lab")
    assert lab.ask("PARK icp-1") == ["OK", "stopped"]
    for number in range(STRETCH + 1):
        lab.ask(f"SUBMIT held-{number:03} 2 1")
    for order, state in [("STOP", "stopped"), ("PARK", "parking")]:
        lab.ask("RESUME icp-1 recalibrated")
        measure("icp-1", ROUND + STRETCH)
        assert lab.ask(f"{order} icp-1") == ["OK", state]
        assert lab.list("RESULTS 0") == []

    measure("icp-1", ROUND)
    assert instrument.ask("NEXT") == ["OK", "stopped"]
    assert [len(lab.list(f"RESULTS {after}")) for after in (100, 200)] == [100, 0]
    assert lab.ask("SAMPLE held-200") == ["OK", "waiting", "2.000"]

    for _ in range(48):
        lab.ask("RESUME icp-1")
        lab.ask("STOP icp-1")
    pages = [[int(line[1]) for line in lab.list(f"SERVICE icp-1 {after}")] for after in (0, 100)]
    assert pages == [list(range(1, 101)), [101]]


def rush_past_backlog():
    """Rushes the last 201 of 601 samples in reverse, which is one more than a stretch holds."""
    lab = log_in("lab")
    # The oldest sample has the name that sorts last.
    backlog = ["oldest"] + [sample_name(number) for number in range(600)]
    rushed = backlog[::-1][:STRETCH + 1]
    for name in backlog:
        lab.ask(f"SUBMIT {name} 1 1")
    for name in ["icp-2", "icp-3"]:
        assert measure(name, ROUND) == []
    for name in rushed + rushed[::-1]:
        lab.ask(f"RUSH {name}")

    assert measure("icp-2", STRETCH + ROUND + 1) == rushed
    assert measure("icp-3", STRETCH + ROUND) == backlog[:STRETCH]
    assert lab.ask(f"SAMPLE {rushed[-1]}") == ["OK", "measuring", "0.000"]
    assert measure("icp-2", ROUND) == []
    assert lab.ask(f"SAMPLE {rushed[-1]}") == ["OK", "released", "0.000"]
    assert measure("icp-2", 1) == [backlog[STRETCH]]


with running_server(PLAN, "busy_lab"):
    released = run_busy_lab()
with server_that_exits_cleanly("busy_lab"):
    carry_on_after_kill(released)

for scenario in [spoil_everything, interrupt_full_stretches, rush_past_backlog]:
    with server_that_exits_cleanly(scenario.__name__):
        scenario()
