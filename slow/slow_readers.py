#!/usr/bin/env python3
"""Reads long replies at 100 KB/s while the store rewrites its files, which it does a minute after it
starts. This takes about four minutes, so run it by hand: PROGRAM=tmp/main slow/slow_readers.py"""
import sys
import time
from concurrent.futures import ThreadPoolExecutor
from pathlib import Path

sys.path.insert(0, str(Path(__file__).resolve().parents[1] / "test"))
from harness import Server, sleep_until, survey


def file_survey(server, revision, lines):
    server.connect_as("west").expect(survey(revision, lines), f"OK {revision}")


def read_slowly(server, request, last_line, listed):
    server.connect_as("west").expect(request, last_line, listed, bytes_per_second=100_000)


def read_changes(server):
    time.sleep(30)
    with ThreadPoolExecutor() as pool:
        requests = ["CHANGES 0", "CHANGES 0 MINE"]
        list(pool.map(lambda request: read_slowly(server, request, "OK 290000", 150_000), requests))


def changes_are_whole():
    with Server(["west"], megabytes=2048) as server:
        for revision in range(1, 16):
            patches = [f"PATCH p{revision}_{at} 1" for at in range(10_000)]
            file_survey(server, revision, ["GROUND 0,0 9,9", *patches])
        read_changes(server)

        server.kill()
        server.start()
        read_changes(server)


def ancestry_is_whole():
    apart = [f"PATCH p{at} 1 {2 * at},0" for at in range(10_000)]
    merged = ["PATCH p0 1 " + " ".join(f"{x},0" for x in range(20_000))]
    with Server(["west"], megabytes=2048) as server:
        started = time.monotonic()
        for revision in range(1, 31):
            patches = apart if revision % 2 else merged
            file_survey(server, revision, ["GROUND 0,0 19999,0", *patches])
        sleep_until(started + 30)
        read_slowly(server, "ANCESTRY 150015", "OK", 150_015)


with ThreadPoolExecutor() as cases:
    for case in [cases.submit(changes_are_whole), cases.submit(ancestry_is_whole)]:
        case.result()
