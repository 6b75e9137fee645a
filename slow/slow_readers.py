#!/usr/bin/env python3
"""Reads long replies at 100 KB/s while the store rewrites its files, which it does a minute after it
starts. This takes about four minutes, so run it by hand: PROGRAM=tmp/main slow/slow_readers.py"""
import contextlib
import os
import socket
import subprocess
import tempfile
import time
from concurrent.futures import ThreadPoolExecutor


@contextlib.contextmanager
def server(data):
    """Gives the server's port, and kills it afterward."""
    process = subprocess.Popen(
        [os.environ["PROGRAM"], "--listen", "127.0.0.1:0", "--data", data],
        env={**os.environ, "DISTRICT_TOKENS": "west:secret-token-of-west", "STET_MEMORY": "2G"},
        stdout=subprocess.PIPE,
    )
    try:
        yield int(process.stdout.readline().split(b":")[-1])
    finally:
        process.kill()
        process.wait()


def expect(port, request, last_line, listed=0):
    with socket.create_connection(("127.0.0.1", port), timeout=120) as connection:
        connection.sendall(f"AUTH secret-token-of-west\n{request}\n".encode())
        replies = connection.makefile()
        assert replies.readline() == "OK west\n"
        due = time.monotonic()
        for count, line in enumerate(replies):
            if line.startswith(("OK", "ERR")):
                assert (line, count) == (f"{last_line}\n", listed), (request[:20], line, count)
                return
            due += len(line) / 100_000
            sleep_until(due)
    raise AssertionError(f"no reply to {request[:20]!r}")


def sleep_until(moment):
    time.sleep(max(moment - time.monotonic(), 0))


def file_survey(port, revision, lines):
    expect(port, "\n".join([f"SURVEY {revision}", *lines, "END"]), f"OK {revision}")


def read_changes(port):
    time.sleep(30)
    with ThreadPoolExecutor() as pool:
        requests = ["CHANGES 0", "CHANGES 0 MINE"]
        list(pool.map(lambda request: expect(port, request, "OK 290000", listed=150_000), requests))


def changes_are_whole():
    with tempfile.TemporaryDirectory() as data:
        with server(data) as port:
            for revision in range(1, 16):
                patches = [f"PATCH p{revision}_{at} 1" for at in range(10_000)]
                file_survey(port, revision, ["GROUND 0,0 9,9", *patches])
            read_changes(port)

        with server(data) as port:
            read_changes(port)


def ancestry_is_whole():
    apart = [f"PATCH p{at} 1 {2 * at},0" for at in range(10_000)]
    merged = ["PATCH p0 1 " + " ".join(f"{x},0" for x in range(20_000))]
    with tempfile.TemporaryDirectory() as data, server(data) as port:
        started = time.monotonic()
        for revision in range(1, 31):
            file_survey(port, revision, ["GROUND 0,0 19999,0", *(apart if revision % 2 else merged)])
        sleep_until(started + 30)
        expect(port, "ANCESTRY 150015", "OK", listed=150_015)


with ThreadPoolExecutor() as cases:
    for case in [cases.submit(changes_are_whole), cases.submit(ancestry_is_whole)]:
        case.result()
