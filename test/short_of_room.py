#!/usr/bin/env python3
"""Runs the built server with little memory, which a simulation can't do."""
import contextlib
import os
import socket
import subprocess

PORT = int(os.environ["PORT"])


@contextlib.contextmanager
def server(megabytes):
    tokens = ",".join(f"d{district}:secret-token-of-d{district}" for district in range(20))
    process = subprocess.Popen(
        [os.environ["PROGRAM"], "--listen", f"127.0.0.1:{PORT}", "--data", f"data-{megabytes}"],
        env={**os.environ, "DISTRICT_TOKENS": tokens, "STET_MEMORY": f"{megabytes}M"},
        stdout=subprocess.PIPE,
    )
    try:
        assert process.stdout.readline().startswith(b"listening")
        yield
    finally:
        process.kill()
        process.wait()


class Caller:
    def __init__(self, district):
        self.connection = socket.create_connection(("127.0.0.1", PORT), timeout=60)
        self.replies = self.connection.makefile()
        self.greeting = self.ask(f"AUTH secret-token-of-d{district}")

    def ask(self, request):
        self.connection.sendall(f"{request}\n".encode())
        return self.replies.readline().strip()


def one_district_cannot_take_every_connection():
    with server(256):  # This has room for 16 connections.
        crowd = []
        while len(crowd) < 100 and (caller := Caller(0)).greeting == "OK d0":
            crowd.append(caller)
        assert caller.greeting == "ERR try-later", caller.greeting

        other = Caller(1)
        assert other.greeting == "OK d1", other.greeting
        assert other.ask("SURVEY 1\nEND") == "OK 1"


def large_survey(district):
    lines = ["SURVEY 1", f"GROUND {10 * district},0 {10 * district + 9},49999"]
    for number in range(10_000):
        cells = " ".join(f"{10 * district},{5 * number + y}" for y in range(4))
        lines.append(f"PATCH {number:064} 1 {cells}")
    return "\n".join(lines + ["END"])


def every_survey_is_answered_truthfully(megabytes):
    """Fills the map until a survey doesn't fit. Each limit is reached at another point in the work."""
    with server(megabytes):
        for district in range(20):
            caller = Caller(district)
            reply = caller.ask(large_survey(district))
            if reply != "OK 1":
                break

        # It's unconfirmed if memory ran out as it was being handed to the store.
        outcome = (reply, caller.ask("REVISION"))
        is_saved = outcome == ("ERR unconfirmed", "OK 1")
        is_lost = outcome in [("ERR try-later", "OK 0"), ("ERR unconfirmed", "OK 0")]
        assert is_saved or is_lost, (megabytes, district, outcome)

        last_change = 10_000 * (district + is_saved)
        assert caller.ask(f"CHANGES {last_change}") == f"OK {last_change}"


def gaps_that_run_out_of_memory_are_answered():
    with server(90):  # This has room to index the region's ground, but not its territory too.
        for district in range(20):
            ends = f"{district},0 {district},49999"
            survey = f"SURVEY 1\nGROUND {ends}\nTERRITORY {ends}\nPATCH ends 1 {ends}\nEND"
            assert Caller(district).ask(survey) == "OK 1"

        caller = Caller(0)
        assert caller.ask("GAPS 1") == "ERR try-later"
        assert caller.ask("REVISION") == "OK 1"


one_district_cannot_take_every_connection()
gaps_that_run_out_of_memory_are_answered()
for limit in range(48, 129, 16):
    every_survey_is_answered_truthfully(limit)
