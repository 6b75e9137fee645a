#!/usr/bin/env python3
"""Runs the built server with little memory, which a simulation can't do."""
import contextlib
import os
import socket
import subprocess

PORT = int(os.environ["PORT"])


@contextlib.contextmanager
def server(megabytes):
    tokens = ",".join(f"d{district}:secret-token-of-d{district}" for district in range(20))
    process = subprocess.Popen(
        [os.environ["PROGRAM"], "--listen", f"127.0.0.1:{PORT}", "--data", f"data-{megabytes}"],
        env={**os.environ, "DISTRICT_TOKENS": tokens, "STET_MEMORY": f"{megabytes}M"},
        stdout=subprocess.PIPE,
    )
    try:
        assert process.stdout.readline().startswith(b"listening")
        yield
    finally:
        process.kill()
        process.wait()


class Caller:
    def __init__(self, district):
        self.connection = socket.create_connection(("127.0.0.1", PORT), timeout=60)
        self.replies = self.connection.makefile()
        self.greeting = self.ask(f"AUTH secret-token-of-d{district}")

    def ask(self, request):
        self.connection.sendall(f"{request}\n".encode())
        return self.replies.readline().strip()


def one_district_cannot_take_every_connection():
    with server(256):  # This has room for 16 connections.
        crowd = []
        while len(crowd) < 100 and (caller := Caller(0)).greeting == "OK d0":
            crowd.append(caller)
        assert caller.greeting == "ERR try-later", caller.greeting

        other = Caller(1)
        assert other.greeting == "OK d1", other.greeting
        assert other.ask("SURVEY 1\nEND") == "OK 1"


def survey(district, revision, patches):
    lines = [f"SURVEY {revision}", f"GROUND {10 * district},0 {10 * district + 9},49999"]
    for number in range(patches):
        cells = " ".join(f"{10 * district},{5 * number + y}" for y in range(4))
        lines.append(f"PATCH {number:064} 1 {cells}")
    return "\n".join(lines + ["END"])


def a_survey_that_does_not_fit_is_answered():
    with server(64):
        replies = (Caller(it).ask(survey(it, 1, 10_000)) for it in range(20))
        refusal = next(reply for reply in replies if reply != "OK 1")
        assert refusal == "ERR try-later", refusal


one_district_cannot_take_every_connection()
a_survey_that_does_not_fit_is_answered()
