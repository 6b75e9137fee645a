#!/usr/bin/env python3
"""Starts the built server on data that a version without MINE really saved. Building that version
needs the project's git history and about a minute, so run it by hand: PROGRAM=tmp/main slow/upgrade.py"""
import subprocess
import sys
import tempfile
from pathlib import Path

PROJECT = Path(__file__).resolve().parents[1]
sys.path.insert(0, str(PROJECT / "test"))
from harness import PROGRAM, Server, survey

BEFORE_MINE = "5397e54"
DITCH = "1 open area=30 lead=west parents=-"


def build(commit, folder):
    archive = subprocess.check_output(["git", "archive", commit], cwd=PROJECT)
    subprocess.run(["tar", "-x"], input=archive, cwd=folder, check=True)
    subprocess.run(["stet", "build"], cwd=folder, check=True)
    return f"{folder}/tmp/main"


def check_reply(caller, request, lines):
    caller.send(request)
    for line in lines:
        found = caller.replies.readline()
        assert found == f"{line}\n", (request, found, line)


with tempfile.TemporaryDirectory() as folder:
    with Server(["west", "east"], megabytes=2048, program=build(BEFORE_MINE, folder)) as server:
        first = survey(1, ["TERRITORY 0,0 19,9", "GROUND 0,0 9,9", "PATCH ditch 30 9,2"])
        server.connect_as("west").expect(first, "OK 1")

        server.stop()
        server.program = PROGRAM
        server.start()

        west, east = server.connect_as("west"), server.connect_as("east")
        check_reply(west, "DUTIES", [f"DUTY yours=3 gaps=3 {DITCH}", "OK"])
        check_reply(east, "CHANGES 0 MINE", [f"CHANGE 1 {DITCH}", "OK 1"])

        west.expect(survey(2, ["GROUND 0,0 9,9", "PATCH ditch 31 9,2"]), "OK 2")
        east.expect("CHANGES 0 MINE", "OK 2")
