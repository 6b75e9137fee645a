#!/usr/bin/env python3
"""Floods a full server with callers while its districts are slowly sending surveys, and checks that
none is closed to make room. This takes 80 s, so run it by hand: PROGRAM=tmp/main slow/slow_senders.py"""
import sys
import time
from pathlib import Path

sys.path.insert(0, str(Path(__file__).resolve().parents[1] / "test"))
from harness import Server, numbered

DISTRICTS = numbered(4)  # 64 MB has this many places.

with Server(DISTRICTS, megabytes=64) as server:
    senders = [server.connect_as(district) for district in DISTRICTS]
    for sender in senders:
        sender.send("SURVEY 1\nGROUND", end="")

    crowd = []
    for second in range(80):
        time.sleep(1)
        for sender in senders:
            sender.send(" ", end="")
        if second >= 70:  # A full listener counts a sender as slow after a minute.
            crowd += [server.connect() for _ in range(50)]

    for x, sender in enumerate(senders):
        sender.expect(f"{x},0 {x},0\nEND", "OK 1")
