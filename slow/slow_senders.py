#!/usr/bin/env python3
"""Floods a full server with callers while its districts are slowly sending surveys, and checks that
none is closed to make room. This takes 80 s, so run it by hand: PROGRAM=tmp/main slow/slow_senders.py"""
import os
import socket
import subprocess
import tempfile
import time

DISTRICTS = range(4)  # 64 MB has this many places.

with tempfile.TemporaryDirectory() as data:
    tokens = ",".join(f"d{district}:secret-token-of-d{district}" for district in DISTRICTS)
    server = subprocess.Popen(
        [os.environ["PROGRAM"], "--listen", "127.0.0.1:0", "--data", data],
        env={**os.environ, "DISTRICT_TOKENS": tokens, "STET_MEMORY": "64M"},
        stdout=subprocess.PIPE,
    )
    try:
        address = ("127.0.0.1", int(server.stdout.readline().split(b":")[-1]))
        senders = [socket.create_connection(address, timeout=60) for _ in DISTRICTS]
        for district, sender in enumerate(senders):
            sender.sendall(f"AUTH secret-token-of-d{district}\nSURVEY 1\nGROUND".encode())

        crowd = []
        for second in range(80):
            time.sleep(1)
            for sender in senders:
                sender.sendall(b" ")
            if second >= 70:  # A full listener counts a sender as slow after a minute.
                crowd += [socket.create_connection(address) for _ in range(50)]

        for district, sender in enumerate(senders):
            sender.sendall(f"{district},0 {district},0\nEND\n".encode())
            replies = sender.makefile()
            assert [replies.readline(), replies.readline()] == [f"OK d{district}\n", "OK 1\n"]
    finally:
        server.kill()
        server.wait()
