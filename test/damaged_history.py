#!/usr/bin/env python3
"""Goes on sending surveys to the built server after its history is damaged. They read none of the
damaged rows, but the store stops taking them once it has too many files that it can't merge. That
happens soon only with little memory, which a simulation can't have."""
import glob
import os

from harness import Server, survey


def all_new_patches(revision):
    patches = [f"PATCH p{revision}_{at} 1" for at in range(5_000)]
    return survey(revision, ["GROUND 0,0 9,9", *patches])


def damage_history(data):
    with open(max(glob.glob(f"{data}/store/*.table"), key=os.path.getsize), "r+b") as file:
        contents = bytearray(file.read())
        contents[len(contents) // 10] ^= 1
        file.seek(0)
        file.write(contents)


with Server(["west"], megabytes=64) as server:
    west = server.connect_as("west")
    for revision in range(1, 16):
        west.expect(all_new_patches(revision), f"OK {revision}")

    server.stop()
    damage_history(server.data.name)
    server.start()

    west = server.connect_as("west")
    for revision in range(16, 300):
        if (reply := west.ask(all_new_patches(revision))) != f"OK {revision}":
            break

    assert reply == "ERR damaged", (revision, reply)
    west.expect("REVISION", f"OK {revision - 1}")
    west.send("CHANGES 0")
    last_line, _ = west.read_reply()
    assert last_line == "ERR damaged", last_line
    server.stop()
