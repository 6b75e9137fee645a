#!/usr/bin/env python3
"""Fills the built server to every quota with one infestation, which has 6.8 million gaps. Many
callers ask for them and stop reading, and the other surveys and queries have to go on."""
import os
import select
import socket
import subprocess

PORT = int(os.environ["PORT"])
PATCHES = 200_000
GAPS = 34 * PATCHES + 6
WHOLE = f"1 open area={PATCHES} lead=d0 parents=-"


def send(district, request):
    with socket.create_connection(("127.0.0.1", PORT), timeout=120) as connection:
        replies = connection.makefile()  # This keeps the connection open.
        connection.sendall(f"AUTH secret-token-of-d{district}\n".encode())
        expect(replies, f"OK d{district}\n")
        connection.sendall(f"{request}\n".encode())
        return replies


def expect(replies, text):
    found = replies.read(len(text))
    assert found == text, (found[:200], text[:200])


def survey(district):
    """The patches join along y = -5, and each has four more cells that touch no other. Each cell is
    a plot of ground, and the one above it is a plot of territory."""
    lines = ["SURVEY 1"]
    for number in range(district * 10_000, (district + 1) * 10_000):
        cells = [(number, -5)] + [(x, 3 * number + 1) for x in (1, 4, 7, 10)]
        for x, y in cells:
            lines += [f"GROUND {x},{y} {x},{y}", f"TERRITORY {x},{y + 1} {x},{y + 1}"]
        lines.append(f"PATCH p{number} 1 " + " ".join(f"{x},{y}" for x, y in cells))
    return "\n".join(lines + ["END"])


def expect_all_gaps(replies):
    row = range(-1, PATCHES + 1)
    expect(replies, "".join(f"GAP {x},-6 ?\n" for x in row))
    expect(replies, f"GAP -1,-5 ?\nGAP {PATCHES},-5 ?\nGAP -1,-4 ?\n")
    expect(replies, "".join(f"GAP {x},-4 d{x // 10_000}\n" for x in row[1:-1]))
    expect(replies, f"GAP {PATCHES},-4 ?\n")

    around_four_cells = "".join(
        [f"GAP {x},BELOW ?\n" for x in range(12)]
        + [f"GAP {x},LEVEL ?\n" for x in range(12) if x % 3 != 1]
        + [f"GAP {x},ABOVE {'OWNER' if x % 3 == 1 else '?'}\n" for x in range(12)]
    )
    for number in range(PATCHES):
        lines = around_four_cells.replace("OWNER", f"d{number // 10_000}")
        for y, word in enumerate(["BELOW", "LEVEL", "ABOVE"], 3 * number):
            lines = lines.replace(word, str(y))
        expect(replies, lines)

    expect(replies, f"OK {WHOLE}\n")


tokens = ",".join(f"d{district}:secret-token-of-d{district}" for district in range(21))
server = subprocess.Popen(
    [os.environ["PROGRAM"], "--listen", f"127.0.0.1:{PORT}"],
    env={**os.environ, "DISTRICT_TOKENS": tokens, "STET_MEMORY": "1G"},
    stdout=subprocess.PIPE,
)
try:
    assert server.stdout.readline().startswith(b"listening")
    for district in range(20):
        expect(send(district, survey(district)), "OK 1\n")
    expect(send(20, "SURVEY 1\nTERRITORY -9,-9 -9,-9\nEND"), "ERR region-full\n")

    # Neither a new caller nor another district's DUTIES waits for all of one district's.
    duties = f"DUTY yours=50000 gaps={GAPS} {WHOLE}\nOK\n"
    queued = [send(0, "DUTIES") for _ in range(3)]
    expect(send(1, "SHOW 1"), f"OK {WHOLE}\n")
    expect(send(1, "DUTIES"), duties)
    answered, _, _ = select.select(queued, [], [], 0)
    assert len(answered) < len(queued)
    for replies in queued:
        expect(replies, duties)

    # These wouldn't fit in memory if each kept the region's indexes.
    stalled = [send(district, "GAPS 1") for district in range(20)]
    for replies in stalled:
        expect(replies, "GAP -1,-6 ?\n")

    reader = send(0, "GAPS 1")
    select.select([reader], [], [], 120)  # Its reply has begun.
    expect(send(19, "SURVEY 2\nEND"), "OK 2\n")
    expect(send(1, "SHOW 1"), "OK 1 open area=190000 lead=d0 parents=-\n")
    expect_all_gaps(reader)
finally:
    server.kill()
