#!/usr/bin/env python3
"""Fills the built server to the region's quota, with the longest names and the largest areas. One
survey then merges every patch in the region, and the next splits them all apart, while the districts
follow their own changes."""
import os
import socket
import subprocess
from concurrent.futures import ThreadPoolExecutor, wait

PORT = int(os.environ["PORT"])
AREA = 10**12
SPOKES = 199_999  # These patches don't touch each other, but each touches the hub.
HUB = 20          # The district that has the hub. The 20 before it have the spokes.


def name(number):
    return f"{number:064}"


def token(district):
    return f"secret-token-of-district-{district}"


def start():
    tokens = ",".join(f"{name(district)}:{token(district)}" for district in range(HUB + 2))
    server = subprocess.Popen(
        [os.environ["PROGRAM"], "--listen", f"127.0.0.1:{PORT}"],
        env={**os.environ, "DISTRICT_TOKENS": tokens, "STET_MEMORY": "2G"},
        stdout=subprocess.PIPE,
    )
    assert server.stdout.readline().startswith(b"listening")
    return server


def expect(district, request, last_line, listed=0):
    with socket.create_connection(("127.0.0.1", PORT), timeout=120) as connection:
        connection.sendall(f"AUTH {token(district)}\n{request}\n".encode())
        replies = connection.makefile()
        assert replies.readline() == f"OK {name(district)}\n"
        for count, line in enumerate(replies):
            if line.startswith(("OK", "ERR")):
                assert (line, count) == (f"{last_line}\n", listed), (request[:20], line[:200], count)
                return
    raise AssertionError(f"no reply to {request[:20]!r}")


def follow(district, split):
    """Collects a district's own changes until the split is saved, and checks what it then knows."""
    after, statuses = 0, {}
    with socket.create_connection(("127.0.0.1", PORT), timeout=120) as connection:
        connection.sendall(f"AUTH {token(district)}\n".encode())
        replies = connection.makefile()
        assert replies.readline() == f"OK {name(district)}\n"
        is_saved = False
        while not is_saved:
            is_saved = bool(wait([split], timeout=0.5).done)
            connection.sendall(f"CHANGES {after} MINE\n".encode())
            while (words := replies.readline().split())[0] == "CHANGE":
                assert int(words[1]) > after
                after, statuses[int(words[2])] = int(words[1]), words[3]
            assert words[0] == "OK", words
            after = int(words[1])

    whole = SPOKES + 1
    spokes = range(1, whole)[district * 10_000:][:10_000]
    expected = {id: "ended" for id in spokes} | {whole + id: "open" for id in spokes}
    if district <= HUB:
        expected[whole] = "ended"
    assert (after, statuses) == (3 * SPOKES + 2, expected), district


def survey(revision, patches, is_surveyed=True):
    """Each of the patches' cells is a plot of its own, of territory and perhaps of ground."""
    lines = [f"SURVEY {revision}"]
    for number, cells in enumerate(patches):
        words = [f"{x - 10**9},{y - 10**9}" for x, y in cells]
        lines += [f"TERRITORY {word} {word}" for word in words]
        if is_surveyed:
            lines += [f"GROUND {word} {word}" for word in words]
            lines.append(f"PATCH {name(number)} {AREA} {' '.join(words)}")
    return "\n".join(lines + ["END"])


def spoke(number):
    """One cell is at a corner of one of the hub's. The rest bring the region to a million."""
    corner = (number % 2 * 2, number // 2 * 2)
    return [corner] + [(10 + x, 2 * number) for x in range(4 if number < 150_004 else 3)]


server = start()
try:
    for district in range(HUB):
        numbers = range(SPOKES)[district * 10_000:][:10_000]
        expect(district, survey(1, map(spoke, numbers)), "OK 1")

    hub = [(1, 4 * y + 1) for y in range(50_000)]
    expect(HUB, survey(1, [hub]), "OK 1")
    expect(HUB + 1, "SURVEY 1\nGROUND 0,0 0,0\nEND", "ERR region-full")

    # Just one more patch, and then just one more cell, in a survey that has room for them.
    last = survey(2, map(spoke, range(190_000, SPOKES))).removesuffix("\nEND")
    expect(HUB - 1, f"{last}\nPATCH more 1\nEND", "ERR region-full")
    expect(HUB - 1, f"{last} {last.split()[-1]}\nEND", "ERR region-full")

    whole = SPOKES + 1
    parents = ",".join(map(str, range(1, whole)))
    merged = f"OK {whole} open area={whole * AREA} lead={name(0)} parents={parents}"
    expect(0, f"SHOW {whole}", merged)
    expect(0, f"PARTS {whole}", merged, listed=whole)

    with ThreadPoolExecutor(HUB + 3) as pool:
        splitting = pool.submit(expect, HUB, survey(2, [hub], is_surveyed=False), "OK 2")
        followers = [pool.submit(follow, district, splitting) for district in range(HUB + 2)]
        for task in [splitting] + followers:
            task.result()

    server.kill()
    server.wait()
    server = start()

    first = whole + 1
    split = f"OK {first} open area={AREA} lead={name(0)} parents={whole}"
    expect(0, f"FIND {name(0)} {name(0)}", split)
    expect(0, f"ANCESTRY {first}", "OK", listed=first)
    expect(0, "CHANGES 0", f"OK {3 * SPOKES + 2}", listed=whole + SPOKES)
    for district, listed in [(0, 20_001), (HUB, 1), (HUB + 1, 0)]:
        expect(district, "CHANGES 0 MINE", f"OK {3 * SPOKES + 2}", listed=listed)
    expect(HUB, "DUTIES", "OK", listed=SPOKES)

    server.terminate()
    assert server.wait(30) == 0
finally:
    server.kill()
