#!/usr/bin/env python3
"""Fills the built server to the region's quota, with the longest names and the largest areas. One
survey then merges every patch in the region, and the next splits them all apart, while the districts
follow their own changes."""
from concurrent.futures import ThreadPoolExecutor, wait

from harness import Server, survey

AREA = 10**12
SPOKES = 199_999  # These patches don't touch each other, but each touches the hub.
HUB = 20          # The district that has the hub. The 20 before it have the spokes.


def name(number):
    return f"{number:064}"


def follow(server, district, split):
    """Collects a district's own changes until the split is saved, and checks what it then knows."""
    caller = server.connect_as(name(district))
    after, statuses, is_saved = 0, {}, False
    while not is_saved:
        is_saved = bool(wait([split], timeout=0.5).done)
        caller.send(f"CHANGES {after} MINE")
        while (words := caller.replies.readline().split())[0] == "CHANGE":
            assert int(words[1]) > after
            after, statuses[int(words[2])] = int(words[1]), words[3]
        assert words[0] == "OK", words
        after = int(words[1])

    whole = SPOKES + 1
    spokes = range(1, whole)[district * 10_000:][:10_000]
    expected = {id: "ended" for id in spokes} | {whole + id: "open" for id in spokes}
    if district <= HUB:
        expected[whole] = "ended"
    assert (after, statuses) == (3 * SPOKES + 2, expected), district


def lines_of(patches, is_surveyed=True):
    """Each of the patches' cells is a plot of its own, of territory and perhaps of ground."""
    lines = []
    for number, cells in enumerate(patches):
        words = [f"{x - 10**9},{y - 10**9}" for x, y in cells]
        lines += [f"TERRITORY {word} {word}" for word in words]
        if is_surveyed:
            lines += [f"GROUND {word} {word}" for word in words]
            lines.append(f"PATCH {name(number)} {AREA} {' '.join(words)}")
    return lines


def spoke(number):
    """One cell is at a corner of one of the hub's. The rest bring the region to a million."""
    corner = (number % 2 * 2, number // 2 * 2)
    return [corner] + [(10 + x, 2 * number) for x in range(4 if number < 150_004 else 3)]


with Server(map(name, range(HUB + 2)), megabytes=2048) as server:

    def call(district):
        """Each request has a new connection, since an idle one may time out during the others."""
        return server.connect_as(name(district))

    for district in range(HUB):
        numbers = range(SPOKES)[district * 10_000:][:10_000]
        call(district).expect(survey(1, lines_of(map(spoke, numbers))), "OK 1")

    hub = [(1, 4 * y + 1) for y in range(50_000)]
    call(HUB).expect(survey(1, lines_of([hub])), "OK 1")
    call(HUB + 1).expect(survey(1, ["GROUND 0,0 0,0"]), "ERR region-full")

    # Just one more patch, and then just one more cell, in a survey that has room for them.
    *lines, patch = lines_of(map(spoke, range(190_000, SPOKES)))
    call(HUB - 1).expect(survey(2, [*lines, patch, "PATCH more 1"]), "ERR region-full")
    call(HUB - 1).expect(survey(2, [*lines, f"{patch} {patch.split()[-1]}"]), "ERR region-full")

    whole = SPOKES + 1
    parents = ",".join(map(str, range(1, whole)))
    merged = f"OK {whole} open area={whole * AREA} lead={name(0)} parents={parents}"
    call(0).expect(f"SHOW {whole}", merged)
    call(0).expect(f"PARTS {whole}", merged, listed=whole)

    with ThreadPoolExecutor(HUB + 3) as pool:
        split = pool.submit(call(HUB).expect, survey(2, lines_of([hub], is_surveyed=False)), "OK 2")
        followers = [pool.submit(follow, server, district, split) for district in range(HUB + 2)]
        for task in [split] + followers:
            task.result()

    server.kill()
    server.start()

    first = whole + 1
    found = f"OK {first} open area={AREA} lead={name(0)} parents={whole}"
    call(0).expect(f"FIND {name(0)} {name(0)}", found)
    call(0).expect(f"ANCESTRY {first}", "OK", listed=first)
    call(0).expect("CHANGES 0", f"OK {3 * SPOKES + 2}", listed=whole + SPOKES)
    for district, listed in [(0, 20_001), (HUB, 1), (HUB + 1, 0)]:
        call(district).expect("CHANGES 0 MINE", f"OK {3 * SPOKES + 2}", listed=listed)
    call(HUB).expect("DUTIES", "OK", listed=SPOKES)
    server.stop()
