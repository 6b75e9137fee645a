#!/usr/bin/env python3
"""Fills the built server to every quota with one infestation, which has 6.8 million gaps. Many
callers ask for them and stop reading, and the other surveys and queries have to go on."""
import select

from harness import Server, numbered, survey

PATCHES = 200_000
GAPS = 34 * PATCHES + 6
WHOLE = f"1 open area={PATCHES} lead=d0 parents=-"


def begin_request(server, district, request):
    """Sends a request on a new connection, and leaves its reply to be read later."""
    caller = server.connect_as(district)
    caller.send(request)
    return caller


def check_next(caller, text):
    found = caller.replies.read(len(text))
    assert found == text, (found[:200], text[:200])


def survey_of(district):
    """The patches join along y = -5, and each has four more cells that touch no other. Each cell is
    a plot of ground, and the one above it is a plot of territory."""
    lines = []
    for number in range(district * 10_000, (district + 1) * 10_000):
        cells = [(number, -5)] + [(x, 3 * number + 1) for x in (1, 4, 7, 10)]
        for x, y in cells:
            lines += [f"GROUND {x},{y} {x},{y}", f"TERRITORY {x},{y + 1} {x},{y + 1}"]
        lines.append(f"PATCH p{number} 1 " + " ".join(f"{x},{y}" for x, y in cells))
    return survey(1, lines)


def check_all_gaps(caller):
    row = range(-1, PATCHES + 1)
    check_next(caller, "".join(f"GAP {x},-6 ?\n" for x in row))
    check_next(caller, f"GAP -1,-5 ?\nGAP {PATCHES},-5 ?\nGAP -1,-4 ?\n")
    check_next(caller, "".join(f"GAP {x},-4 d{x // 10_000}\n" for x in row[1:-1]))
    check_next(caller, f"GAP {PATCHES},-4 ?\n")

    around_four_cells = "".join(
        [f"GAP {x},BELOW ?\n" for x in range(12)]
        + [f"GAP {x},LEVEL ?\n" for x in range(12) if x % 3 != 1]
        + [f"GAP {x},ABOVE {'OWNER' if x % 3 == 1 else '?'}\n" for x in range(12)]
    )
    for number in range(PATCHES):
        lines = around_four_cells.replace("OWNER", f"d{number // 10_000}")
        for y, word in enumerate(["BELOW", "LEVEL", "ABOVE"], 3 * number):
            lines = lines.replace(word, str(y))
        check_next(caller, lines)

    check_next(caller, f"OK {WHOLE}\n")


with Server(numbered(21), megabytes=1024) as server:
    for at, district in enumerate(numbered(20)):
        server.connect_as(district).expect(survey_of(at), "OK 1")
    server.connect_as("d20").expect(survey(1, ["TERRITORY -9,-9 -9,-9"]), "ERR region-full")

    # Neither a new caller nor another district's DUTIES waits for all of one district's.
    duties = f"DUTY yours=50000 gaps={GAPS} {WHOLE}\nOK\n"
    queued = [begin_request(server, "d0", "DUTIES") for _ in range(3)]
    server.connect_as("d1").expect("SHOW 1", f"OK {WHOLE}")
    check_next(begin_request(server, "d1", "DUTIES"), duties)
    answered, _, _ = select.select([caller.connection for caller in queued], [], [], 0)
    assert len(answered) < len(queued)
    for caller in queued:
        check_next(caller, duties)

    # These wouldn't fit in memory if each kept the region's indexes.
    stalled = [begin_request(server, district, "GAPS 1") for district in numbered(20)]
    for caller in stalled:
        check_next(caller, "GAP -1,-6 ?\n")

    reader = begin_request(server, "d0", "GAPS 1")
    select.select([reader.connection], [], [], 120)  # Its reply has begun.
    server.connect_as("d19").expect(survey(2), "OK 2")
    server.connect_as("d1").expect("SHOW 1", "OK 1 open area=190000 lead=d0 parents=-")
    check_all_gaps(reader)
