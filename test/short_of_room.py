#!/usr/bin/env python3
"""Runs the built server with little memory, which a simulation can't do."""
from harness import Server, numbered, survey

DISTRICTS = numbered(20)


def large_survey(x):
    lines = [f"GROUND {x},0 {x + 9},49999"]
    for number in range(10_000):
        cells = " ".join(f"{x},{5 * number + y}" for y in range(4))
        lines.append(f"PATCH {number:064} 1 {cells}")
    return survey(1, lines)


def every_survey_is_answered_truthfully(megabytes):
    """Fills the map until a survey doesn't fit. Each limit is reached at another point in the work."""
    with Server(DISTRICTS, megabytes) as server:
        for at, district in enumerate(DISTRICTS):
            caller = server.connect_as(district)
            reply = caller.ask(large_survey(10 * at))
            if reply != "OK 1":
                break

        # It's unconfirmed if memory ran out as it was being handed to the store.
        outcome = (reply, caller.ask("REVISION"))
        is_saved = outcome == ("ERR unconfirmed", "OK 1")
        is_lost = outcome in [("ERR try-later", "OK 0"), ("ERR unconfirmed", "OK 0")]
        assert is_saved or is_lost, (megabytes, district, outcome)

        last_change = 10_000 * (at + is_saved)
        caller.expect(f"CHANGES {last_change}", f"OK {last_change}")


def gaps_that_run_out_of_memory_are_answered():
    # This has room to index the region's ground, but not its territory too.
    with Server(DISTRICTS, megabytes=90) as server:
        for x, district in enumerate(DISTRICTS):
            ends = f"{x},0 {x},49999"
            lines = [f"GROUND {ends}", f"TERRITORY {ends}", f"PATCH ends 1 {ends}"]
            server.connect_as(district).expect(survey(1, lines), "OK 1")

        caller = server.connect_as("d0")
        caller.expect("GAPS 1", "ERR try-later")
        caller.expect("REVISION", "OK 1")


gaps_that_run_out_of_memory_are_answered()
for limit in range(48, 129, 16):
    every_survey_is_answered_truthfully(limit)
