#!/usr/bin/env python3
"""Has districts compete for the built server's connections. How many fit depends on its memory, which
a simulation doesn't limit. There are 16 places in 256 MB, and 128 in 2 GB."""
import random
from concurrent.futures import ThreadPoolExecutor

from harness import Caller, Server, numbered, survey


def try_to_connect(server, district):
    """Returns None if the district is refused."""
    caller = server.connect()
    if caller.sign_in(district):
        return caller

    caller.close()
    return None


def one_district_cannot_take_every_connection():
    with Server(numbered(20), megabytes=256) as server:
        crowd = []
        while len(crowd) < 100 and (caller := try_to_connect(server, "d0")):
            crowd.append(caller)
        assert caller is None

        server.connect_as("d1").expect(survey(1), "OK 1")


def sixteen_districts_cannot_shut_out_four():
    districts = numbered(20)
    with Server(districts, megabytes=2048) as server:
        kept = []
        for at, district in enumerate(districts):
            tries = [try_to_connect(server, district) for _ in range(8 if at < 16 else 1)]
            assert tries[0], f"{district} is shut out"
            kept += filter(None, tries)

        assert [caller.ask("REVISION") for caller in kept] == ["OK 0"] * 128


def a_few_districts_get_eight_each():
    districts = numbered(3)
    with Server(districts, megabytes=2048) as server:
        kept = [try_to_connect(server, district) for district in districts for _ in range(8)]
        assert all(kept)
        assert not any(try_to_connect(server, district) for district in districts)


def districts_come_and_go(count):
    """A connection is refused just when it's a ninth, or it leaves too few of the 16 places."""
    rng, districts = random.Random(count), numbered(count)
    with Server(districts, megabytes=256) as server:
        held = [[] for _ in districts]
        for _ in range(400):
            at = min(rng.randrange(count), rng.randrange(count))
            own, counts = held[at], [len(callers) for callers in held]
            if own and rng.random() < 0.4:
                caller = own.pop(rng.randrange(len(own)))
                caller.expect("REVISION", "OK 0")
                if rng.random() < 0.5:
                    caller.expect("HELLO", "ERR syntax")
                caller.close()
                continue

            counts[at] += 1
            owed = counts.count(0) if count <= 16 else 0
            is_due = counts[at] <= 8 and sum(counts) + owed <= 16
            caller = try_to_connect(server, districts[at])
            assert bool(caller) == is_due, (at, counts)
            own += filter(None, [caller])

        assert all(caller.ask("REVISION") == "OK 0" for own in held for caller in own)


def districts_that_rush_in_together_each_get_a_place(count):
    districts = numbered(count)
    with Server(districts, megabytes=256) as server, ThreadPoolExecutor(32) as pool:
        rush = [district for district in districts for _ in range(8)]
        callers = [server.connect() for _ in rush]
        outcomes = pool.map(Caller.sign_in, callers, rush)
        welcomed = [district for district, is_welcome in zip(rush, outcomes) if is_welcome]
        assert set(welcomed) == set(districts), welcomed
        assert len(welcomed) == 16, welcomed


for count in [1, 2, 3, 5, 9, 15, 16, 17, 30]:
    districts_come_and_go(count)
for count in [3, 10, 16]:
    districts_that_rush_in_together_each_get_a_place(count)
one_district_cannot_take_every_connection()
a_few_districts_get_eight_each()
sixteen_districts_cannot_shut_out_four()
