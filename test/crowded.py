#!/usr/bin/env python3
"""Has districts compete for the built server's connections. How many fit depends on its memory, which
a simulation doesn't limit."""
import contextlib
import os
import random
import socket
import subprocess
import tempfile
from concurrent.futures import ThreadPoolExecutor

PORT = int(os.environ["PORT"])


@contextlib.contextmanager
def server(megabytes, districts):
    tokens = ",".join(f"d{district}:secret-token-of-d{district}" for district in range(districts))
    with tempfile.TemporaryDirectory(dir=".") as data:
        process = subprocess.Popen(
            [os.environ["PROGRAM"], "--listen", f"127.0.0.1:{PORT}", "--data", data],
            env={**os.environ, "DISTRICT_TOKENS": tokens, "STET_MEMORY": f"{megabytes}M"},
            stdout=subprocess.PIPE,
        )
        try:
            assert process.stdout.readline().startswith(b"listening")
            yield
        finally:
            process.kill()
            process.wait()


class Caller:
    def __init__(self):
        self.connection = socket.create_connection(("127.0.0.1", PORT), timeout=60)
        self.replies = self.connection.makefile()

    def ask(self, request):
        self.connection.sendall(f"{request}\n".encode())
        return self.replies.readline().strip()

    def close(self):
        """Returns once the server has closed its end too."""
        self.connection.shutdown(socket.SHUT_WR)
        assert self.replies.read() == ""
        self.replies.close()
        self.connection.close()


def sign_in(district):
    """Returns None if the district is refused."""
    caller = Caller()
    greeting = caller.ask(f"AUTH secret-token-of-d{district}")
    if greeting == f"OK d{district}":
        return caller

    assert greeting == "ERR try-later", greeting
    caller.close()
    return None


def sixteen_districts_cannot_shut_out_four():
    with server(2048, districts=20):
        kept = []
        for district in range(20):
            tries = [sign_in(district) for _ in range(8 if district < 16 else 1)]
            assert tries[0], f"d{district} is shut out"
            kept += filter(None, tries)

        assert [caller.ask("REVISION") for caller in kept] == ["OK 0"] * 128


def a_few_districts_get_eight_each():
    with server(2048, districts=3):
        kept = [sign_in(district) for district in range(3) for _ in range(8)]
        assert all(kept)
        assert not any(sign_in(district) for district in range(3))


def districts_come_and_go(districts):
    """A connection is refused just when it's a ninth, or it leaves too few of the 16 places."""
    rng = random.Random(districts)
    with server(256, districts):
        held = [[] for _ in range(districts)]
        for _ in range(400):
            district = min(rng.randrange(districts), rng.randrange(districts))
            own, counts = held[district], [len(callers) for callers in held]
            if own and rng.random() < 0.4:
                caller = own.pop(rng.randrange(len(own)))
                assert caller.ask("REVISION") == "OK 0"
                if rng.random() < 0.5:
                    assert caller.ask("HELLO") == "ERR syntax"
                caller.close()
                continue

            counts[district] += 1
            owed = counts.count(0) if districts <= 16 else 0
            is_due = counts[district] <= 8 and sum(counts) + owed <= 16
            caller = sign_in(district)
            assert bool(caller) == is_due, (district, counts)
            own += filter(None, [caller])

        assert all(caller.ask("REVISION") == "OK 0" for own in held for caller in own)


def districts_that_rush_in_together_each_get_a_place(districts):
    with server(256, districts), ThreadPoolExecutor(32) as pool:
        callers = [(district, Caller()) for district in range(districts) for _ in range(8)]
        greetings = list(pool.map(lambda it: it[1].ask(f"AUTH secret-token-of-d{it[0]}"), callers))
        welcomes = [greeting for greeting in greetings if greeting != "ERR try-later"]
        assert set(welcomes) == {f"OK d{district}" for district in range(districts)}, welcomes
        assert len(welcomes) == 16, welcomes


for count in [1, 2, 3, 5, 9, 15, 16, 17, 30]:
    districts_come_and_go(count)
for count in [3, 10, 16]:
    districts_that_rush_in_together_each_get_a_place(count)
a_few_districts_get_eight_each()
sixteen_districts_cannot_shut_out_four()
