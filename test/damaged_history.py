#!/usr/bin/env python3
"""Goes on sending surveys to the built server after its history is damaged. They read none of the
damaged rows, but the store stops taking them once it has too many files that it can't merge. That
happens soon only with little memory, which a simulation can't have."""
import contextlib
import glob
import os
import socket
import subprocess

PORT = int(os.environ["PORT"])


@contextlib.contextmanager
def server():
    """Gives a function that sends west's request, and returns the last line of its reply."""
    process = subprocess.Popen(
        [os.environ["PROGRAM"], "--listen", f"127.0.0.1:{PORT}"],
        env={**os.environ, "DISTRICT_TOKENS": "west:secret-token-of-west", "STET_MEMORY": "64M"},
        stdout=subprocess.PIPE,
    )
    try:
        assert process.stdout.readline().startswith(b"listening")
        with socket.create_connection(("127.0.0.1", PORT), timeout=120) as connection:
            replies = connection.makefile()

            def ask(request):
                connection.sendall(f"{request}\n".encode())
                return next(line for line in replies if line.startswith(("OK", "ERR"))).strip()

            assert ask("AUTH secret-token-of-west") == "OK west"
            yield ask
        process.terminate()
        assert process.wait(60) == 0
    finally:
        process.kill()


def survey(revision):
    patches = "".join(f"PATCH p{revision}_{at} 1\n" for at in range(5_000))
    return f"SURVEY {revision}\nGROUND 0,0 9,9\n{patches}END"


with server() as ask:
    for revision in range(1, 16):
        assert ask(survey(revision)) == f"OK {revision}"

with open(max(glob.glob("data/store/*.table"), key=os.path.getsize), "r+b") as file:
    contents = bytearray(file.read())
    contents[len(contents) // 10] ^= 1
    file.seek(0)
    file.write(contents)

with server() as ask:
    for revision in range(16, 300):
        if (reply := ask(survey(revision))) != f"OK {revision}":
            break

    assert reply == "ERR damaged", (revision, reply)
    assert ask("REVISION") == f"OK {revision - 1}"
    assert ask("CHANGES 0") == "ERR damaged"
