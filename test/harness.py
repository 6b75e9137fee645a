"""Starts the built server and calls it, for the scripts in test/ and slow/."""
import os
import socket
import subprocess
import tempfile
import time

PROGRAM = os.environ["PROGRAM"]


def numbered(count):
    """Names for this many districts: d0, d1 and so on."""
    return [f"d{number}" for number in range(count)]


def token(district):
    return f"secret-token-of-{district}"


def survey(revision, lines=()):
    return "\n".join([f"SURVEY {revision}", *lines, "END"])


def sleep_until(moment):
    time.sleep(max(moment - time.monotonic(), 0))


class Server:
    """Runs for the length of a `with` block, on a new data folder that outlasts any restart."""

    def __init__(self, districts, megabytes, program=PROGRAM):
        tokens = ",".join(f"{district}:{token(district)}" for district in districts)
        self.settings = {"DISTRICT_TOKENS": tokens, "STET_MEMORY": f"{megabytes}M"}
        self.program = program

    def __enter__(self):
        self.data = tempfile.TemporaryDirectory(dir=".")
        self.start()
        return self

    def __exit__(self, *_):
        self.kill()
        self.data.cleanup()

    def start(self):
        self.process = subprocess.Popen(
            [self.program, "--listen", "127.0.0.1:0", "--data", self.data.name],
            env=os.environ | self.settings,
            stdout=subprocess.PIPE,
        )
        line = self.process.stdout.readline()
        if not line.startswith(b"listening"):
            self.kill()
            raise AssertionError(f"the server didn't start: {line!r}")
        self.address = ("127.0.0.1", int(line.split(b":")[-1]))

    def stop(self):
        self.process.terminate()
        assert self.process.wait(30) == 0

    def kill(self):
        self.process.kill()
        self.process.wait()

    def connect(self):
        return Caller(self.address)

    def connect_as(self, district):
        caller = self.connect()
        assert caller.sign_in(district), f"{district} is refused"
        return caller


class Caller:
    """One connection, which stays open for as long as this is kept."""

    def __init__(self, address):
        self.connection = socket.create_connection(address, timeout=120)
        self.replies = self.connection.makefile()

    def sign_in(self, district):
        """Returns False if there's no place for the district."""
        greeting = self.ask(f"AUTH {token(district)}")
        assert greeting in (f"OK {district}", "ERR try-later"), greeting
        return greeting != "ERR try-later"

    def send(self, text, end="\n"):
        self.connection.sendall(f"{text}{end}".encode())

    def read_reply(self, bytes_per_second=None):
        """Returns a reply's last line, and how many lines were listed before it."""
        due = time.monotonic()
        for listed, line in enumerate(self.replies):
            if line.startswith(("OK", "ERR")) and line.endswith("\n"):
                return line[:-1], listed
            if bytes_per_second:
                due += len(line) / bytes_per_second
                sleep_until(due)
        raise AssertionError("the connection ended before the reply did")

    def ask(self, request):
        """Returns the reply, which has to be a single line."""
        self.send(request)
        reply, listed = self.read_reply()
        assert listed == 0, (request[:20], reply[:200], listed)
        return reply

    def expect(self, request, last_line, listed=0, bytes_per_second=None):
        self.send(request)
        line, count = self.read_reply(bytes_per_second)
        assert (line, count) == (last_line, listed), (request[:20], line[:200], count)

    def close(self):
        """Returns once the server has closed its end too."""
        self.connection.shutdown(socket.SHUT_WR)
        assert self.replies.read() == ""
        self.replies.close()
        self.connection.close()
