"""Starts the built broker and talks to it. The test runner sets PROGRAM and PORT."""
import os
import resource
import socket
import subprocess
import time
from contextlib import contextmanager

PORT = int(os.environ["PORT"])

_, most_files = resource.getrlimit(resource.RLIMIT_NOFILE)
resource.setrlimit(resource.RLIMIT_NOFILE, (most_files, most_files))


def token(name):
    return f"made-up-token-of-{name}"


def launch(agents, data, stderr=None, **settings):
    """Gives a token to the desk, and to each of the agents' names."""
    tokens = ",".join(f"{name}:{token(name)}" for name in agents) or "{}"
    settings.update(STAFF_TOKENS=f"desk:{token('desk')}", AGENT_TOKENS=tokens)
    return subprocess.Popen(
        [os.environ["PROGRAM"], "--listen", f"127.0.0.1:{PORT}", "--data", data],
        env={**os.environ, **settings},
        stdout=subprocess.PIPE,
        stderr=stderr,
    )


@contextmanager
def running(agents, data, **settings):
    """Runs a broker for the length of the block, and then kills it."""
    server = launch(agents, data, **settings)
    try:
        assert server.stdout.readline().startswith(b"listening")
        yield server
    finally:
        server.kill()
        server.wait()


class Client:
    def __init__(self, role=None, name=None):
        """Connects, and signs in if it's given a role."""
        self.socket = socket.create_connection(("127.0.0.1", PORT), timeout=120)
        self.lines = self.socket.makefile(encoding="utf-8")
        if role:
            self.expect(f"{role} {token(name)}", "OK")

    def send(self, request):
        self.socket.sendall(f"{request}\n".encode())

    def read(self):
        return self.lines.readline().rstrip("\n")

    def ask(self, request):
        self.send(request)
        return self.read()

    def expect(self, request, reply):
        got = self.ask(request)
        assert got == reply, f"{request[:60]} gave {got[:60]}"

    def expect_listing(self, request, lines):
        self.expect(request, f"OK {len(lines)}")
        assert [self.read() for _ in lines] == lines

    def notice(self):
        lines = []
        while (line := self.read()) != "END":
            assert line, "the connection closed"
            lines.append(line)
        return lines

    def offer_editions(self, names, after, table=lambda name: ""):
        """Adds each edition after the last, until memory is full. Returns the names that got OK."""
        added = []
        for name in names:
            reply = self.ask(f"EDITION {name} AFTER {after}\n{table(name)}END")
            if reply == "ERR down":
                break
            assert reply == "OK", f"edition {name} gave {reply}"
            added.append(name)
            after = name
        return added

    def add_editions(self, names, after, table=lambda name: ""):
        """The same, but they all have to fit."""
        added = self.offer_editions(names, after, table)
        assert added == list(names), f"only {len(added)} of {len(names)} editions fit"

    def fill(self, request, reply=None):
        """Sends request(1), request(2) and so on until memory is full. Returns how many got OK.
        If there's a `reply`, request(n) has to get exactly reply(n)."""
        count = 0
        while (got := self.ask(request(count + 1))) != "ERR down":
            count += 1
            is_right = got == reply(count) if reply else got.startswith("OK")
            assert is_right, f"{request(count)[:60]} gave {got}"
        return count

    def pipe(self, request):
        """Sends a last request and closes the sending side, as a script does. Returns the reply."""
        self.send(request)
        self.socket.shutdown(socket.SHUT_WR)
        return self.read()

    def inbox(self):
        """Reads every waiting notice, as a script does, which ends the connection."""
        self.expect("LISTEN", "OK")
        self.socket.shutdown(socket.SHUT_WR)
        *notices, rest = self.lines.read().split("\nEND\n")
        assert rest == "", "the last notice was cut short"
        return [notice.split("\n") for notice in notices]


def subscribe_all(data, names, request):
    """Has each agent send the request. It runs a broker for 200 of them at a time, since a variable
    has room for the tokens of only so many long names."""
    for at in range(0, len(names), 200):
        with running(names[at:at + 200], data):
            for name in names[at:at + 200]:
                Client("AGENT", name).expect(request, "OK")


@contextmanager
def timed(what):
    began = time.monotonic()
    yield
    print(f"{what}: {time.monotonic() - began:.2f} s", flush=True)
