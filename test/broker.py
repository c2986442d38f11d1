"""Starts the built broker and talks to it. The test runner sets PROGRAM and PORT."""
import os
import resource
import socket
import subprocess
import time
from contextlib import contextmanager

PORT = int(os.environ["PORT"])

_, most_files = resource.getrlimit(resource.RLIMIT_NOFILE)
resource.setrlimit(resource.RLIMIT_NOFILE, (most_files, most_files))


def token(name):
    return f"made-up-token-of-{name}"


def launch(agents, data, stderr=None, **settings):
    """Gives a token to the desk, and to each of the agents' names."""
    tokens = ",".join(f"{name}:{token(name)}" for name in agents) or "{}"
    settings.update(STAFF_TOKENS=f"desk:{token('desk')}", AGENT_TOKENS=tokens)
    return subprocess.Popen(
        [os.environ["PROGRAM"], "--listen", f"127.0.0.1:{PORT}", "--data", data],
        env={**os.environ, **settings},
        stdout=subprocess.PIPE,
        stderr=stderr,
    )


def start(agents, data="data", **settings):
    server = launch(agents, data, **settings)
    assert server.stdout.readline().startswith(b"listening")
    return server


@contextmanager
def running(agents, data, **settings):
    server = start(agents, data, **settings)
    try:
        yield server
    finally:
        server.kill()
        server.wait()


class Client:
    def __init__(self, role=None, name=None):
        """Connects, and signs in if it's given a role."""
        self.socket = socket.create_connection(("127.0.0.1", PORT), timeout=120)
        self.lines = self.socket.makefile(encoding="utf-8")
        if role:
            self.expect(f"{role} {token(name)}", "OK")

    def send(self, request):
        self.socket.sendall(f"{request}\n".encode())

    def read(self):
        return self.lines.readline().rstrip("\n")

    def ask(self, request):
        self.send(request)
        return self.read()

    def expect(self, request, reply):
        got = self.ask(request)
        assert got == reply, f"{request[:60]} gave {got[:60]}"

    def expect_listing(self, request, lines):
        self.expect(request, f"OK {len(lines)}")
        assert [self.read() for _ in lines] == lines

    def notice(self):
        lines = []
        while (line := self.read()) != "END":
            assert line, "the connection closed"
            lines.append(line)
        return lines

    def offer_editions(self, names, after, table=lambda name: ""):
        """Adds each edition after the last, until memory is full. Returns the names that got OK."""
        added = []
        for name in names:
            reply = self.ask(f"EDITION {name} AFTER {after}\n{table(name)}END")
            if reply == "ERR down":
                break
            assert reply == "OK", f"edition {name} gave {reply}"
            added.append(name)
            after = name
        return added

    def add_editions(self, names, after, table=lambda name: ""):
        """The same, but they all have to fit."""
        added = self.offer_editions(names, after, table)
        assert added == list(names), f"only {len(added)} of {len(names)} editions fit"

    def fill(self, request):
        """Sends request(0), request(1) and so on until memory is full. Returns how many got OK."""
        count = 0
        while (reply := self.ask(request(count))) != "ERR down":
            assert reply.startswith("OK"), f"{request(count)[:60]} gave {reply}"
            count += 1
        return count

    def inbox(self):
        """Reads every waiting notice, as a script does, which ends the connection."""
        self.expect("LISTEN", "OK")
        self.socket.shutdown(socket.SHUT_WR)
        *notices, rest = self.lines.read().split("\nEND\n")
        assert rest == "", "the last notice was cut short"
        return [notice.split("\n") for notice in notices]


@contextmanager
def timed(what):
    began = time.monotonic()
    yield
    print(f"{what}: {time.monotonic() - began:.2f} s", flush=True)
