"""Starts the built broker and talks to it. The test runner sets PROGRAM and PORT."""
import os
import resource
import socket
import subprocess
import time
from contextlib import contextmanager

PORT = int(os.environ["PORT"])

_, most_files = resource.getrlimit(resource.RLIMIT_NOFILE)
resource.setrlimit(resource.RLIMIT_NOFILE, (most_files, most_files))


def token(name):
    return f"made-up-token-of-{name}"


def start(agents, data="data", **settings):
    tokens = ",".join(f"{n}:{token(n)}" for n in range(agents))
    settings.update(STAFF_TOKENS=f"desk:{token('desk')}", AGENT_TOKENS=tokens)
    server = subprocess.Popen(
        [os.environ["PROGRAM"], "--listen", f"127.0.0.1:{PORT}", "--data", data],
        env={**os.environ, **settings},
        stdout=subprocess.PIPE,
    )
    assert server.stdout.readline().startswith(b"listening")
    return server


class Client:
    def __init__(self, role, name):
        self.socket = socket.create_connection(("127.0.0.1", PORT), timeout=120)
        self.lines = self.socket.makefile(encoding="utf-8")
        self.expect(f"{role} {token(name)}", "OK")

    def send(self, request):
        self.socket.sendall(f"{request}\n".encode())

    def read(self):
        return self.lines.readline().rstrip("\n")

    def expect(self, request, reply):
        self.send(request)
        got = self.read()
        assert got == reply, f"{request[:60]} gave {got[:60]}"

    def notice(self):
        lines = []
        while (line := self.read()) != "END":
            assert line, "the connection closed"
            lines.append(line)
        return lines


@contextmanager
def timed(what):
    began = time.monotonic()
    yield
    print(f"{what}: {time.monotonic() - began:.2f} s", flush=True)
