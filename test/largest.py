#!/usr/bin/env python3
"""Runs the built broker at its limits: 100 editions that each renumber all of 10,000 codes, and
2,000 agents with 500 subscriptions each. The test runner sets PROGRAM and PORT."""
import os
import resource
import socket
import subprocess
import time
from contextlib import contextmanager

EDITIONS, CODES, AGENTS, SUBSCRIPTIONS = 100, 10_000, 2_000, 500
LATEST = EDITIONS - 1
PORT = int(os.environ["PORT"])


def token(name):
    return f"made-up-token-of-{name}"


def start():
    agents = ",".join(f"{n}:{token(n)}" for n in range(AGENTS))
    server = subprocess.Popen(
        [os.environ["PROGRAM"], "--listen", f"127.0.0.1:{PORT}"],
        env={**os.environ, "STAFF_TOKENS": f"desk:{token('desk')}", "AGENT_TOKENS": agents},
        stdout=subprocess.PIPE,
    )
    assert server.stdout.readline().startswith(b"listening")
    return server


class Client:
    def __init__(self, role, name):
        self.socket = socket.create_connection(("127.0.0.1", PORT), timeout=120)
        self.lines = self.socket.makefile(encoding="utf-8")
        self.expect(f"{role} {token(name)}", "OK")

    def send(self, request):
        self.socket.sendall(f"{request}\n".encode())

    def read(self):
        return self.lines.readline().rstrip("\n")

    def expect(self, request, reply):
        self.send(request)
        got = self.read()
        assert got == reply, f"{request[:60]} gave {got[:60]}"

    def notice(self):
        lines = []
        while (line := self.read()) != "END":
            assert line, "the connection closed"
            lines.append(line)
        return lines


@contextmanager
def timed(what):
    began = time.monotonic()
    yield
    print(f"{what}: {time.monotonic() - began:.2f} s", flush=True)


# Each edition gives every activity the number that its neighbor had, so numbers are reused.
# Agents hold the first edition's codes, which are as long as allowed. So a circular that reaches
# them all makes a very large change, which the store has to accept.
def code(activity, edition):
    return str((activity + edition) % CODES).zfill(32 if edition == 0 else 0)


def codes(activities, edition):
    return ",".join(code(activity, edition) for activity in activities)


def match_line(activity):
    labels = (f"{edition}:{code(activity, edition)}" for edition in range(EDITIONS))
    return "MATCH certainly " + " moved-to ".join(labels)


_, most_files = resource.getrlimit(resource.RLIMIT_NOFILE)
resource.setrlimit(resource.RLIMIT_NOFILE, (most_files, most_files))
server = start()
try:
    desk = Client("STAFF", "desk")
    with timed("editions"):
        rows = "".join(f"ADD {code(a, 0)}\n" for a in range(CODES))
        desk.expect(f"EDITION 0\n{rows}END", "OK")
        for new in range(1, EDITIONS):
            rows = "".join(f"MOVE {code(a, new - 1)} TO {code(a, new)}\n" for a in range(CODES))
            desk.expect(f"EDITION {new} AFTER {new - 1}\n{rows}END", "OK")

    with timed("subscriptions"):
        agents = [Client("AGENT", n) for n in range(AGENTS)]
        for agent in agents:
            agent.send(f"SUBSCRIBE 0 {codes(range(SUBSCRIPTIONS), 0)}\nLISTEN")
        for agent in agents:
            assert [agent.read(), agent.read()] == ["OK", "OK"]

    with timed("a circular for one code, to every agent"):
        desk.expect(f"PUBLISH one {LATEST} {code(7, LATEST)} Fees rise.", "OK 1")
        heading = f"NOTICE 1 certainly one {LATEST} {code(7, LATEST)} Fees rise."
        for agent in agents:
            assert agent.notice() == [heading, match_line(7)]

    with timed("acknowledgements"):
        for agent in agents:
            agent.expect("ACK 1", "OK")

    # Each notice of the next circular has 50,000 steps, so only a few agents stay to read it.
    for agent in agents[20:]:
        agent.socket.shutdown(socket.SHUT_RDWR)

    every_match = [match_line(activity) for activity in range(SUBSCRIPTIONS)]
    with timed("a circular for every code, to every subscription"):
        desk.expect(f"PUBLISH all {LATEST} {codes(range(CODES), LATEST)} Fees fall.", "OK 2")
    with timed("twenty of its notices"):
        for agent in agents[:20]:
            assert agent.notice()[1:] == every_match

    server.kill()
    server.wait()
    with timed("a restart"):
        server = start()
    agent = Client("AGENT", AGENTS - 1)
    agent.expect("LISTEN", "OK")
    assert agent.notice()[1:] == every_match

    desk = Client("STAFF", "desk")
    desk.expect(f"PUBLISH long 1 0 {'x' * 65_536}", "ERR too-long")
    desk = Client("STAFF", "desk")
    desk.expect("EDITION long\n" + f"#{'x' * 1_023}\n" * 2_048 + "END", "ERR too-long")

    server.terminate()
    assert server.wait(20) == 0
finally:
    server.kill()
