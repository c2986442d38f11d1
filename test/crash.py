#!/usr/bin/env python3
"""Kills the built broker while it works out a script's first notice. That takes no time in a scene.
The script mustn't take the crash for an empty inbox."""
import time

from broker import Client, running
from tables import listed, shifts

EDITIONS, CODES, HELD = 100, 10_000, 500
EVERY_CODE = listed(range(CODES))


def match_line(first):
    labels = (f"{n + 1}:{(first + n) % CODES}" for n in range(EDITIONS))
    return f"MATCH certainly {' moved-to '.join(labels)}\n"


def script():
    client = Client("AGENT", "amal")
    assert client.pipe("LISTEN") == "OK"
    return client


with running(["amal"], "data"):
    desk = Client("STAFF", "desk")
    desk.expect(f"EDITION 1\nADD {EVERY_CODE}\nEND", "OK")
    desk.add_editions(range(2, EDITIONS + 1), after=1, table=lambda _: shifts(range(CODES)))
    Client("AGENT", "amal").expect(f"SUBSCRIBE 1 {listed(range(HELD))}", "OK")
    desk.expect(f"PUBLISH A {EDITIONS} {EVERY_CODE} x", "OK 1")

matches = "".join(match_line(code) for code in range(HELD))
inbox = f"NOTICE 1 certainly A {EDITIONS} {EVERY_CODE} x\n{matches}END\n"

with running(["amal"], "data") as server:
    client = script()
    time.sleep(0.005)
    server.kill()
    try:
        assert client.lines.read() == inbox, "an ordinary close came before the whole inbox"
    except ConnectionResetError:
        pass

with running(["amal"], "data"):
    assert script().lines.read() == inbox
