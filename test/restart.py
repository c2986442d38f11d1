#!/usr/bin/env python3
"""Restarts the built broker in the same memory, with data that takes much of it."""
from contextlib import contextmanager

from broker import Client, running


def listed(codes):
    return ",".join(str(code) for code in codes)


@contextmanager
def until_sigterm(data, memory):
    with running(["amal"], data, STET_MEMORY=memory) as server:
        yield Client("STAFF", "desk")
        server.terminate()
        server.wait()


def add_moving_editions(desk, codes, most):
    """Each moves every code along by one. Returns how many there are once one is refused."""
    desk.expect(f"EDITION 1\nADD {listed(range(codes))}\nEND", "OK")
    Client("AGENT", "amal").expect("SUBSCRIBE 1 0", "OK")
    desk.expect("PUBLISH A 1 0 x", "OK 1")
    rows = "".join(f"MOVE {code} TO {(code + 1) % codes}\n" for code in range(codes))
    for new in range(2, most + 1):
        reply = desk.ask(f"EDITION {new} AFTER {new - 1}\n{rows}END")
        if reply == "ERR down":
            return new - 1
        assert reply == "OK", reply
    return most


def expect_inbox(references):
    assert Client("AGENT", "amal").inbox() == [
        [f"NOTICE {number} certainly {reference} 1 0 x", "MATCH certainly 1:0"]
        for number, reference in enumerate(references, 1)
    ]


def full_of_editions():
    with until_sigterm("full", "256M") as desk:
        editions = add_moving_editions(desk, 9_000, 84)
    with until_sigterm("full", "256M") as desk:
        desk.expect_listing("EDITIONS", [str(n) for n in range(1, editions + 1)])
        desk.expect_listing("AGENTS", ["1 1 token amal"])
        expect_inbox(["A"])
    with running([], "full", STET_MEMORY="256M"):
        Client("STAFF", "desk").expect("REMOVE amal", "OK")


def nearly_full_of_editions():
    with until_sigterm("nearly", "256M") as desk:
        add_moving_editions(desk, 9_000, 70)
        desk.expect("PUBLISH B 1 0 x", "OK 2")
    with until_sigterm("nearly", "256M") as desk:
        desk.expect("PUBLISH C 1 0 x", "OK 3")


nearly_full_of_editions()
full_of_editions()
