#!/usr/bin/env python3
"""Fills the built broker's memory with one agent's notices, and has them clear up to 1,000 by
reference. They start with the newest, which would be slowest if DONE read through the inbox."""
from broker import Client, running, timed
from tables import listed


def reference(number):
    """It's as long as allowed, and all digits, but isn't the notice's number."""
    return str(number + 1).zfill(32)


def clear_full_inbox(what, codes, memory):
    every_code = listed(range(codes))
    name = "x" * 255
    with running([name], what, STET_MEMORY=memory):
        desk, agent = Client("STAFF", "desk"), Client("AGENT", name)
        desk.expect(f"EDITION 1\nADD {every_code}\nEND", "OK")
        agent.expect(f"SUBSCRIBE 1 {every_code}", "OK")
        published = desk.fill(
            lambda n: f"PUBLISH {reference(n)} 1 {every_code} x", reply=lambda n: f"OK {n}"
        )

        left = max(published - 1_000, 0)
        with timed(f"{published - left} of {published} {what}"):
            for number in range(published, left, -1):
                agent.expect(f"DONE {reference(number)}", f"OK {number}")

    with running([name], what, STET_MEMORY=memory):
        Client("AGENT", name).expect(f"DONE {reference(published)}", "OK 0")
        Client("STAFF", "desk").expect_listing("AGENTS", [f"{codes} {left} token {name}"])


clear_full_inbox("large notices", codes=500, memory="64M")
clear_full_inbox("small notices", codes=1, memory="32M")
