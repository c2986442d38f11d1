#!/usr/bin/env python3
"""Has agents who have lost their tokens fill the broker. The desk has to be able to see who they
are, clear them out, and use the room that they took without a restart."""
from broker import Client, running, subscribe_all, timed
from tables import listed


def add_edition_and_holders(data, names, codes):
    with running([], data):
        Client("STAFF", "desk").expect(f"EDITION 1\nADD {codes}\nEND", "OK")
    subscribe_all(data, names, f"SUBSCRIBE 1 {codes}")


def fill_memory(what, names, codes, memory="128M"):
    every_code = listed(range(codes))
    add_edition_and_holders(what, names, every_code)

    def circular(number):
        return f"PUBLISH C{number} 1 {every_code} Fees rise."

    with running([], what, STET_MEMORY=memory):
        published = Client("STAFF", "desk").fill(circular, reply=lambda n: f"OK {n}")

        desk = Client("STAFF", "desk")
        with timed(f"{what}, with {published} notices each"):
            desk.expect_listing(
                "AGENTS", [f"{codes} {published} no-token {name}" for name in sorted(names)]
            )
            for name in names:
                desk.expect(f"REMOVE {name}", "OK")
        desk.expect(circular(published + 1), f"OK {published + 1}")
        desk.expect_listing("AGENTS", [])


def fill_places():
    names = [str(n) for n in range(2_000)]
    add_edition_and_holders("places", names, "5610")
    with running(["amal"], "places"):
        amal = Client("AGENT", "amal")
        amal.expect("SUBSCRIBE 1 5610", "ERR too-many agents")
        Client("STAFF", "desk").expect("REMOVE 7", "OK")
        amal.expect("SUBSCRIBE 1 5610", "OK")


# Notices can be large, or many and small, and a name can have 255 bytes.
fill_memory("40 agents", [str(n) for n in range(40)], codes=500)
fill_memory("one agent with large notices", ["amal"], codes=500)
fill_memory("one agent with small notices", ["x" * 255], codes=1, memory="32M")
fill_memory("the most agents", [str(n).zfill(255) for n in range(2_000)], codes=1, memory="32M")
fill_places()
