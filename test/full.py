#!/usr/bin/env python3
"""Fills the built broker's memory, and has an agent read what it accepted for her."""
from broker import Client, running, timed


def listed(codes):
    return ",".join(str(code) for code in codes)


def one_large_inbox():
    codes = range(1_000, 1_500)
    matches = [
        "MATCH certainly " + " kept-as ".join(f"{edition}:{code}" for edition in range(1, 21))
        for code in codes
    ]

    def circular(number):
        return f"C{number} 20 {listed(codes)} Fees rise."

    def check_inbox():
        inbox = Client("AGENT", "amal").inbox()
        assert len(inbox) == published, f"{len(inbox)} of {published} notices"
        for number, notice in enumerate(inbox, 1):
            assert notice == [f"NOTICE {number} certainly {circular(number)}"] + matches

    with running(["amal"], "one", STET_MEMORY="64M"):
        desk = Client("STAFF", "desk")
        desk.expect(f"EDITION 1\nADD {listed(codes)}\nEND", "OK")
        for new in range(2, 21):
            desk.expect(f"EDITION {new} AFTER {new - 1}\nEND", "OK")
        Client("AGENT", "amal").expect(f"SUBSCRIBE 1 {listed(codes)}", "OK")
        published = desk.fill(lambda n: f"PUBLISH {circular(n + 1)}")
        assert published > 500
        with timed(f"{published} notices"):
            check_inbox()

    with running(["amal"], "one", STET_MEMORY="64M"):
        check_inbox()
        amal = Client("AGENT", "amal")
        for number in range(1, published + 1):
            amal.expect(f"ACK {number}", "OK")
        Client("STAFF", "desk").expect("PUBLISH Z 20 1000 x", f"OK {published + 1}")


one_large_inbox()
