#!/usr/bin/env python3
"""Sends one circular to 2,000 listening agents at once, on a machine with 1 GB of memory."""
from broker import Client, start, timed

EDITIONS, CODES, AGENTS = 20, 10_000, 2_000
LATEST = EDITIONS - 1
ALL = ",".join(str(code) for code in range(CODES))

server = start(AGENTS, STET_MEMORY="1G")
try:
    desk = Client("STAFF", "desk")
    desk.expect(f"EDITION 0\nADD {ALL}\nEND", "OK")
    for new in range(1, EDITIONS):
        desk.expect(f"EDITION {new} AFTER {new - 1}\nEND", "OK")

    agents = [Client("AGENT", n) for n in range(AGENTS)]
    for n, agent in enumerate(agents):
        agent.send(f"SUBSCRIBE 0 {n}\nLISTEN")
    for agent in agents:
        assert [agent.read(), agent.read()] == ["OK", "OK"]

    with timed("a circular for every code"):
        desk.expect(f"PUBLISH all {LATEST} {ALL} Fees rise.", "OK 1")
        for n, agent in enumerate(agents):
            chain = " kept-as ".join(f"{edition}:{n}" for edition in range(EDITIONS))
            heading = f"NOTICE 1 certainly all {LATEST} {ALL} Fees rise."
            assert agent.notice() == [heading, f"MATCH certainly {chain}"]
finally:
    server.kill()
