#!/usr/bin/env python3
"""Corrects a table while the broker is working out notices by the old one. That takes no time in a
scene, so only the built broker shows it. A notice that begins after the OK has to be true."""
import select

from broker import Client, running
from tables import listed, shifts

EDITIONS, CODES, AGENTS = 30, 10_000, 500
LATEST = EDITIONS - 1


def renumbering(new):
    """These rows only make each notice slow to work out."""
    return shifts(range(CODES - 1), by=new)


with running(range(AGENTS), "data"):
    desk = Client("STAFF", "desk")
    desk.expect(f"EDITION 0\nADD a,{listed(range(CODES - 1))}\nEND", "OK")
    desk.add_editions(range(1, LATEST), after=0, table=renumbering)
    desk.expect(f"EDITION {LATEST} AFTER {LATEST - 1}\nEND", "OK")

    agents = [Client("AGENT", n) for n in range(AGENTS)]
    for agent in agents:
        agent.expect("SUBSCRIBE 0 a", "OK")
        agent.expect("LISTEN", "OK")

    desk.expect(f"PUBLISH C1 {LATEST} a Fees rise.", "OK 1")
    desk.expect_listing(f"CORRECT {LATEST}\nRETIRE a\nADD a\nEND", [f"2 C1 {AGENTS}"])

    poll = select.poll()
    for agent in agents:
        poll.register(agent.socket, select.POLLIN)
    begun = {descriptor for descriptor, _ in poll.poll(0)}
    print(f"{len(begun)} of {AGENTS} had begun", flush=True)

    reissue = [f"NOTICE 2 no-longer C1 {LATEST} a Fees rise.", "REISSUE 1", "MATCH no-longer 0:a"]
    for agent in agents:
        notice = agent.notice()
        if agent.socket.fileno() in begun and notice[0].startswith("NOTICE 1 certainly"):
            notice = agent.notice()
        assert notice == reissue, notice[0]
