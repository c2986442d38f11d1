#!/usr/bin/env python3
"""Sends a circular to 2,000 listening agents at once, on a machine with 1 GB of memory. Each has to
get it, whatever makes it costly: the circular, the tables or the agent's own subscriptions."""
from broker import Client, running, timed
from tables import listed

EDITIONS, AGENTS = 20, 2_000
MIDDLE, LATEST = EDITIONS // 2, EDITIONS - 1
MANY = range(10_000)


def match_line(held, change, code):
    before = " kept-as ".join(f"{edition}:{held}" for edition in range(MIDDLE))
    after = " kept-as ".join(f"{edition}:{code}" for edition in range(MIDDLE, EDITIONS))
    return f"MATCH certainly {before} {change} {after}"


def broadcast(what, first, table, addressed, held, matches):
    """The first edition has the codes `first`, and `table` makes the middle one. The rest
    change nothing. Agent n holds `held(n)`, and expects `matches(n)`."""
    with running(range(AGENTS), what, STET_MEMORY="1G"):
        desk = Client("STAFF", "desk")
        desk.expect(f"EDITION 0\nADD {listed(first)}\nEND", "OK")
        desk.add_editions(
            range(1, EDITIONS), after=0, table=lambda new: f"{table}\n" if new == MIDDLE else ""
        )

        agents = [Client("AGENT", n) for n in range(AGENTS)]
        for n, agent in enumerate(agents):
            agent.send(f"SUBSCRIBE 0 {listed(held(n))}\nLISTEN")
        for agent in agents:
            assert [agent.read(), agent.read()] == ["OK", "OK"]

        with timed(what):
            circular = f"C1 {LATEST} {listed(addressed)} Fees rise."
            desk.expect(f"PUBLISH {circular}", "OK 1")
            for n, agent in enumerate(agents):
                assert agent.notice() == [f"NOTICE 1 certainly {circular}"] + matches(n)


broadcast(
    "every code", first=MANY, table="", addressed=MANY,
    held=lambda n: [n], matches=lambda n: [match_line(n, "kept-as", n)],
)
broadcast(
    "a merge of every code", first=MANY, table=f"MERGE {listed(MANY)} INTO 0", addressed=[0],
    held=lambda n: [n], matches=lambda n: [match_line(n, "merged-into", 0)],
)
broadcast(
    "every part of a split", first=[0], table=f"SPLIT 0 INTO {listed(MANY)}", addressed=MANY,
    held=lambda n: [0], matches=lambda n: [match_line(0, "split-into", 0)],
)

most = [match_line(code, "kept-as", code) for code in range(500)]
broadcast(
    "500 subscriptions each", first=MANY, table="", addressed=MANY,
    held=lambda n: range(500), matches=lambda n: most,
)
