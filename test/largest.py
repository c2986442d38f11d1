#!/usr/bin/env python3
"""Runs the built broker at its limits: 100 editions that each renumber all of 10,000 codes, and
2,000 agents with 500 subscriptions each."""
import socket

from broker import Client, running, timed
from tables import listed, moves

EDITIONS, CODES, AGENTS, SUBSCRIPTIONS = 100, 10_000, 2_000, 500
LATEST = EDITIONS - 1


# Each edition gives every activity the number that its neighbor had, so numbers are reused.
# Agents hold the first edition's codes, which are as long as allowed. So a circular that reaches
# them all makes a very large change, which the store has to accept.
def code(activity, edition):
    return str((activity + edition) % CODES).zfill(32 if edition == 0 else 0)


def codes(activities, edition):
    return listed(code(activity, edition) for activity in activities)


def renumbering(new):
    return moves((code(a, new - 1), code(a, new)) for a in range(CODES))


def match_line(activity):
    labels = (f"{edition}:{code(activity, edition)}" for edition in range(EDITIONS))
    return "MATCH certainly " + " moved-to ".join(labels)


with running(range(AGENTS), "data"):
    desk = Client("STAFF", "desk")
    with timed("editions"):
        rows = "".join(f"ADD {code(a, 0)}\n" for a in range(CODES))
        desk.expect(f"EDITION 0\n{rows}END", "OK")
        desk.add_editions(range(1, EDITIONS), after=0, table=renumbering)

    with timed("subscriptions"):
        agents = [Client("AGENT", n) for n in range(AGENTS)]
        for agent in agents:
            agent.send(f"SUBSCRIBE 0 {codes(range(SUBSCRIPTIONS), 0)}\nLISTEN")
        for agent in agents:
            assert [agent.read(), agent.read()] == ["OK", "OK"]

    with timed("a circular for one code, to every agent"):
        desk.expect(f"PUBLISH one {LATEST} {code(7, LATEST)} Fees rise.", "OK 1")
        heading = f"NOTICE 1 certainly one {LATEST} {code(7, LATEST)} Fees rise."
        for agent in agents:
            assert agent.notice() == [heading, match_line(7)]

    with timed("acknowledgements"):
        for agent in agents:
            agent.expect("ACK 1", "OK")

    # Each notice of the next circular has 50,000 steps, so only a few agents stay to read it.
    for agent in agents[20:]:
        agent.socket.shutdown(socket.SHUT_RDWR)

    every_match = [match_line(activity) for activity in range(SUBSCRIPTIONS)]
    with timed("a circular for every code, to every subscription"):
        desk.expect(f"PUBLISH all {LATEST} {codes(range(CODES), LATEST)} Fees fall.", "OK 2")
    with timed("twenty of its notices"):
        for agent in agents[:20]:
            assert agent.notice()[1:] == every_match

with running(range(AGENTS), "data") as server:
    agent = Client("AGENT", AGENTS - 1)
    agent.expect("LISTEN", "OK")
    assert agent.notice()[1:] == every_match

    desk = Client("STAFF", "desk")
    desk.expect(f"PUBLISH again {LATEST} {codes(range(CODES), LATEST)} Fees rise.", "OK 3")
    script = Client("AGENT", 0)
    assert script.pipe("LISTEN") == "OK"
    assert [script.notice()[1:], script.notice()[1:]] == [every_match, every_match]
    assert script.lines.read() == ""

    with timed("a list of the agents"):
        names = sorted(str(n) for n in range(AGENTS))
        desk.expect_listing("AGENTS", [f"{SUBSCRIPTIONS} 2 token {name}" for name in names])

    desk.expect(f"PUBLISH long 1 0 {'x' * 65_536}", "ERR too-long")
    desk = Client("STAFF", "desk")
    desk.expect("EDITION long\n" + f"#{'x' * 1_023}\n" * 2_048 + "END", "ERR too-long")

    server.terminate()
    assert server.wait(20) == 0
