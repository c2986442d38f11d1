#!/usr/bin/env python3
"""Has more agents connect than the broker has room for. There still has to be room for 8 staff
connections at once, and no listener may be cut off to make it."""
from broker import Client, running, token


def listen_in_turn(agents):
    """Returns those who got in. The ones who arrive last have to be told that it's busy."""
    clients, replies = [], []
    for name in agents:
        clients.append(Client())
        replies.append(clients[-1].ask(f"AGENT {token(name)}"))
        if replies[-1] == "OK":
            clients[-1].expect("SUBSCRIBE 2024 5610", "OK")
            clients[-1].expect("LISTEN", "OK")

    admitted = replies.count("OK")
    assert 0 < admitted < len(agents)
    assert replies[admitted:] == ["ERR busy"] * (len(agents) - admitted)
    return clients[:admitted]


def check_staff_reach(listeners):
    staff = [Client() for _ in range(8)]
    for desk in staff:
        desk.expect(f"STAFF {token('desk')}", "OK")
    staff[0].expect("PUBLISH C1 2024 5610 Fees rise.", "OK 1")
    for agent in listeners:
        assert agent.notice()[0] == "NOTICE 1 certainly C1 2024 5610 Fees rise."
    for desk in staff:
        desk.expect_listing("EDITIONS", ["2024"])


def add_edition():
    Client("STAFF", "desk").expect("EDITION 2024\nADD 5610,7310\nEND", "OK")


with running(range(300), "listeners", STET_MEMORY="128M"):
    add_edition()
    check_staff_reach(listen_in_turn(range(300)))
