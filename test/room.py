#!/usr/bin/env python3
"""Has more agents connect than the broker has room for. There still has to be room for 8 staff
connections at once, and no listener may be cut off to make it."""
import threading
import time
from contextlib import contextmanager, suppress

from broker import Client, running, token

# What more agents send, when the broker is all but full.
OPENINGS = {
    "nothing": "",
    "part of a token": "AGENT made",
    "a wrong token": "AGENT wrong\n",
    "a sign-in": "AGENT {}\n",
    "LISTEN": "AGENT {}\nLISTEN\n",
    "part of a request": "AGENT {}\nSUBSCRIBE 2024",
    "a line that isn't a command": "AGENT {}\nHELLO\n",
    "a long first line": "x" * 2_000,
    "a long request": "AGENT {}\n" + "x" * 70_000,
    "HTTP": "GET / HTTP/1.1\r\n",
}


def listen_in_turn(agents):
    """Returns those who got in. The ones who arrive last have to be told that it's busy."""
    clients, replies = [], []
    for name in agents:
        clients.append(Client())
        replies.append(clients[-1].ask(f"AGENT {token(name)}"))
        if replies[-1] == "OK":
            if len(clients) <= 2_000:
                clients[-1].expect("SUBSCRIBE 2024 5610", "OK")
            clients[-1].expect("LISTEN", "OK")

    admitted = replies.count("OK")
    assert 0 < admitted < len(agents)
    assert replies[admitted:] == ["ERR busy"] * (len(agents) - admitted)
    return clients[:admitted]


def check_staff_reach(listeners):
    staff = [Client() for _ in range(8)]
    for desk in staff:
        desk.expect(f"STAFF {token('desk')}", "OK")
    staff[0].expect("PUBLISH C1 2024 5610 Fees rise.", "OK 1")
    for agent in listeners[:2_000]:  # No more can subscribe.
        assert agent.notice()[0] == "NOTICE 1 certainly C1 2024 5610 Fees rise."
    for desk in staff:
        desk.expect_listing("EDITIONS", ["2024"])


def add_edition():
    Client("STAFF", "desk").expect("EDITION 2024\nADD 5610,7310\nEND", "OK")


@contextmanager
def latecomers(agents, opening, keep_sending):
    """Has each agent send the opening, and stay connected whatever they're told."""
    sockets, done = [], threading.Event()

    def send_blanks():
        while keep_sending and not done.wait(0.02):
            for each in list(sockets):
                with suppress(OSError):
                    each.send(b" ")

    sender = threading.Thread(target=send_blanks)
    sender.start()
    try:
        for name in agents:
            client = Client()
            with suppress(OSError):
                client.socket.sendall(opening.format(token(name)).encode())
            sockets.append(client.socket)
        time.sleep(0.2)
        yield
    finally:
        done.set()
        sender.join()


# However many fit, which README.md gives for each amount of memory.
for memory, agents, fit in [("16M", 50, 23), ("128M", 300, 247), ("1G", 2_100, 2_039)]:
    print(memory, flush=True)
    with running(range(agents), memory, STET_MEMORY=memory):
        add_edition()
        listeners = listen_in_turn(range(agents))
        assert len(listeners) == fit, len(listeners)
        check_staff_reach(listeners)

        # Once the broker has closed a listener's connection, another agent can have its place.
        listeners[0].expect("BYE", "ERR unknown")
        assert listeners[0].read() == ""
        Client("AGENT", agents - 1)

# Whatever those who come after them do. One listener leaves first, so that they can get in.
for what, opening in OPENINGS.items():
    for keep_sending in [False, True]:
        print(what, keep_sending, flush=True)
        with running(range(600), f"{what} {keep_sending}", STET_MEMORY="128M"):
            add_edition()
            listeners = listen_in_turn(range(300))
            listeners.pop()
            with latecomers(range(300, 600), opening, keep_sending):
                check_staff_reach(listeners)
