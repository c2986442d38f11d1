#!/usr/bin/env python3
"""Has one client open more connections than the broker has room for, which is 341 in 128 MB of
memory. Whatever it does with them, the desk and the other agents have to be served."""
import socket

from broker import PORT, Client, running, token

SIGN_IN = f"AGENT {token(0)}\n"

# What the client sends on each connection, before it goes quiet.
OPENINGS = {
    "nothing": "",
    "part of a token": SIGN_IN[:-5],
    "a wrong token": "AGENT wrong\n",
    "a sign-in": SIGN_IN,
    "part of a request": SIGN_IN + "SUBSCRIBE 1",
    "LISTEN": SIGN_IN + "LISTEN\n",
}

for what, opening in OPENINGS.items():
    print(what, flush=True)
    with running(range(2), what, STET_MEMORY="128M"):
        held = []
        for _ in range(400):
            held.append(socket.create_connection(("127.0.0.1", PORT), timeout=120))
            held[-1].sendall(opening.encode())
            if "\n" in opening:
                held[-1].recv(1)

        desk = Client("STAFF", "desk")
        desk.expect("EDITION 1\nADD a\nEND", "OK")
        other = Client("AGENT", 1)
        other.expect("SUBSCRIBE 1 a", "OK")
        other.expect("LISTEN", "OK")
        desk.expect("PUBLISH C1 1 a Fees rise.", "OK 1")
        assert other.notice() == ["NOTICE 1 certainly C1 1 a Fees rise.", "MATCH certainly 1:a"]
