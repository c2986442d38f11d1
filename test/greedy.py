#!/usr/bin/env python3
"""Has one client open more connections than the broker has room for, which is 256 in 128 MB of
memory. The desk and the other agents have to get in all the same."""
import socket

from broker import PORT, Client, start, token

server = start(2, STET_MEMORY="128M")
try:
    held = []
    for _ in range(300):
        held.append(socket.create_connection(("127.0.0.1", PORT), timeout=120))
        held[-1].sendall(f"AGENT {token(0)}\nLISTEN\n".encode())
        held[-1].recv(1)

    Client("STAFF", "desk").expect("EDITION 1\nADD a\nEND", "OK")
finally:
    server.kill()
