#!/usr/bin/env python3
"""Restarts the built broker on data that takes much of its memory, or more than it has."""
import re
import subprocess
from contextlib import contextmanager

from broker import Client, launch, running
from tables import empty, fans, listed, regroups, shifts, swaps


@contextmanager
def until_sigterm(data, memory):
    with running(["amal"], data, STET_MEMORY=memory) as server:
        yield Client("STAFF", "desk")
        server.terminate()
        server.wait()


def add_moving_editions(desk, codes, most):
    """Each moves every code along by one. Returns how many there are once one is refused."""
    desk.expect(f"EDITION 1\nADD {listed(range(codes))}\nEND", "OK")
    Client("AGENT", "amal").expect("SUBSCRIBE 1 0", "OK")
    desk.expect("PUBLISH A 1 0 x", "OK 1")
    rows = shifts(range(codes))
    return 1 + len(desk.offer_editions(range(2, most + 1), after=1, table=lambda _: rows))


def expect_inbox(references):
    assert Client("AGENT", "amal").inbox() == [
        [f"NOTICE {number} certainly {reference} 1 0 x", "MATCH certainly 1:0"]
        for number, reference in enumerate(references, 1)
    ]


def full_of_editions():
    with until_sigterm("full", "256M") as desk:
        editions = add_moving_editions(desk, 9_000, 84)
    with until_sigterm("full", "256M") as desk:
        desk.expect_listing("EDITIONS", [str(n) for n in range(1, editions + 1)])
        desk.expect_listing("AGENTS", ["1 1 token amal"])
        expect_inbox(["A"])
    with running([], "full", STET_MEMORY="256M"):
        Client("STAFF", "desk").expect("REMOVE amal", "OK")


def nearly_full_of_editions():
    with until_sigterm("nearly", "256M") as desk:
        add_moving_editions(desk, 9_000, 70)
        desk.expect("PUBLISH B 1 0 x", "OK 2")
    with until_sigterm("nearly", "256M") as desk:
        desk.expect("PUBLISH C 1 0 x", "OK 3")


def memory_asked_for(data, memory):
    """Returns None if it listens. Otherwise it has to say how much it needs, and exit with 102."""
    server = launch(["amal"], data, subprocess.PIPE, STET_MEMORY=memory)
    if server.stdout.readline().startswith(b"listening"):
        server.kill()
        server.wait()
        return None
    asked = re.search(r"needs more memory.*STET_MEMORY to (\d+M)", server.stderr.read().decode())
    assert asked and server.wait() == 102
    return asked[1]


def too_little_memory():
    with until_sigterm("large", "512M") as desk:
        assert add_moving_editions(desk, 10_000, 100) == 100
    assert memory_asked_for("large", "64M")
    with until_sigterm("large", "512M") as desk:
        desk.expect_listing("EDITIONS", [str(n) for n in range(1, 101)])
        desk.expect_listing("TABLE 100", sorted(shifts(range(10_000)).splitlines()))
        desk.expect_listing("AGENTS", ["1 1 token amal"])
        desk.expect("PUBLISH B 1 0 x", "OK 2")
        expect_inbox(["A", "B"])


def just_the_memory_asked_for():
    with until_sigterm("asked", "512M") as desk:
        assert add_moving_editions(desk, 10_000, 30) == 30
    memory = memory_asked_for("asked", "64M")
    assert memory
    with until_sigterm("asked", memory):
        expect_inbox(["A"])
        Client("AGENT", "amal").expect("DONE A", "OK 1")


def least_memory(kind, count, editions, held, circulars):
    """Finds the least memory that the broker starts in, to a MB. It has to work in that."""
    data, codes = f"least {kind.__name__} {count} {editions}", range(count)
    with until_sigterm(data, "1G") as desk:
        desk.expect(f"EDITION 1\nADD {listed(codes)}\nEND", "OK")
        desk.add_editions(range(2, editions + 1), after=1, table=lambda _: kind(codes))
        Client("AGENT", "amal").expect(f"SUBSCRIBE 1 {listed(codes[:held])}", "OK")
        for n in range(circulars):
            desk.expect(f"PUBLISH C{n} {editions} {listed(codes)} {'x' * 9_000}", f"OK {n + 1}")

    too_little, enough = 15, 256
    while enough - too_little > 1:
        middle = (too_little + enough) // 2
        if memory_asked_for(data, f"{middle}M"):
            too_little = middle
        else:
            enough = middle

    print(f"{data}: {enough}M", flush=True)
    with until_sigterm(data, f"{enough}M") as desk:
        desk.expect_listing("AGENTS", [f"{held} {circulars} token amal"])
        assert len(Client("AGENT", "amal").inbox()) == circulars
        Client("AGENT", "amal").expect("ACK 1", "OK")
    with running([], data, STET_MEMORY=f"{enough + 1}M"):
        Client("STAFF", "desk").expect("REMOVE amal", "OK")


def room_left(is_restarted, kind, count, width, editions, circulars):
    """Returns the MB of circulars that fit beside that data."""
    data, agents = f"{is_restarted} {kind.__name__} {count} {width}", range(20)
    codes = [str(code).zfill(width) for code in range(count)]

    def fill():
        return Client("STAFF", "desk").fill(lambda n: f"PUBLISH F{n} 1 spare {'x' * 10_000}") / 100

    with running(agents, data, STET_MEMORY="96M"):
        desk = Client("STAFF", "desk")
        rows = "".join(f"ADD {code}\n" for code in codes)
        desk.expect(f"EDITION 1\nADD spare\n{rows}END", "OK")
        desk.add_editions(range(2, editions + 1), after=1, table=lambda _: kind(codes))
        for agent in agents:
            Client("AGENT", agent).expect(f"SUBSCRIBE 1 {listed(codes[:300])}", "OK")
        for n in range(circulars):
            desk.expect(f"PUBLISH C{n} 1 {listed(codes[:1_100])} Fees rise.", f"OK {n + 1}")
        if not is_restarted:
            return fill()
    with running(agents, data, STET_MEMORY="96M"):
        return fill()


def same_room(**shape):
    before, after = room_left(False, **shape), room_left(True, **shape)
    print(f"{shape}: {before:.1f} MB of room, and {after:.1f} MB after a restart", flush=True)
    assert after > before - 2


nearly_full_of_editions()
full_of_editions()
too_little_memory()
just_the_memory_asked_for()

least_memory(kind=empty, count=1, editions=1, held=1, circulars=3_000)
least_memory(kind=empty, count=520, editions=100, held=500, circulars=20)
least_memory(kind=empty, count=8_200, editions=1, held=1, circulars=40)
least_memory(kind=swaps, count=8_200, editions=15, held=1, circulars=1)
least_memory(kind=fans, count=8_200, editions=12, held=1, circulars=2)

# A list or a set has the most room to spare when its size is just over a power of two.
same_room(kind=empty, count=8_200, width=1, editions=50, circulars=0)
same_room(kind=swaps, count=8_200, width=1, editions=16, circulars=0)
same_room(kind=swaps, count=1_030, width=32, editions=60, circulars=0)
same_room(kind=regroups, count=2_100, width=8, editions=28, circulars=0)
same_room(kind=empty, count=1_100, width=1, editions=1, circulars=130)
same_room(kind=empty, count=1_100, width=32, editions=1, circulars=60)
