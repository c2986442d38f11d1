#!/usr/bin/env python3
"""Fills the built broker's memory, and has an agent read what it accepted for her."""
import random
import time
from concurrent.futures import ThreadPoolExecutor

from broker import Client, running, timed
from tables import empty, fans, listed, regroups, swaps


def one_large_inbox():
    codes = range(1_000, 1_500)
    matches = [
        "MATCH certainly " + " kept-as ".join(f"{edition}:{code}" for edition in range(1, 21))
        for code in codes
    ]

    def circular(number):
        return f"C{number} 20 {listed(codes)} Fees rise."

    def check_inbox():
        inbox = Client("AGENT", "amal").inbox()
        assert len(inbox) == published, f"{len(inbox)} of {published} notices"
        for number, notice in enumerate(inbox, 1):
            assert notice == [f"NOTICE {number} certainly {circular(number)}"] + matches

    with running(["amal"], "one", STET_MEMORY="64M"):
        desk = Client("STAFF", "desk")
        desk.expect(f"EDITION 1\nADD {listed(codes)}\nEND", "OK")
        desk.add_editions(range(2, 21), after=1)
        Client("AGENT", "amal").expect(f"SUBSCRIBE 1 {listed(codes)}", "OK")
        published = desk.fill(lambda n: f"PUBLISH {circular(n)}")
        assert published > 500
        with timed(f"{published} notices"):
            check_inbox()

    with running(["amal"], "one", STET_MEMORY="64M"):
        check_inbox()
        amal = Client("AGENT", "amal")
        for number in range(1, published + 1):
            amal.expect(f"ACK {number}", "OK")
        Client("STAFF", "desk").expect("PUBLISH Z 20 1000 x", f"OK {published + 1}")


def any_data(seed):
    """Draws what makes Amal's notices costly, and what then fills the memory."""
    draw = random.Random(seed).choice
    memory, width, editions = draw(["48M", "64M", "128M"]), draw([4, 12, 32]), draw([2, 20, 100])
    codes = [str(code).zfill(width) for code in range(draw([500, min(60_000 // (width + 1), 9_000)]))]
    held, kind = codes[:draw([1, 500])], draw([empty, swaps, regroups, fans])
    filler = ["circulars", "others' notices", "racing desks"][seed % 3]
    names, others = [str(n).zfill(width) for n in range(editions)], range(30)
    what = f"{seed}: {len(held)} of {len(codes)} codes of {width} bytes, {kind.__name__}"
    theirs = listed(f"s{n}" for n in range(500))
    added, accepted = [], []

    def table(name):
        return "" if kind is fans and name != names[1] else kind(codes)

    def publish(desk):
        """Its notice is as costly as the tables allow."""
        reply = desk.ask(f"PUBLISH A{len(accepted)} {added[-1]} {listed(codes)} Fees rise.")
        if reply != "ERR down":
            accepted.append(int(reply.removeprefix("OK ")))

    def fill(desk_number):
        addressed = "spare" if filler == "circulars" else theirs
        return Client("STAFF", "desk").fill(
            lambda n: f"PUBLISH F{desk_number}/{n} {names[0]} {addressed} {'x' * 20_000}"
        )

    def check_inbox(_):
        inbox = Client("AGENT", "amal").inbox()
        assert [int(notice[0].split()[1]) for notice in inbox] == accepted
        assert all(len(notice) == 1 + len(held) for notice in inbox)

    with running(["amal", *others], str(seed), STET_MEMORY=memory):
        desk = Client("STAFF", "desk")
        desk.expect(f"EDITION {names[0]}\nADD {listed(codes)}\nADD spare,{theirs}\nEND", "OK")
        added.append(names[0])
        Client("AGENT", "amal").expect(f"SUBSCRIBE {names[0]} {listed(held)}", "OK")
        for other in others:
            Client("AGENT", other).expect(f"SUBSCRIBE {names[0]} {theirs}", "OK")
        publish(desk)

        for count in [editions // 4, editions // 2, editions]:
            added += desk.offer_editions(names[len(added):count], after=added[-1], table=table)
            publish(desk)
        with ThreadPoolExecutor(8) as pool:
            list(pool.map(fill, range(8 if filler == "racing desks" else 1)))
            publish(desk)
            list(pool.map(check_inbox, range(8)))

    with running(["amal"], str(seed), STET_MEMORY=memory):
        check_inbox(None)
        for number in accepted:
            Client("AGENT", "amal").expect(f"ACK {number}", "OK")
        Client("STAFF", "desk").expect("REMOVE 0", "OK")
    outcome = f"{len(added)} editions, {len(accepted)} notices"
    print(f"{what}, {filler}, {memory}: {outcome}", flush=True)


def beside_stalled_listeners():
    """Bilal reads nothing on any of his connections, and each holds a large notice."""
    codes = listed(str(code).zfill(16) for code in range(500))
    with running(["amal", "bilal"], "stalled", STET_MEMORY="64M"):
        desk = Client("STAFF", "desk")
        desk.expect(f"EDITION 1\nADD {codes}\nEND", "OK")
        desk.add_editions(range(2, 41), after=1)
        for name in ["amal", "bilal"]:
            Client("AGENT", name).expect(f"SUBSCRIBE 1 {codes}", "OK")
        for n in range(10):
            desk.expect(f"PUBLISH C{n} 40 {codes} x", f"OK {n + 1}")
        desk.fill(lambda n: f"PUBLISH F{n} 1 {codes[:16]} {'x' * 20_000}")

        stalled = [Client("AGENT", "bilal") for _ in range(31)]
        for client in stalled:
            client.send("LISTEN")
        time.sleep(15)
        assert len(Client("AGENT", "amal").inbox()) > 10


def widest_circular():
    """Finding who it goes to takes about as much memory again as the editions do."""
    codes = listed(range(10_000))
    with running([], "widest", STET_MEMORY="128M"):
        desk = Client("STAFF", "desk")
        desk.expect(f"EDITION 1\nADD {codes}\nEND", "OK")
        desk.add_editions(range(2, 21), after=1)
        desk.expect(f"PUBLISH A 1 {codes} x", "OK 1")
        desk.add_editions(range(21, 81), after=20)
        desk.expect(f"PUBLISH B 1 {codes} x", "ERR down")
        desk.expect(f"PUBLISH A 1 {codes} x", "OK 1")
        desk.expect("PUBLISH B 1 0 x", "OK 2")


def growing_reissue():
    """Each reissue keeps the matches of the last, and gains Amal's 500 newer subscriptions."""
    codes = range(9_000)
    with running(["amal"], "growing", STET_MEMORY="48M"):
        desk, amal = Client("STAFF", "desk"), Client("AGENT", "amal")
        desk.expect(f"EDITION 1\nADD x,{listed(codes)}\nEND", "OK")
        desk.add_editions(range(2, 13), after=1)
        amal.expect("SUBSCRIBE 1 x", "OK")
        desk.expect(f"PUBLISH A 12 x,{listed(codes)} x", "OK 1")
        amal.expect("UNSUBSCRIBE 1 x", "OK")

        for done in range(18):
            [notice] = Client("AGENT", "amal").inbox()
            assert sum(line.startswith("MATCH") for line in notice) == 1 + 500 * done
            held = listed(codes[500 * done:][:500])
            amal.expect(f"SUBSCRIBE 1 {held}", "OK")
            rows = "" if done % 2 else "RETIRE x\nADD x\n"
            if (reply := desk.ask(f"CORRECT 2\n{rows}END")) == "ERR down":
                break
            assert [reply, desk.read()] == ["OK 1", f"{done + 2} A 1"]
            amal.expect(f"UNSUBSCRIBE 1 {held}", "OK")
        assert 2 <= done < 17


one_large_inbox()
growing_reissue()
widest_circular()
beside_stalled_listeners()
for seed in [*range(16), 96, 101, 119]:
    any_data(seed)
