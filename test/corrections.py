#!/usr/bin/env python3
"""Has the built broker make the costliest corrections: with the most matches, the most circulars,
and the largest tables."""
from broker import Client, running, subscribe_all, timed
from tables import listed, regroups, shifts


def publish_all(desk, circulars):
    for at in range(0, len(circulars), 500):
        batch = circulars[at:at + 500]
        desk.send("\n".join(f"PUBLISH {circular} Fees rise." for circular in batch))
        assert all(desk.read().startswith("OK ") for _ in batch)


def too_many_matches():
    codes = listed(range(500))
    with running(range(201), "too many"):
        desk = Client("STAFF", "desk")
        desk.expect(f"EDITION 2024\nADD {codes}\nEND", "OK")
        desk.expect(f"EDITION 2025 AFTER 2024\nRETIRE {codes}\nADD 9000\nEND", "OK")
        agents = [Client("AGENT", n) for n in range(201)]
        for agent in agents:
            agent.expect(f"SUBSCRIBE 2024 {codes}", "OK")
        desk.expect("PUBLISH FZ/1 2025 9000 Fees rise.", "OK 1")

        merge = f"CORRECT 2025\nMERGE {codes} INTO 9000\nEND"
        desk.expect(merge, "ERR too-many matches")
        desk.expect_listing("TABLE 2025", ["ADD 9000"] + sorted(f"RETIRE {n}" for n in range(500)))
        agents[0].expect(f"UNSUBSCRIBE 2024 {codes}", "OK")
        desk.expect_listing(merge, ["2 FZ/1 200"])


def largest_change():
    """Replaces 100,000 notices, whose names are all as long as allowed, and a table of 2 MB."""
    names, old, new = [str(n).zfill(255) for n in range(2_000)], "a" * 32, "b" * 32
    others = [str(n).zfill(32) for n in range(9_998)]
    rows = regroups(others[:8_000])
    with running([], "largest"):
        desk = Client("STAFF", "desk")
        added = "".join(f"ADD {code}\n" for code in [old] + others)
        desk.expect(f"EDITION 1\n{added}END", "OK")
        desk.expect(f"EDITION 2 AFTER 1\nMOVE {old} TO {new}\nEND", "OK")

    subscribe_all("largest", names, f"SUBSCRIBE 1 {old}")
    with running([], "largest"):
        desk = Client("STAFF", "desk")
        publish_all(desk, [f"C{n} 2 {new}" for n in range(50)])
        with timed("100,000 notices replaced"):
            desk.expect_listing(
                f"CORRECT 2\n{rows}RETIRE {old}\nADD {new}\nEND",
                [f"{51 + n} C{n} 2000" for n in range(50)],
            )

    with running(names[-1:], "largest"):
        agent = Client("AGENT", names[-1])
        agent.expect("LISTEN", "OK")
        heading = f"NOTICE 51 no-longer C0 2 {new} Fees rise."
        assert agent.notice() == [heading, "REISSUE 1", f"MATCH no-longer 1:{old}"]


def many_circulars():
    """100 editions each renumber all of 10,000 codes, and every row of one table is wrong. So every
    narrow circular is reissued, among the most subscriptions."""
    editions, codes, agents, narrow, broad = 100, 10_000, 2_000, 500, 10
    wrong, right = shifts(range(codes), by=1), shifts(range(codes), by=2)

    with running(range(agents), "many", STET_MEMORY="1G"):
        desk = Client("STAFF", "desk")
        desk.expect(f"EDITION 0\nADD {listed(range(codes))}\nEND", "OK")
        desk.add_editions(range(1, editions), after=0, table=lambda _: wrong)

        publish_all(desk, [f"B{n} {editions - 1} {listed(range(codes))}" for n in range(broad)])
        publish_all(desk, [f"C{n} {editions - 1} {n}" for n in range(narrow)])
        for n in range(agents):
            Client("AGENT", n).expect(f"SUBSCRIBE 0 {listed(range(500))}", "OK")

        with timed(f"{narrow} circulars reissued"):
            desk.expect_listing(
                f"CORRECT 1\n{right}END",
                [f"{broad + narrow + 1 + n} C{n} 0" for n in range(narrow)],
            )
        with timed("the table"):
            desk.expect_listing("TABLE 1", sorted(right.splitlines()))


def many_reissues():
    """Each of 20,000 circulars should have gone to the next agent along."""
    agents, circulars = 2_000, 20_000
    with running(range(agents), "reissues"):
        desk = Client("STAFF", "desk")
        desk.expect(f"EDITION 1\nADD {listed(range(agents))}\nEND", "OK")
        desk.expect("EDITION 2 AFTER 1\nEND", "OK")
        for n in range(agents):
            Client("AGENT", n).expect(f"SUBSCRIBE 1 {n}", "OK")
        publish_all(desk, [f"C{n} 2 {n % agents}" for n in range(circulars)])

        rows = shifts(range(agents), by=-1)
        with timed(f"{circulars} circulars reissued"):
            desk.expect_listing(
                f"CORRECT 2\n{rows}END", [f"{circulars + 1 + n} C{n} 2" for n in range(circulars)]
            )


def full_inboxes():
    """A million notices wait, in a quarter of the memory, and all of their circulars are reissued."""
    agents, circulars = 2_000, 500
    with running(range(agents), "inboxes", STET_MEMORY="96M"):
        desk = Client("STAFF", "desk")
        desk.expect("EDITION 1\nADD a,b\nEND", "OK")
        desk.expect("EDITION 2 AFTER 1\nEND", "OK")
        for n in range(agents):
            Client("AGENT", n).expect("SUBSCRIBE 1 a", "OK")
        publish_all(desk, [f"C{n} 2 a" for n in range(circulars)])

        desk.expect("CORRECT 2\nRETIRE a\nADD a\nEND", "ERR too-many matches")
        desk.expect_listing(
            "CORRECT 2\nMERGE a,b INTO a\nEND",
            [f"{circulars + 1 + n} C{n} 0" for n in range(circulars)],
        )


too_many_matches()
largest_change()
many_circulars()
many_reissues()
full_inboxes()
