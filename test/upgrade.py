#!/usr/bin/env python3
"""Opens data that was saved before subscriptions had dates, and corrects a table in it.

The build before CORRECT wrote the archive. In it, 2025 retires 7310 and adds 7311, where it should
have moved one to the other. Amal subscribed to 2024 7310 and Bilal to 2024 5610, the desk published
FZ/1 and FZ/2, and then Chen subscribed to 2024 7310."""
import pathlib
import tarfile

from broker import Client, running

NAMES = ["amal", "bilal", "chen"]
CAFES = ["NOTICE 2 possibly FZ/2 2025 5612 Cafés.", "MATCH possibly 2024:5610 split-into 2025:5612"]
SIGNS = [
    "NOTICE 3 certainly FZ/1 2025 7311 Signs.",
    "REISSUE 1",
    "MATCH certainly 2024:7310 moved-to 2025:7311",
]

with tarfile.open(pathlib.Path(__file__).with_name("before_corrections.tar.gz")) as archive:
    archive.extractall()

with running(NAMES, "data"):
    desk = Client("STAFF", "desk")
    desk.expect_listing("TABLE 2025", ["ADD 7311", "RETIRE 7310", "SPLIT 5610 INTO 5611,5612"])
    desk.expect_listing(
        "CORRECT 2025\nSPLIT 5610 INTO 5611,5612\nMOVE 7310 TO 7311\nEND", ["3 FZ/1 2"]
    )

with running(NAMES, "data"):
    Client("STAFF", "desk").expect_listing("AGENTS", [f"1 1 token {name}" for name in NAMES])
    for name, notice in zip(NAMES, [SIGNS, CAFES, SIGNS]):
        agent = Client("AGENT", name)
        agent.expect("LISTEN", "OK")
        assert agent.notice() == notice
