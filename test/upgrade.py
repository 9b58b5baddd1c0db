#!/usr/bin/env python3
"""Starts the server on aisles that were saved before goods, before GOODS, and before BOOK swapped.

Each .tar.gz is the data folder that such a build left when it was killed, without the files that
only reserve disk space. It had been sent the messages below, and had stopped at pallet 2's slot.
"""
import pathlib
import tarfile

from client import Connection, Watcher, running_server

BEFORE_GOODS = [
    ("STORE   00000001 0500 1000 A", "OK"),
    ("STORE   00000002 0500 1000 A", "OK"),
    ("STORE   00000003 0500 1000 A", "OK"),
    ("STEAL   R0101R", "OK"),
    ("FETCH   00000002", "OK"),
    ("FETCH   00000001", "OK"),
    ("STORE   00000004 0500 1000 A", "OK"),
    ("FETCH   00000009", "REFUSED UNKNOWN"),
]

BEFORE_CORRECTIONS = [
    ("STORE   00000001 0500 1000 A 00000041 00000001", "OK"),
    ("STORE   00000002 0500 1000 A 00000041 00000001", "OK"),
    ("STORE   00000003 0500 1000 A 00000041 00000002", "OK"),
    ("STORE   00000004 0500 1000 A", "OK"),
    ("STEAL   L0101F", "OK"),
    ("PICK    00000041 02", "OK"),
    ("PICK    00000042 01", "REFUSED SHORT"),
    ("STORE   00000005 0500 1000 A 00000042 00000001", "OK"),
]

BEFORE_SWAPS = [
    ("STORE   00000001 0500 1000 A 00000041 00000001", "OK"),
    ("STORE   00000002 0500 1000 A 00000041 00000001", "OK"),
    ("STORE   00000003 0500 1000 A 00000042 00000001", "OK"),
    ("STORE   00000004 0500 1000 A 00000043 00000001", "OK"),
    ("STEAL   L0101F", "OK"),
    ("STEAL   L0101R", "OK"),
    ("PLANT   L0101R 00000002 0500 1000 A", "OK"),
    ("PLANT   L0101F 00000001 0500 1000 A", "OK"),
    ("PICK    00000041 02", "OK"),
]


def before_goods(expect, expect_events):
    expect(1, "STORE   00000001 0500 1000 A 00000041 00000001", "REFUSED REUSED")
    expect(1, "STATUS", "STATUS STOPPED 00000000 0000000004 0000000004 00001 00002")
    expect(1, "FIND    00000003", "PALLET L0101F 00000003 0500 1000 A")

    expect(9, "ANSWER  0000000004 BOOK", "OK")
    expect_events(
        "STOPPED R0101R EMPTY 00000002 00000000",
        "LOST 00000002 R0101R",
        "FAILED 0000000005 00000002 LOST",
        "RESUMED 0000000004",
        "MOVED 00000003 R0101R",
        "FETCHED 0000000006 00000001 SINGLE",
        "STORED 0000000007 00000004 L0101R",
    )

    expect(10, "STORE   00000005 0500 1000 A 00000041 00000001", "OK")
    expect_events("STORED 0000000010 00000005 L0101F")
    expect(11, "PICK    00000041 01", "OK")
    expect_events("FETCHED 0000000011 00000005 SINGLE", "PICKED 0000000011 00000041 01 01")


def before_corrections(expect, expect_events):
    expect(1, "GOODS   00000001", "REFUSED REUSED")
    expect(1, "STATUS", "STATUS STOPPED 00000000 0000000005 0000000005 00001 00002")
    expect(1, "STOCK   00000041", "STOCK 00000041 00001 00002 00000 00000")
    expect(1, "FIND    00000005", "PALLET IN 00000005 0500 1000 A 00000042 00000001")

    # The old pick loses both of its pallets, and gets 4 and 3 in their place.
    expect(9, "GOODS   00000004 00000041 00000000", "OK")
    expect(10, "GOODS   00000001", "OK")
    expect(11, "ANSWER  0000000005 BOOK", "OK")
    expect_events(
        "STORED 0000000004 00000004 R0101F",
        "STOPPED L0101F EMPTY 00000002 00000000",
        "LOST 00000002 L0101F",
        "FAILED 0000000006 00000002 LOST",
        "RESUMED 0000000005",
        "FETCHED 0000000006 00000004 SINGLE",
        "STORED 0000000008 00000005 L0101F",
        "FETCHED 0000000006 00000003 PAIRED",
        "PICKED 0000000006 00000041 02 02",
    )


def before_swaps(expect, expect_events):
    expect(1, "STATUS", "STATUS STOPPED 00000000 0000000005 0000000005 00000 00002")
    expect(10, "ANSWER  0000000005 BOOK", "OK")
    expect_events(
        "STORED 0000000004 00000004 R0101F",
        "STOPPED L0101F WRONG 00000002 00000001 0500 1000 A",
        "BOOKED L0101F 00000001 0500 1000 A",
        "BOOKED L0101R 00000002 0500 1000 A",
        "RESUMED 0000000005",
        "FETCHED 0000000009 00000001 SINGLE",
        "FETCHED 0000000009 00000002 SINGLE",
        "PICKED 0000000009 00000041 02 02",
    )


def upgrade(name, old_messages, carry_on):
    with tarfile.open(pathlib.Path(__file__).with_name(f"{name}.tar.gz")) as saved:
        saved.extractall(name)

    with running_server(f"--data {name}/data --bays 3 --level 1200:1000"):
        caller, watcher = Connection(), Watcher(after=3)

        def expect(number, body, reply):
            assert caller.ask(number, body) == reply.split(), body

        def expect_events(*events):
            for event in events:
                assert watcher.receive()[1:] == event.split(), event

        for number, (body, reply) in enumerate(old_messages, 1):
            expect(number, body, reply)
        carry_on(expect, expect_events)


upgrade("before_goods", BEFORE_GOODS, before_goods)
upgrade("before_corrections", BEFORE_CORRECTIONS, before_corrections)
upgrade("before_swaps", BEFORE_SWAPS, before_swaps)
