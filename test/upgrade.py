#!/usr/bin/env python3
"""Starts the server on an aisle that was saved before there were goods.

before_goods.tar.gz is the data folder that such a build left when it was killed, without the files
that only reserve disk space. It had been sent OLD_MESSAGES, and had stopped at pallet 2's slot.
"""
import pathlib
import tarfile

from client import Connection, start_server

OLD_MESSAGES = [
    ("STORE   00000001 0500 1000 A", "OK"),
    ("STORE   00000002 0500 1000 A", "OK"),
    ("STORE   00000003 0500 1000 A", "OK"),
    ("STEAL   R0101R", "OK"),
    ("FETCH   00000002", "OK"),
    ("FETCH   00000001", "OK"),
    ("STORE   00000004 0500 1000 A", "OK"),
    ("FETCH   00000009", "REFUSED UNKNOWN"),
]


def main():
    with tarfile.open(pathlib.Path(__file__).with_name("before_goods.tar.gz")) as saved:
        saved.extractall()

    server = start_server("--bays 3 --level 1200:1000")
    try:
        caller, watcher = Connection(), Connection()
        watcher.send_all([(1, "WATCH   0000000003")])

        def expect(number, body, reply):
            assert caller.ask(number, body) == reply.split(), body

        def expect_events(*events):
            for event in events:
                assert watcher.receive()[1:] == event.split(), event

        for number, (body, reply) in enumerate(OLD_MESSAGES, 1):
            expect(number, body, reply)
        expect(1, "STORE   00000001 0500 1000 A 00000041 00000001", "REFUSED REUSED")
        expect(1, "STATUS", "STATUS STOPPED 00000000 0000000004 0000000004 00001 00002")
        expect(1, "FIND    00000003", "PALLET L0101F 00000003 0500 1000 A")

        expect(9, "ANSWER  0000000004 BOOK", "OK")
        expect_events(
            "STOPPED R0101R EMPTY 00000002 00000000",
            "LOST 00000002 R0101R",
            "FAILED 0000000005 00000002 LOST",
            "RESUMED 0000000004",
            "MOVED 00000003 R0101R",
            "FETCHED 0000000006 00000001 SINGLE",
            "STORED 0000000007 00000004 L0101R",
        )

        expect(10, "STORE   00000005 0500 1000 A 00000041 00000001", "OK")
        expect_events("STORED 0000000010 00000005 L0101F")
        expect(11, "PICK    00000041 01", "OK")
        expect_events("FETCHED 0000000011 00000005 SINGLE", "PICKED 0000000011 00000041 01 01")
    finally:
        server.kill()


main()
