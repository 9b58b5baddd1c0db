#!/usr/bin/env python3
"""Fills an aisle through the built server, kills the server, empties the aisle and floods its queue.

Usage: fill.py [BAYS LEVELS], with the server in PROGRAM and a free port in PORT.
"""
import random
import sys
import time

from client import Connection, start_server

BAYS, LEVELS = map(int, sys.argv[1:] or [12, 8])
SLOTS = BAYS * LEVELS * 4
LAYOUT = f"--bays {BAYS} --bay-limit 9999999" + " --level 2000:1000" * LEVELS
BATCH = 200
MAX_WAITING = 10_000


def carry_out(orders, last_event):
    """Gives the orders, and returns the events up to the end of the last one."""
    caller, watcher, events = Connection(), Connection(), []
    watcher.send_all([(1, f"WATCH   {last_event:010}")])
    for start in range(0, len(orders), BATCH):
        batch = orders[start:start + BATCH]
        caller.send_all(batch)
        waiting = {f"{number:010}" for number, _ in batch}
        while waiting:
            number, kind, *fields = watcher.receive()
            events.append((kind, *fields))
            assert int(number) == last_event + len(events)
            if kind != "MOVED":
                waiting.remove(fields[0])
    return events


def flood():
    """The crane stops at its first slot, so orders pile up until there are too many."""
    caller = Connection()
    assert caller.ask(200_000, "PLANT   L0101F 99999999 0100 0100 A") == ["OK"]
    stores = [(300_000 + n, f"STORE   {n:08} 1000 2000 A") for n in range(1, MAX_WAITING + 1)]
    for start in range(0, MAX_WAITING, BATCH):
        caller.send_all(stores[start:start + BATCH])
    assert caller.ask(200_001, "STORE   99999998 1000 2000 A") == ["REFUSED", "BUSY"]


def main():
    labels = list(range(1, SLOTS + 1))
    stores = [(n, f"STORE   {n:08} 1000 2000 {'ABC'[n % 3]}") for n in labels + [SLOTS + 1]]
    random.Random(1).shuffle(labels)
    fetches = [(100_000 + n, f"FETCH   {n:08}") for n in labels]

    began = time.monotonic()
    server = start_server(LAYOUT)
    try:
        *stored, extra = carry_out(stores, 0)
        assert len({slot for kind, _, _, slot in stored if kind == "STORED"}) == SLOTS
        assert extra[0] == "FAILED" and extra[3] == "FULL", extra
        print(f"filled {SLOTS} slots after {time.monotonic() - began:.1f} s")

        server.kill()
        server.wait()
        server = start_server(LAYOUT)
        events = carry_out(fetches, len(stores))
        assert sorted(int(event[2]) for event in events if event[0] == "FETCHED") == sorted(labels)
        print(f"emptied them after {time.monotonic() - began:.1f} s")

        # The racks are empty, so a repeat that was taken for a new order would start the crane.
        caller = Connection()
        caller.send_all(stores[:BATCH])
        last_event = len(stores) + len(events)
        _, mode, _, _, last, *_ = caller.ask(1, "STATUS")
        assert (mode, int(last)) == ("IDLE", last_event)

        assert caller.ask(1, "WATCH   0000000000") == ["OK"]
        assert all(int(caller.receive()[0]) == n + 1 for n in range(last_event))

        flood()
        print(f"queued {MAX_WAITING} orders after {time.monotonic() - began:.1f} s")

        server.terminate()
        assert server.wait(10) == 0
    finally:
        server.kill()


main()
