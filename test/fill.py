#!/usr/bin/env python3
"""Fills an aisle through the built server, kills the server, empties the aisle and floods its queue.

Usage: fill.py [BAYS LEVELS], with the server in PROGRAM and a free port in PORT.
"""
import random
import sys
import time

from client import (
    BATCH, MAX_WAITING, Connection, Watcher, numbered, numbers, running_server, shut_down,
)

BAYS, LEVELS = map(int, sys.argv[1:] or [12, 8])
SLOTS = BAYS * LEVELS * 4
LAYOUT = f"--bays {BAYS} --bay-limit 9999999" + " --level 2000:1000" * LEVELS


def flood(caller):
    """The crane stops at its first slot, so orders pile up until there are too many."""
    caller.give(["PLANT   L0101F 99999999 0100 0100 A"])
    caller.give([f"STORE   {n:08} 1000 2000 A" for n in range(1, MAX_WAITING + 1)])
    assert caller.ask(next(numbers), "STORE   99999998 1000 2000 A") == ["REFUSED", "BUSY"]


def main():
    labels = list(range(1, SLOTS + 1))
    stores = numbered(f"STORE   {n:08} 1000 2000 {'ABC'[n % 3]}" for n in labels + [SLOTS + 1])
    random.Random(1).shuffle(labels)
    fetches = [(100_000 + n, f"FETCH   {n:08}") for n in labels]  # Their numbers are in no order.

    began = time.monotonic()
    with running_server(LAYOUT):
        *stored, (_, kind, _, _, reason) = Connection().carry_out(stores, Watcher())
        assert len({slot for _, kind, _, _, slot in stored if kind == "STORED"}) == SLOTS
        assert (kind, reason) == ("FAILED", "FULL")
        print(f"filled {SLOTS} slots after {time.monotonic() - began:.1f} s")

    with running_server(LAYOUT) as server:
        caller, watcher = Connection(), Watcher(after=len(stores))
        events = caller.carry_out(fetches, watcher)
        fetched = [int(fields[1]) for _, kind, *fields in events if kind == "FETCHED"]
        assert sorted(fetched) == sorted(labels)
        print(f"emptied them after {time.monotonic() - began:.1f} s")

        # The racks are empty, so a repeat that was taken for a new order would start the crane.
        caller.send_all(stores[:BATCH])
        _, mode, _, _, last, *_ = caller.ask(1, "STATUS")
        assert (mode, int(last)) == ("IDLE", watcher.last)

        from_the_start = Watcher()
        while from_the_start.last < watcher.last:
            from_the_start.receive()

        flood(caller)
        print(f"queued {MAX_WAITING} orders after {time.monotonic() - began:.1f} s")
        shut_down(server)


main()
