#!/usr/bin/env python3
"""Times paired trips in the largest aisle, alone and then behind a full queue with no slots.

Usage: passing.py [drain], with the server in PROGRAM and a free port in PORT. With `drain`, it also
waits until that queue has been turned away.
"""
import itertools
import sys
import time

from client import MAX_WAITING, Connection, Watcher, running_server

LAYOUT = "--bays 99 --bay-limit 9999999 --level 2000:1000" + "".join(
    f" --level {1000 + n}:{900 - n}" for n in range(29))
FLOOR_SLOTS = 99 * 4
TRIPS = 200

labels = itertools.count(1)


def short_stores(count):
    return [f"STORE   {next(labels):08} 0500 1000 A" for _ in range(count)]


def floor_stores(count):
    """Pallets of many sizes, each too tall or too heavy for any level but the floor."""
    sizes = [(1 + n % 997, 1100 + n % 887) if n % 2 else (901 + n % 97, 1 + n % 991)
             for n in range(count)]
    return [f"STORE   {next(labels):08} {kg:04} {mm:04} A" for kg, mm in sizes]


def time_trips(caller, watcher, slotless):
    """Returns how long the trips take, with this many pallets to pass on each."""
    stock = list(caller.store_all(short_stores(TRIPS), watcher))

    # The crane is stopped at a missing pallet, so that all the orders are in before it goes on.
    [(label, slot)] = caller.store_all(short_stores(1), watcher).items()
    caller.give([f"STEAL   {slot}", f"FETCH   {label}"])
    question, kind, *_ = watcher.receive()
    assert kind == "STOPPED"
    caller.give([f"PLANT   {slot} {label} 0500 1000 A"])
    caller.give([f"FETCH   {label}" for label in reversed(stock)])
    caller.give(floor_stores(slotless) + short_stores(TRIPS))

    began, stored, paired = time.monotonic(), 0, 0
    caller.give([f"ANSWER  {question} LOOK"])
    while paired < TRIPS:
        _, kind, *fields = watcher.receive()
        assert kind in ("RESUMED", "STORED", "FETCHED"), (kind, fields)
        if kind == "STORED":
            stored += 1
            assert caller.ask(1, "STATUS")[0] == "STATUS"
        paired += fields[-1] == "PAIRED"
    assert stored == TRIPS
    return time.monotonic() - began


def main():
    with running_server(LAYOUT):
        caller, watcher = Connection(), Watcher()
        caller.store_all(floor_stores(FLOOR_SLOTS), watcher)

        slotless = MAX_WAITING - TRIPS
        alone, behind = time_trips(caller, watcher, 0), time_trips(caller, watcher, slotless)
        print(f"a trip takes {alone / TRIPS * 1000:.1f} ms alone, "
              f"and {behind / TRIPS * 1000:.1f} ms behind {slotless} pallets with no slot")

        # It's about twice as long. Trying each pallet against each opening made it 13 times.
        assert behind < 6 * alone

        if sys.argv[1:] == ["drain"]:
            refused = [watcher.receive()[1:] for _ in range(slotless)]
            assert all((kind, why) == ("FAILED", "FULL") for kind, _, _, why in refused)
            assert all(one[1] < other[1] for one, other in zip(refused, refused[1:]))
            assert caller.ask(1, "STATUS")[1] == "IDLE"


main()
