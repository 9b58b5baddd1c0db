#!/usr/bin/env python3
"""Fills an aisle with one lot of one article, times STOCK, PICK and GOODS, and carries picks out.

Usage: picks.py [BAYS LEVELS], with the server in PROGRAM and a free port in PORT.
"""
import statistics
import sys
import time

from client import MAX_WAITING, Connection, Watcher, numbers, running_server

BAYS, LEVELS = map(int, sys.argv[1:] or [20, 30])
SLOTS = BAYS * LEVELS * 4
LAYOUT = f"--bays {BAYS} --bay-limit 9999999" + " --level 2000:1000" * LEVELS
ARTICLE = "00000041"


def timed(caller, body):
    """Returns the reply, and how many milliseconds it took."""
    began = time.monotonic()
    reply = caller.ask(next(numbers), body)
    return reply, (time.monotonic() - began) * 1000


def median_ms(caller, bodies, wanted):
    replies, times = zip(*(timed(caller, body) for body in bodies))
    assert all(reply == wanted for reply in replies), replies
    return statistics.median(times)


def time_stock(caller, *counts):
    wanted = ["STOCK", ARTICLE, *(f"{count:05}" for count in counts)]
    return median_ms(caller, [f"STOCK   {ARTICLE}"] * 50, wanted)


def pick(caller, times):
    caller.give([f"PICK    {ARTICLE} 99"] * times)


def time_goods(caller):
    """Takes five reserved pallets out of the article, and then gives it back to them."""
    labels = [f"{n:08}" for n in range(3, 8)]
    for label in labels:
        assert timed(caller, f"FETCH   {label}")[0] == ["REFUSED", "PENDING"]
    reserved_ms = median_ms(caller, [f"GOODS   {label}" for label in labels], ["OK"])
    free_ms = median_ms(caller, [f"GOODS   {label} {ARTICLE} 00000001" for label in labels], ["OK"])
    print(f"GOODS takes {free_ms:.1f} ms, or {reserved_ms:.1f} ms with a replacement")


def main():
    with running_server(LAYOUT):
        caller, watcher = Connection(), Watcher()
        stores = [f"STORE   {n:08} 1000 2000 A {ARTICLE} 00000001" for n in range(1, SLOTS + 1)]
        slots = caller.store_all(stores, watcher)
        stock_ms = time_stock(caller, SLOTS, 0, 0, 0)

        # The crane stops at the first pallet of the first pick, so the aisle stays full.
        caller.give([f"STEAL   {slots['00000002']}"])
        picks = (min(SLOTS, MAX_WAITING) - 2 * LEVELS - 5) // 99
        pick_ms = median_ms(caller, [f"PICK    {ARTICLE} 99"] * 5, ["OK"])
        one_ms = median_ms(caller, [f"PICK    {ARTICLE} 01"] * 5, ["OK"])
        question, kind, slot, *_ = watcher.receive()
        assert (kind, slot) == ("STOPPED", slots["00000002"])
        time_goods(caller)

        # Half of the picks take in the third of the aisle that was filled first. So each pallet of
        # that bay is reserved, and has to be replaced.
        pick(caller, picks // 2 - 5)
        reply, lock_ms = timed(caller, f"ANSWER  {question} LOCK")
        assert reply == ["OK"]
        pick(caller, picks - picks // 2)
        print(f"in {SLOTS} slots, STOCK takes {stock_ms:.2f} ms, a PICK of 1 {one_ms:.1f} ms, "
              f"one of 99 {pick_ms:.1f} ms, and a LOCK with replacements {lock_ms:.1f} ms")

        # It's 2 to 4 times as long. Reading the record again for each pallet would make it 99.
        assert pick_ms < 30 * one_ms and stock_ms < 20

        fetched, failed, ended = [], 0, []
        while len(ended) < picks + 5:
            _, kind, *fields = watcher.receive()
            assert kind in ("LOCKED", "FAILED", "RESUMED", "FETCHED", "PICKED"), (kind, fields)
            failed += kind == "FAILED"
            if kind == "FETCHED":
                fetched.append(fields[1])
            elif kind == "PICKED":
                ended.append(fields[1:])
        assert sorted(ended) == [[ARTICLE, "01", "01"]] * 5 + [[ARTICLE, "99", "99"]] * picks
        assert failed == 2 * LEVELS and len(set(fetched)) == len(fetched) == picks * 99 + 5
        time_stock(caller, SLOTS - len(fetched) - failed, 0, failed, 0)


main()
