#!/usr/bin/env python3
"""Callers that close their sending side and read on, as `nc -N` does. A scene can't do that."""
import random
import socket

from client import Connection, Watcher, frame, numbered, numbers, running_server

HISTORY = 350  # The server reads events 100 at a time.


def make_history():
    """Stores some pallets, and returns the events that a watcher who stays is sent."""
    stores = numbered(f"STORE   {n:08} 0100 1000 A" for n in range(1, HISTORY + 1))
    return Connection().carry_out(stores, Watcher())


def send_and_hang_up(sent):
    """Returns all that the server sends before it closes the connection."""
    caller = Connection()
    with caller.socket, caller.frames:
        caller.socket.sendall(sent)
        caller.socket.shutdown(socket.SHUT_WR)
        return [line.decode().split() for line in caller.frames]


def check_whole_history(history):
    reply, *events = send_and_hang_up(frame(1, "WATCH   0000000000"))
    assert reply == ["0000000001", "OK"], reply
    assert events == history, f"got {len(events)} of {len(history)} events"


def check_any_talk(history, rng):
    """Each whole frame gets its reply, and the last WATCH gets every event that it asked for."""
    talk = []  # Each message's number, its body, the type of its reply and the events it asks for.
    for _ in range(rng.randint(1, 5)):
        after = rng.randint(0, HISTORY)
        talk.append((next(numbers), *rng.choice([
            (f"WATCH   {after:010}", "OK", history[after:]),
            (f"WATCH   {HISTORY + 1:010}", "REFUSED", None),
            ("STATUS", "STATUS", None),
            ("UNLOCK  L01", "OK", None),
            ("DANCE", "REFUSED", None),
        ])))

    unfinished = frame(next(numbers), "STATUS")[:rng.choice([0, 0, 1, 79])]
    received = send_and_hang_up(b"".join(frame(n, body) for n, body, _, _ in talk) + unfinished)
    replies = [words[:2] for words in received if words[1] != "STORED"]
    assert replies == [[f"{n:010}", reply] for n, _, reply, _ in talk], (talk, replies)

    start, wanted = 0, []
    for number, _, _, asked_for in talk:
        if asked_for is not None:
            start, wanted = received.index([f"{number:010}", "OK"]), asked_for
    events = [words for words in received[start:] if words[1] == "STORED"]
    bodies = [body for _, body, _, _ in talk]
    assert events == wanted, f"{bodies} got {len(events)} of {len(wanted)} events"


def main():
    with running_server():
        history = make_history()
        rng = random.Random(1)
        for _ in range(300):
            check_any_talk(history, rng)
        check_whole_history(history)


main()
