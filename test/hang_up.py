#!/usr/bin/env python3
"""Callers that close their sending side and read on, as `nc -N` does. A scene can't do that."""
import socket

from client import Connection, frame, start_server

HISTORY = 350  # The server reads events 100 at a time.


def make_history():
    """Stores some pallets, and returns the events that a watcher who stays is sent."""
    watcher = Connection()
    watcher.send_all([(1, "WATCH   0000000000")])
    Connection().send_all([(n, f"STORE   {n:08} 0100 1000 A") for n in range(1, HISTORY + 1)])
    return [watcher.receive() for _ in range(HISTORY)]


def send_and_hang_up(sent):
    """Returns all that the server sends before it closes the connection."""
    caller = Connection()
    with caller.socket, caller.frames:
        caller.socket.sendall(sent)
        caller.socket.shutdown(socket.SHUT_WR)
        return [line.decode().split() for line in caller.frames]


def check_whole_history(history):
    reply, *events = send_and_hang_up(frame(1, "WATCH   0000000000"))
    assert reply == ["0000000001", "OK"], reply
    assert events == history, f"got {len(events)} of {len(history)} events"


def main():
    server = start_server()
    try:
        history = make_history()
        check_whole_history(history)
    finally:
        server.kill()


main()
