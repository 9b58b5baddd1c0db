#!/usr/bin/env python3
"""A second server on the same data exits with code 3, and the first carries on."""
import subprocess

from client import PORT, Connection, Watcher, numbered, running_server, server_command

LAYOUT = "--bays 3 --level 1200:1000"

with running_server(LAYOUT):
    caller, watcher = Connection(), Watcher()
    assert caller.store_all(["STORE   00000001 0500 1000 A"], watcher) == {"00000001": "L0101R"}

    # A server that listens says so on its standard output.
    second = subprocess.run(server_command(LAYOUT, PORT + 1), capture_output=True, timeout=60)
    assert (second.returncode, second.stdout) == (3, b""), second

    assert caller.ask(1, "SLOT    L0101R") == "PALLET L0101R 00000001 0500 1000 A".split()
    [event] = caller.carry_out(numbered(["FETCH   00000001"]), watcher)
    assert event == "0000000002 FETCHED 0000000002 00000001 SINGLE".split(), event
