#!/usr/bin/env python3
"""With DATA_THERE=1, the server starts on a saved aisle, and never begins a new one."""
import os
import pathlib
import subprocess

from client import Connection, Watcher, running_server, server_command, shut_down

GUARDED = {**os.environ, "DATA_THERE": "1"}
HERE = pathlib.Path()


def check_refused(flags, folder=HERE):
    """The server exits with code 2, and has neither listened nor created anything."""
    before = set(HERE.rglob("*"))
    ended = subprocess.run(
        server_command(flags), cwd=folder, env=GUARDED, capture_output=True, timeout=60
    )
    assert (ended.returncode, ended.stdout) == (2, b""), ended
    assert b"DATA_THERE" in ended.stderr, ended
    assert set(HERE.rglob("*")) == before, flags


def store_pallet(flags):
    with running_server(flags) as server:
        Connection().store_all(["STORE   00000001 0500 1000 A"], Watcher())
        shut_down(server)


def check_has_pallet(flags):
    with running_server(flags, GUARDED):
        reply = Connection().ask(1, "FIND    00000001")
        assert reply == "PALLET L0105R 00000001 0500 1000 A".split(), reply


def check_first_command_fixes_layout():
    """An aisle that has only been asked questions is saved, but may still get another layout."""
    wide, narrow = (f"--data unused --bays {bays} --level 1200:1000" for bays in (3, 2))
    with running_server(wide):
        caller = Connection()
        assert caller.ask(1, "STATUS")[:2] == ["STATUS", "IDLE"]
        assert caller.ask(2, "SLOT    L0301R") == ["REFUSED", "EMPTY"]
        assert caller.ask(3, "HELLO") == ["REFUSED", "SYNTAX"]

    with running_server(narrow, GUARDED):
        caller = Connection()
        assert caller.ask(4, "SLOT    L0301R") == ["REFUSED", "NOWHERE"]
        assert caller.ask(5, "FETCH   00000001") == ["REFUSED", "UNKNOWN"]

    # Even a refused command counts.
    ended = subprocess.run(server_command(wide), capture_output=True, timeout=60)
    assert ended.returncode == 2, ended
    assert b"--bays 2 --level 1200:1000 --bay-limit 9000" in ended.stderr, ended


pathlib.Path("empty").mkdir()
for flags in ["--data aisle", "--data empty", "--data no/such/aisle", ""]:
    check_refused(flags)

for flags in ["--data aisle", ""]:
    store_pallet(flags)
    check_has_pallet(flags)

# Neither a folder that has aisles inside it nor one inside an aisle is itself an aisle.
for flags in ["--data .", "--data aisle/store"]:
    check_refused(flags)

# The default folder is relative to where the server is started.
check_refused("", folder="empty")

check_first_command_fixes_layout()
