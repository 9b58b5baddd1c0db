"""What the scripts share. The built server is in PROGRAM, and a free port is in PORT."""
import contextlib
import itertools
import os
import socket
import subprocess

PORT = int(os.environ["PORT"])
MAX_WAITING = 10_000

# Messages are sent this many at a time, so that unread replies never fill a socket's buffer.
BATCH = 200

numbers = itertools.count(1)


def server_command(flags, port=PORT):
    """The crane runs so fast that its moves take no time to speak of."""
    command = [os.environ["PROGRAM"], "--listen", f"127.0.0.1:{port}", "--speed", "1000000"]
    return command + flags.split()


@contextlib.contextmanager
def running_server(flags="", env=None):
    """Starts the server, and kills it at the end of the block."""
    with subprocess.Popen(server_command(flags), stdout=subprocess.PIPE, env=env) as server:
        try:
            assert server.stdout.readline().startswith(b"listening")
            yield server
        finally:
            server.kill()


def shut_down(server):
    server.terminate()
    assert server.wait(10) == 0


def numbered(bodies):
    """Gives each body the next unused number."""
    return [(next(numbers), body) for body in bodies]


def batches(messages):
    return (messages[start:start + BATCH] for start in range(0, len(messages), BATCH))


def frame(number, body):
    return f"{number:010} {body}".ljust(79).encode() + b"\n"


class Connection:
    def __init__(self):
        self.socket = socket.create_connection(("127.0.0.1", PORT), timeout=60)
        self.frames = self.socket.makefile("rb")

    def receive(self):
        received = self.frames.read(80)
        assert len(received) == 80 and received.endswith(b"\n"), received
        return received.decode().split()

    def ask(self, number, body):
        self.socket.sendall(frame(number, body))
        return self.receive()[1:]

    def send_all(self, messages):
        """Sends each (number, body), and expects it to be accepted."""
        for batch in batches(messages):
            self.socket.sendall(b"".join(frame(number, body) for number, body in batch))
            for number, _ in batch:
                reply = self.receive()
                assert reply == [f"{number:010}", "OK"], reply

    def give(self, bodies):
        """The same, with new numbers."""
        self.send_all(numbered(bodies))

    def carry_out(self, orders, watcher):
        """Sends stores or fetches, and returns the events up to the end of the last one.

        Each batch is done before the next is sent, so there may be more than MAX_WAITING.
        """
        events = []
        for batch in batches(orders):
            self.send_all(batch)
            waiting = {f"{number:010}" for number, _ in batch}
            while waiting:
                _, kind, *fields = event = watcher.receive()
                events.append(event)
                if kind != "MOVED":
                    waiting.remove(fields[0])
        return events

    def store_all(self, stores, watcher):
        """Has each of these bodies stored, and returns the pallets' slots by their labels."""
        events = self.carry_out(numbered(stores), watcher)
        assert [kind for _, kind, *_ in events] == ["STORED"] * len(stores), events
        return {label: slot for _, _, _, label, slot in events}


class Watcher(Connection):
    """A connection that receives the events after a given one, and checks that it misses none."""

    def __init__(self, after=0):
        super().__init__()
        self.socket.sendall(frame(1, f"WATCH   {after:010}"))
        assert super().receive() == ["0000000001", "OK"]
        self.last = after

    def receive(self):
        event = super().receive()
        self.last += 1
        assert int(event[0]) == self.last, event
        return event
