"""What the scripts share. The built server is in PROGRAM, and a free port is in PORT."""
import os
import socket
import subprocess

PORT = int(os.environ["PORT"])


def server_command(flags):
    """The crane runs so fast that its moves take no time to speak of."""
    command = [os.environ["PROGRAM"], "--listen", f"127.0.0.1:{PORT}", "--speed", "1000000"]
    return command + flags.split()


def start_server(flags="", env=None):
    server = subprocess.Popen(server_command(flags), stdout=subprocess.PIPE, env=env)
    assert server.stdout.readline().startswith(b"listening")
    return server


def frame(number, body):
    return f"{number:010} {body}".ljust(79).encode() + b"\n"


class Connection:
    def __init__(self):
        self.socket = socket.create_connection(("127.0.0.1", PORT), timeout=60)
        self.frames = self.socket.makefile("rb")

    def receive(self):
        received = self.frames.read(80)
        assert len(received) == 80 and received.endswith(b"\n"), received
        return received.decode().split()

    def ask(self, number, body):
        self.socket.sendall(frame(number, body))
        return self.receive()[1:]

    def send_all(self, messages):
        """Sends each (number, body), and expects it to be accepted."""
        self.socket.sendall(b"".join(frame(number, body) for number, body in messages))
        for number, _ in messages:
            reply = self.receive()
            assert reply == [f"{number:010}", "OK"], reply
