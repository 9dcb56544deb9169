"""Starts the built server, and talks to it."""
import contextlib
import json
import os
import resource
import socket
import subprocess

PORT = int(os.environ["PORT"])


@contextlib.contextmanager
def server(max_files=None):
    def limit_files():
        resource.setrlimit(resource.RLIMIT_NOFILE, (max_files, max_files))

    # One core, so that the connections have to share it.
    process = subprocess.Popen(
        [os.environ["PROGRAM"], "--listen", f"127.0.0.1:{PORT}"],
        stdout=subprocess.PIPE,
        env={**os.environ, "STET_CORES": "1"},
        preexec_fn=limit_files if max_files else None,
    )
    try:
        assert process.stdout.readline().startswith(b"listening on")
        yield process
    finally:
        process.kill()
        process.wait()


def encode(message):
    return json.dumps(message, separators=(",", ":")).encode()


class Client:
    def __init__(self):
        self.socket = socket.create_connection(("127.0.0.1", PORT), timeout=30)
        self.lines = self.socket.makefile("rb")

    def send(self, message):
        self.socket.sendall(encode(message) + b"\n")

    def receive(self):
        """Returns the next reply that isn't a heartbeat."""
        while (reply := json.loads(self.lines.readline())) == {"type": "working"}:
            pass
        return reply

    def ask(self, message):
        self.send(message)
        return self.receive()

    def occurrences(self, request):
        """Opens a stream, and reads it to its end."""
        reply = self.ask({**request, "credit": 10**9})
        assert reply["type"] == "opened", reply
        found = []
        while (reply := self.receive())["type"] == "occurrence":
            found.append(reply)
        assert reply["type"] == "end", reply
        return found

    def close(self):
        self.lines.close()
        self.socket.close()
