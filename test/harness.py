"""Starts the built server and talks to it, for the scripts beside this file."""
import fcntl
import json
import os
import socket
import subprocess
from contextlib import contextmanager

PORT = int(os.environ["PORT"])


def request(id, method, *params):
    return {"jsonrpc": "2.0", "id": id, "method": method, "params": [str(p) for p in params]}


def packed(message):
    """Returns its line, with no spaces."""
    return json.dumps(message, separators=(",", ":")).encode() + b"\n"


class Client:
    def __init__(self, port=PORT, address="127.0.0.1"):
        self.socket = socket.create_connection(("127.0.0.1", port), 120, (address, 0))
        self.lines = self.socket.makefile("rb")

    def send(self, *messages):
        self.socket.sendall("".join(json.dumps(m) + "\n" for m in messages).encode())

    def message(self):
        return json.loads(self.lines.readline())

    def reply(self):
        while "method" in (message := self.message()):
            pass
        return message

    def close(self):
        self.lines.close()
        self.socket.close()

    def call(self, method, *params):
        self.send(request(0, method, *params))
        return self.reply()["result"]


@contextmanager
def server(port, *options, is_timed=False, **env):
    """The scripts run side by side, so a server that's timed waits until it's the only one."""
    with open(__file__) as lock:
        fcntl.flock(lock, fcntl.LOCK_EX if is_timed else fcntl.LOCK_SH)
        yield from running(port, options, env)


def running(port, options, env):
    command = [os.environ["PROGRAM"], "--listen", f"127.0.0.1:{port}", *options]
    process = subprocess.Popen(command, stdout=subprocess.PIPE, env={**os.environ, **env})
    try:
        assert process.stdout.readline().startswith(b"listening")
        yield process
        process.terminate()
        assert process.wait(10) == 0
    finally:
        process.kill()
