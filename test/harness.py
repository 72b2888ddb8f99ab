"""Starts the built server and talks to it, for the scripts beside this file."""
import fcntl
import json
import os
import socket
import subprocess
import sys
from contextlib import contextmanager

PORT = int(os.environ["PORT"])

UNDEFINED, TOO_LARGE, CANCELED = 1, 2, 3
INVALID_REQUEST, INVALID_PARAMS = -32600, -32602
FULL, BUSY, SHUTTING_DOWN = -32000, -32001, -32002

if hasattr(sys, "set_int_max_str_digits"):
    sys.set_int_max_str_digits(0)


def f(method, *params):
    """A call with no id, which can be an operand."""
    return {"method": method, "params": list(params)}


def request(id, method, *params):
    return {"jsonrpc": "2.0", "id": id, **f(method, *params)}


def error_code(reply):
    """Returns None if it has a result."""
    return reply.get("error", {}).get("code")


def packed(message):
    """Returns its line, with no spaces."""
    return json.dumps(message, separators=(",", ":")).encode() + b"\n"


class Client:
    def __init__(self, port=PORT, address="127.0.0.1"):
        self.socket = socket.create_connection(("127.0.0.1", port), 120, (address, 0))
        self.lines = self.socket.makefile("rb")

    def send(self, *messages):
        """A Fraction or a Decimal is sent as a string."""
        self.socket.sendall("".join(json.dumps(m, default=str) + "\n" for m in messages).encode())

    def message(self):
        return json.loads(self.lines.readline())

    def reply(self):
        while "method" in (message := self.message()):
            pass
        return message

    def close(self):
        self.lines.close()
        self.socket.close()

    def ask(self, call):
        """Sends what `f` made, and returns the whole reply."""
        self.send(request(0, call["method"], *call["params"]))
        return self.reply()

    def call(self, method, *params):
        return self.ask(f(method, *params))["result"]


@contextmanager
def server(port, *options, is_timed=False, **env):
    """The scripts run side by side, so a server that's timed waits until it's the only one."""
    with open(__file__) as lock:
        fcntl.flock(lock, fcntl.LOCK_EX if is_timed else fcntl.LOCK_SH)
        yield from running(port, options, env)


def running(port, options, env):
    command = [os.environ["PROGRAM"], "--listen", f"127.0.0.1:{port}", *options]
    process = subprocess.Popen(command, stdout=subprocess.PIPE, env={**os.environ, **env})
    try:
        assert process.stdout.readline().startswith(b"listening")
        yield process
        process.terminate()
        assert process.wait(10) == 0
    finally:
        process.kill()
