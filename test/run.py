#!/usr/bin/env python3
"""Checks the built server over real sockets, against Python's own arithmetic and at full size."""
import decimal
import json
import os
import random
import socket
import subprocess
import sys
from concurrent.futures import ThreadPoolExecutor
from decimal import Decimal
from fractions import Fraction
from math import factorial

PORT = int(os.environ["PORT"])
LIMIT = 1_000_000

if hasattr(sys, "set_int_max_str_digits"):
    sys.set_int_max_str_digits(0)

# Python's ints take too long to convert at full size. These Decimals are exact, or else they raise.
decimal.DefaultContext.prec = decimal.MAX_PREC
decimal.DefaultContext.Emax = decimal.MAX_EMAX
decimal.DefaultContext.traps[decimal.Inexact] = True
decimal.setcontext(decimal.Context())


def request(id, method, *params):
    return {"jsonrpc": "2.0", "id": id, "method": method, "params": [str(p) for p in params]}


class Client:
    def __init__(self):
        self.socket = socket.create_connection(("127.0.0.1", PORT), timeout=120)
        self.lines = self.socket.makefile("rb")

    def send(self, *messages):
        self.socket.sendall("".join(json.dumps(m) + "\n" for m in messages).encode())

    def message(self):
        return json.loads(self.lines.readline())

    def reply(self):
        while "method" in (message := self.message()):
            pass
        return message

    def call(self, method, *params):
        self.send(request(0, method, *params))
        return self.reply()["result"]


def check_root(result, numerator, denominator, degree, places):
    whole, _, fraction = result["root"].partition(".")
    assert len(fraction) == places
    scaled = Decimal(whole + fraction)
    target = Decimal(numerator).scaleb(degree * places)
    low = scaled**degree * denominator
    assert low <= target < (scaled + 1) ** degree * denominator
    assert result["exact"] == (low == target)


def random_calls(seed):
    """Sends many calls before it reads any answer, so that their slices are interleaved."""
    rng = random.Random(seed)

    def number():
        return rng.getrandbits(rng.choice([3, 64, 200, 5000, 40_000])) + 1

    requests, expected = [], {}
    for id in range(60):
        common = number()
        a = Fraction(rng.choice([1, -1]) * number(), number())
        b = Fraction(rng.choice([1, -1]) * number(), number())
        unreduced = f"{a.numerator * common}/{a.denominator * common}"
        exponent, n = rng.randint(-4, 4), rng.randrange(9000)
        method, params, value = rng.choice([
            ("add", [unreduced, b], a + b),
            ("subtract", [unreduced, b], a - b),
            ("multiply", [unreduced, b], a * b),
            ("divide", [unreduced, b], a / b),
            ("power", [unreduced, exponent], a**exponent),
            ("factorial", [n], factorial(n)),
        ])
        requests.append(request(id, method, *params))
        expected[id] = str(value)

    client = Client()
    client.send(*requests)
    replies = [client.reply() for _ in requests]
    assert {reply["id"]: reply["result"] for reply in replies} == expected

    for _ in range(10):
        top, bottom, degree, places = number(), number(), rng.randint(1, 40), rng.randrange(900)
        result = client.call("root", f"{top}/{bottom}", degree, places)
        check_root(result, top, bottom, degree, places)


def product(low, high):
    if low == high:
        return Decimal(low)
    middle = (low + high) // 2
    return product(low, middle) * product(middle + 1, high)


def largest_calls():
    client = Client()
    a, b = Decimal(7) ** 1_183_294, Decimal(3) ** 2_095_902
    assert len(str(a)) == len(str(b)) == LIMIT
    half_a, half_b, common = Decimal(7) ** 591_000, Decimal(3) ** 1_047_000, Decimal(11) ** 480_000

    assert client.call("add", a, b) == str(a + b)
    assert client.call("subtract", b, a) == str(b - a)
    assert client.call("multiply", half_a, half_b) == str(half_a * half_b)
    assert client.call("divide", a, b) == f"{a}/{b}"
    assert client.call("divide", half_a * common, half_b * common) == f"{half_a}/{half_b}"
    assert client.call("power", "7/3", 1_183_294) == f"{a}/{Decimal(3) ** 1_183_294}"
    assert client.call("factorial", 205_022) == str(product(1, 205_022))
    for degree, places in [(2, LIMIT - 1), (4, LIMIT - 1), (100_000, 39)]:
        check_root(client.call("root", 2, degree, places), 2, 1, degree, places)

    client.send(request(1, "factorial", 205_023))
    assert client.reply()["error"]["code"] == 2


def overtaking_and_canceling():
    client = Client()
    client.send(request("slow", "root", 2, 4, LIMIT - 1))
    assert client.message()["params"]["id"] == "slow"
    client.send(request("sum", "add", 2, 3), {**request("stop", "cancel"), "params": ["slow"]})
    assert client.reply() == {"jsonrpc": "2.0", "id": "sum", "result": "5"}
    assert client.reply()["error"]["code"] == 3
    assert client.reply() == {"jsonrpc": "2.0", "id": "stop", "result": True}


def half_close():
    """The last line has no newline, as from printf."""
    client = Client()
    client.send(request(1, "factorial", 20_000))
    client.socket.sendall(json.dumps(request(2, "factorial", 3000)).encode())
    client.socket.shutdown(socket.SHUT_WR)
    results = {reply["id"]: reply["result"] for reply in [client.reply(), client.reply()]}
    assert results == {1: str(factorial(20_000)), 2: str(factorial(3000))}
    assert client.lines.read() == b""


def half_close_in_overlong_line():
    """The end of the line looks like a call, and mustn't be taken for one."""
    client = Client()
    client.send(request(1, "factorial", 100_000))
    client.socket.sendall(b" " * (6 * LIMIT) + json.dumps(request(2, "add", 2, 3)).encode())
    client.socket.shutdown(socket.SHUT_WR)
    replies = {reply["id"]: reply for reply in [client.reply(), client.reply()]}
    assert replies[None]["error"]["code"] == -32600
    assert replies[1]["result"] == str(product(1, 100_000))
    assert client.lines.read() == b""


def main():
    command = [os.environ["PROGRAM"], "--listen", f"127.0.0.1:{PORT}"]
    server = subprocess.Popen(command, stdout=subprocess.PIPE)
    try:
        assert server.stdout.readline().startswith(b"listening")
        with ThreadPoolExecutor(6) as pool:
            list(pool.map(random_calls, range(6)))
        largest_calls()
        overtaking_and_canceling()
        half_close()
        half_close_in_overlong_line()
        server.terminate()
        assert server.wait(10) == 0
    finally:
        server.kill()


main()
