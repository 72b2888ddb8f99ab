#!/usr/bin/env python3
"""Checks the built server over real sockets, against Python's own arithmetic and at full size."""
import json
import random
import socket
from concurrent.futures import ThreadPoolExecutor
from decimal import Decimal
from fractions import Fraction
from math import factorial, log10

from exact import power, product
from harness import (
    CANCELED, INVALID_REQUEST, PORT, SHUTTING_DOWN, TOO_LARGE,
    Client, error_code, f, request, server,
)

LIMIT = 1_000_000


def check_root(result, numerator, denominator, degree, places):
    whole, _, fraction = result["root"].partition(".")
    assert len(fraction) == places
    scaled = Decimal(whole + fraction)
    target = Decimal(numerator).scaleb(degree * places)
    low = scaled**degree * denominator
    assert low <= target < (scaled + 1) ** degree * denominator
    assert result["exact"] == (low == target)


def random_calls(seed):
    """Sends many calls before it reads any answer, so that their slices are interleaved."""
    rng = random.Random(seed)

    def number():
        return rng.getrandbits(rng.choice([3, 64, 200, 5000, 40_000])) + 1

    requests, expected = [], {}
    for id in range(60):
        common = number()
        a = Fraction(rng.choice([1, -1]) * number(), number())
        b = Fraction(rng.choice([1, -1]) * number(), number())
        unreduced = f"{a.numerator * common}/{a.denominator * common}"
        exponent, n = rng.randint(-4, 4), rng.randrange(9000)
        method, params, value = rng.choice([
            ("add", [unreduced, b], a + b),
            ("subtract", [unreduced, b], a - b),
            ("multiply", [unreduced, b], a * b),
            ("divide", [unreduced, b], a / b),
            ("power", [unreduced, exponent], a**exponent),
            ("factorial", [n], factorial(n)),
        ])
        requests.append(request(id, method, *params))
        expected[id] = str(value)

    client = Client()
    client.send(*requests)
    replies = [client.reply() for _ in requests]
    assert {reply["id"]: reply["result"] for reply in replies} == expected

    for _ in range(10):
        top, bottom, degree, places = number(), number(), rng.randint(1, 40), rng.randrange(900)
        result = client.call("root", f"{top}/{bottom}", degree, places)
        check_root(result, top, bottom, degree, places)


def largest_calls():
    client = Client()
    a, b = power(7, 1_183_294), power(3, 2_095_902)
    assert len(str(a)) == len(str(b)) == LIMIT
    half_a, half_b, common = power(7, 591_000), power(3, 1_047_000), power(11, 480_000)

    assert client.call("add", a, b) == str(a + b)
    assert client.call("subtract", b, a) == str(b - a)
    assert client.call("multiply", half_a, half_b) == str(half_a * half_b)
    assert client.call("divide", a, b) == f"{a}/{b}"
    assert client.call("divide", half_a * common, half_b * common) == f"{half_a}/{half_b}"
    assert client.call("power", "7/3", 1_183_294) == f"{a}/{power(3, 1_183_294)}"
    assert client.call("factorial", 205_022) == str(product(1, 205_022))
    for degree, places in [(2, LIMIT - 1), (4, LIMIT - 1), (100_000, 39)]:
        check_root(client.call("root", 2, degree, places), 2, 1, degree, places)

    assert error_code(client.ask(f("factorial", 205_023))) == TOO_LARGE


def calls_around_the_limit(port, limit):
    """No answer is over the limit, and no call is refused while it has a digit to spare."""
    rng, client, counts = random.Random(0), Client(port), {"result": 0, "error": 0}

    def number(digits):
        low = 10 ** (digits - 1)
        return rng.choice([low, low + 1, 10 * low - 1, rng.randrange(low, 10 * low)])

    for _ in range(500):
        size, part = limit + rng.randint(-3, 3), rng.randint(1, limit - 5)
        a, b, base = number(part), number(size - part), number(rng.randint(2, 30))
        exponent, degree = round(size / log10(base)), rng.randint(1, 3)
        long, radicand = number(size), number(degree * part)
        method, params, longest = rng.choice([
            ("add", [long, a], long + a),
            ("subtract", [f"1/{a}", f"1/{b}"], a * b),
            ("multiply", [a, -b], a * b),
            ("divide", [f"1/{a}", b], a * b),
            ("power", [base, rng.choice([1, -1]) * exponent], base**exponent),
            ("root", [radicand, degree, size - part], 10 ** (size - 1)),
        ])
        reply = client.ask(f(method, *map(str, params)))
        counts["error" if "error" in reply else "result"] += 1
        if "error" in reply:
            assert error_code(reply) == TOO_LARGE, (method, params)
            assert longest >= 10 ** (limit - 1), (method, params)
        else:
            text = reply["result"]["root"] if method == "root" else reply["result"]
            parts = text.lstrip("-").replace(".", "").split("/")
            assert max(map(len, parts)) <= limit, (method, params)

    assert min(counts.values()) > 100


def overtaking_and_canceling():
    client = Client()
    client.send(request("slow", "root", 2, 4, LIMIT - 1))
    assert client.message()["params"]["id"] == "slow"
    client.send(request("sum", "add", 2, 3), request("stop", "cancel", "slow"))
    assert client.reply() == {"jsonrpc": "2.0", "id": "sum", "result": "5"}
    assert error_code(client.reply()) == CANCELED
    assert client.reply() == {"jsonrpc": "2.0", "id": "stop", "result": True}


def sums_during_one_long_step():
    """Nearly all of this call is one step. Thousands of sums fit in it, unless they wait for it."""
    client, sums = Client(), 0
    client.send(request("slow", "power", "7" * (4 * LIMIT), 0), request("sum", "add", 2, 3))
    while client.reply()["id"] == "sum":
        sums += 1
        client.send(request("sum", "add", 2, 3))
    assert sums >= 10, sums


def writing_before_reading():
    """The answers fill the sockets' buffers long before the last call is written."""
    client = Client()
    client.socket.settimeout(30)
    client.socket.setsockopt(socket.SOL_SOCKET, socket.SO_SNDBUF, 1 << 16)
    client.send(*({**request(id, "power", 10, 5000), "padding": " " * 900} for id in range(4000)))
    assert [client.reply()["id"] for _ in range(4000)] == list(range(4000))


def half_close():
    """The last line has no newline, as from printf."""
    client = Client()
    client.send(request(1, "factorial", 20_000))
    client.socket.sendall(json.dumps(request(2, "factorial", 3000)).encode())
    client.socket.shutdown(socket.SHUT_WR)
    results = {reply["id"]: reply["result"] for reply in [client.reply(), client.reply()]}
    assert results == {1: str(factorial(20_000)), 2: str(factorial(3000))}
    assert client.lines.read() == b""


def half_close_in_overlong_line():
    """The end of the line looks like a call, and mustn't be taken for one."""
    client = Client()
    client.send(request(1, "factorial", 100_000))
    client.socket.sendall(b" " * (6 * LIMIT) + json.dumps(request(2, "add", 2, 3)).encode())
    client.socket.shutdown(socket.SHUT_WR)
    replies = {reply["id"]: reply for reply in [client.reply(), client.reply()]}
    assert error_code(replies[None]) == INVALID_REQUEST
    assert replies[1]["result"] == str(product(1, 100_000))
    assert client.lines.read() == b""


def shutdown_during_long_steps(process):
    """One client is still connected, and the other has closed its sending side."""
    clients = [Client(), Client()]
    for client in clients:
        calls = [request(1, "add", 2, 3)] + [request(2, "root", 2, 4, LIMIT - 1)] * 10
        client.send(calls)
        assert client.message()["method"] == "progress"
    clients[1].socket.shutdown(socket.SHUT_WR)
    process.terminate()
    for client in clients:
        replies = client.reply()
        assert replies[0]["result"] == "5" and error_code(replies[-1]) == SHUTTING_DOWN


def main():
    with server(PORT) as process:
        with ThreadPoolExecutor(6) as pool:
            list(pool.map(random_calls, range(6)))
        largest_calls()
        overtaking_and_canceling()
        sums_during_one_long_step()
        writing_before_reading()
        half_close()
        half_close_in_overlong_line()
        shutdown_during_long_steps(process)

    with server(PORT + 1, "--max-digits", "20000"):
        calls_around_the_limit(PORT + 1, 20_000)


main()
