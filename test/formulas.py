#!/usr/bin/env python3
"""Checks the built server's formulas against Python's own fractions, and at their largest."""
import random
import re
import time
from collections import Counter
from decimal import Decimal
from fractions import Fraction
from math import comb, factorial, prod

from harness import (
    BUSY, INVALID_PARAMS, PORT, TOO_LARGE, UNDEFINED,
    Client, error_code, f, packed, request, server,
)
from samples import wide_batch


def value(operand):
    """Raises ZeroDivisionError if any part is undefined."""
    if not isinstance(operand, dict):
        return Fraction(operand)
    match operand["method"], operand["params"]:
        case "add", [a, b]: return value(a) + value(b)
        case "subtract", [a, b]: return value(a) - value(b)
        case "multiply", [a, b]: return value(a) * value(b)
        case "divide", [a, b]: return value(a) / value(b)
        case "power", [base, exponent]: return value(base) ** exponent
        case "factorial", [n]: return Fraction(factorial(n))
        case "sum", [terms]: return sum(map(value, terms), Fraction(0))
        case "product", [terms]: return prod(map(value, terms), start=Fraction(1))


def uncanceled(operand, inner_sizes):
    """Returns the numerator and denominator if nothing canceled, and lists each call's larger."""
    if isinstance(operand, str) and "/" not in operand:
        below = 10 ** max(-Decimal(operand).as_tuple().exponent, 0) if value(operand) else 1
        return int(abs(value(operand)) * below), below
    if not isinstance(operand, dict):
        top, _, bottom = str(operand).lstrip("-").partition("/")
        return int(top), int(bottom or 1)
    method, params = operand["method"], operand["params"]
    if method == "factorial":
        top, bottom = factorial(params[0]), 1
    elif method == "power":
        top, bottom = uncanceled(params[0], inner_sizes)
        inner_sizes.append(max(top, bottom))
        if params[1] < 0:
            top, bottom = bottom, max(top, 1)
        top, bottom = top ** abs(params[1]), bottom ** abs(params[1])
    else:
        operands = params[0] if method in ("sum", "product") else params
        parts = [uncanceled(each, inner_sizes) for each in operands]
        if method == "divide":
            parts[1] = (parts[1][1], max(parts[1][0], 1))
        bottom = prod(part[1] for part in parts)
        if method in ("add", "subtract", "sum"):
            top = sum(part[0] * bottom // part[1] for part in parts)
        else:
            top = prod(part[0] for part in parts)
    inner_sizes.append(max(top, bottom))
    return top, bottom


def drawn_call(rng, levels, least):
    def operand():
        if levels > 0 and rng.random() < 0.55:
            return drawn_call(rng, levels - 1, least)
        top = rng.choice([rng.randint(least, 3), 10 ** rng.randint(1, 20) + rng.randint(-1, 1)])
        decimal = f"{rng.choice([top, -top])}" + rng.choice(["", ".5", ".010", ".999"])
        decimal += rng.choice(["", "", "e3", "E-2", "e+01", "e-11"])
        return rng.choice([top, -top, f"{top}/{rng.choice([2, 7, 999, 1000])}", decimal])

    method = rng.choice("add subtract multiply divide power factorial sum product close".split())
    match method:
        case "power": return f(method, operand(), rng.randint(-3, 3))
        case "factorial": return f(method, rng.randrange(30))
        case "sum" | "product": return f(method, [operand() for _ in range(rng.randint(least, 4))])
        case "close":
            shared = operand()
            return f("subtract", f("add", shared, operand()), shared)
        case _: return f(method, operand(), operand())


def check_path(call, data):
    """The path leads to a call that's undefined although its operands aren't."""
    path = data.partition(": ")[0] if ": " in data else ""
    for name, index in re.findall(r"([a-z]+)(?:\[(\d+)\])?", path):
        call = call["params"][name == "b"]
        call = call[int(index)] if index else call
    divisor = {"divide": call["params"][-1], "power": call["params"][0]}[call["method"]]
    assert value(divisor) == 0


def drawn_formulas(client, limit):
    """Each is right and within the limit, or undefined, or has no digit to spare."""
    rng, counts = random.Random(0), Counter()
    for _ in range(6000):
        least = rng.randint(0, 1)
        call, places = drawn_call(rng, 4, least), rng.randrange(limit)
        reply, as_decimal = client.ask(call), client.ask(f("root", call, 1, places))
        code = error_code(reply)
        counts[code] += 1
        if code == TOO_LARGE:
            # A zero factor is estimated as a 1, as it is in a plain call.
            sizes = []
            longest = max(uncanceled(call, sizes))
            assert least == 0 or longest >= 10 ** (limit - 1) or max(sizes) >= 10 ** (4 * limit - 1)
        elif code == UNDEFINED:
            check_path(call, reply["error"]["data"])
        else:
            assert reply["result"] == str(value(call)), call
            assert max(map(len, reply["result"].lstrip("-").split("/"))) <= limit, call

        if "result" in as_decimal:
            counts["root"] += 1
            digits, scaled = as_decimal["result"]["root"].replace(".", ""), value(call) * 10**places
            assert int(digits) == int(scaled) and len(digits.lstrip("-")) <= limit, call
            assert as_decimal["result"]["exact"] == (int(scaled) == scaled), call
        else:
            assert error_code(as_decimal) in (UNDEFINED, TOO_LARGE)

    assert all(counts[kind] > 100 for kind in (None, UNDEFINED, TOO_LARGE, "root")), counts


def largest_formulas(client):
    choose_half = f("divide", f("factorial", 200_000), f("power", f("factorial", 100_000), 2))
    assert client.ask(choose_half)["result"] == str(comb(200_000, 100_000))

    telescope = f("sum", [f"1/{n * (n + 1)}" for n in range(1, 100_001)])
    assert client.ask(telescope)["result"] == "100000/100001"
    assert client.call("product", [f("factorial", 1)] * 100_000) == "1"

    deep_and_wide = 1
    for _ in range(100):
        deep_and_wide = f("sum", [1] * 999 + [deep_and_wide])
    assert client.ask(deep_and_wide)["result"] == "99901"


def a_long_series_in_several_calls(client):
    terms = [f("power", "1/2", k) for k in range(1, 3001)]
    assert error_code(client.ask(f("sum", terms))) == TOO_LARGE
    parts = [client.call("sum", terms[at:at + 300]) for at in range(0, 3000, 300)]
    assert client.call("sum", parts) == str(1 - Fraction(1, 2**3000))


def faster_than_one_at_a_time(client):
    for method, step, terms in [
        ("sum", "add", [f"1/{n}" for n in range(1, 2001)]),
        ("product", "multiply", [f"{n + 1}/{n}" for n in range(1, 5001)]),
    ]:
        started, so_far = time.monotonic(), terms[0]
        for term in terms[1:]:
            so_far = client.call(step, so_far, term)
        halfway = time.monotonic()
        assert client.call(method, terms) == so_far
        assert time.monotonic() - halfway < halfway - started


def heaviest_formulas(client, limit):
    """More is sent than there's room for, and the connection outlasts it."""
    deep = 1
    for _ in range(98):
        deep = f("subtract", f("power", 10, 4 * limit - 3), deep)
    assert client.call("power", deep, 0) == "1"

    for term, count, copies in [(1, 100_000, 5), (10**19, 80_000, 1), (f("add", 1, 1), 24_000, 2)]:
        batch = [request(1, "sum", [term] * count)] * copies + [request(2, "add", 2, 3)]
        client.send(*[batch] * 4)
        replies = [reply for _ in range(4) for reply in client.reply()]
        results = Counter(reply.get("result") or error_code(reply) for reply in replies)
        total = str(value(term) * count)
        assert results["5"] == 4 and results[total] >= 1 and set(results) <= {"5", total, BUSY}


def longest_lines(client):
    """Each line is as long as it may be, and has as many operands as will fit in it."""
    too_wide = request(1, "add", f("factorial", 1), f("sum", [1] * 2_500_000))
    for batch in wide_batch(1), wide_batch(1), [too_wide]:
        client.socket.sendall(packed(batch))
    replies = [reply for _ in range(3) for reply in client.reply()]
    results = Counter(reply.get("result") or error_code(reply) for reply in replies)
    assert results["100000"] >= 25 and results["100000"] + results[BUSY] == 50, results
    assert results[INVALID_PARAMS] == 1, results


def main():
    with server(PORT):
        client = Client()
        largest_formulas(client)
        a_long_series_in_several_calls(client)
        faster_than_one_at_a_time(client)

    with server(PORT + 1, "--max-digits", "40"):
        drawn_formulas(Client(PORT + 1), 40)

    with server(PORT + 2, "--max-digits", "200000", STET_MEMORY="116M"):
        heaviest_formulas(Client(PORT + 2), 200_000)

    with server(PORT + 3, STET_MEMORY="344M"):
        longest_lines(Client(PORT + 3))


main()
