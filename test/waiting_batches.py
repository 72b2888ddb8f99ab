#!/usr/bin/env python3
"""Checks that the built server has the memory for the batches that it keeps waiting."""
import sys
from concurrent.futures import ThreadPoolExecutor
from math import isqrt

from harness import PORT, Client, packed, request, server

BUSY = -32001
NOTIFICATION = {"jsonrpc": "2.0", "method": "add", "params": [1, 2]}
WIDE_BATCH = [{**request("wide", "sum"), "params": [[1] * 100_000]}] * 25

if hasattr(sys, "set_int_max_str_digits"):
    sys.set_int_max_str_digits(0)


def exchange(client, lines):
    """Reads while it writes, and returns a reply for each line."""
    with ThreadPoolExecutor(1) as pool:
        pool.submit(client.socket.sendall, b"".join(lines))
        return [client.reply() for _ in lines]


def is_busy(reply):
    return reply.get("error", {}).get("code") == BUSY


def notifications_beside_a_fraction():
    powers = [{"method": "power", "params": params} for params in ([3, 15_000], [2, 24_000])]
    line = packed([{**request(1, "divide"), "params": powers}] + [NOTIFICATION] * 999)
    fraction = f"{3**15_000}/{2**24_000}"

    with server(PORT, "--max-digits", "100000", STET_MEMORY="88M"):
        client = Client()
        for [reply] in exchange(client, [line] * 1000):
            assert reply["id"] == 1 and (is_busy(reply) or reply["result"] == fraction)
        assert client.call("add", 1, 2) == "3"


def notifications_and_then_the_longest_lines():
    lines = [packed(request("long", "root", 2, 4, 999_999))] * 2
    lines += [packed([request("short", "root", 2, 2, 10_000)] + [NOTIFICATION] * 999)] * 950
    lines += [packed(WIDE_BATCH)] * 5
    short = {"root": f"1.{str(isqrt(2 * 10**20_000))[1:]}", "exact": False}

    with server(PORT, STET_MEMORY="344M"):
        answers = exchange(Client(), lines)

    replies = [reply for one in answers for reply in (one if isinstance(one, list) else [one])]
    assert sorted(reply["id"] for reply in replies) == ["long"] * 2 + ["short"] * 950 + ["wide"] * 125
    for reply in replies:
        if reply["id"] == "long":
            assert is_busy(reply) or len(reply["result"]["root"]) == 1_000_001
        else:
            assert is_busy(reply) or reply["result"] == {"short": short, "wide": "100000"}[reply["id"]]


notifications_beside_a_fraction()
notifications_and_then_the_longest_lines()
