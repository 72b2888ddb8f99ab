#!/usr/bin/env python3
"""Checks that the built server has the memory for the batches that it keeps waiting."""
import random
from collections import Counter
from concurrent.futures import ThreadPoolExecutor
from math import isqrt

from harness import BUSY, PORT, Client, error_code, f, packed, request, server
from samples import ones, wide_batch

NOTIFICATION = {"jsonrpc": "2.0", "method": "add", "params": [1, 2]}
FRACTION = request(1, "divide", f("power", 3, 15_000), f("power", 2, 24_000))


def exchange(client, lines):
    """Reads while it writes, and returns a reply for each line."""
    with ThreadPoolExecutor(1) as pool:
        pool.submit(client.socket.sendall, b"".join(lines))
        return [client.reply() for _ in lines]


def is_busy(reply):
    return error_code(reply) == BUSY


def notifications_beside_a_fraction():
    line = packed([FRACTION] + [NOTIFICATION] * 999)
    right = f"{3**15_000}/{2**24_000}"

    with server(PORT, "--max-digits", "100000", STET_MEMORY="88M"):
        client = Client()
        for [reply] in exchange(client, [line] * 1000):
            assert reply["id"] == 1 and (is_busy(reply) or reply["result"] == right)
        assert client.call("add", 1, 2) == "3"


def notifications_and_then_the_longest_lines():
    lines = [packed(request("long", "root", 2, 4, 999_999))] * 2
    lines += [packed([request("short", "root", 2, 2, 10_000)] + [NOTIFICATION] * 999)] * 950
    lines += [packed(wide_batch("wide"))] * 5
    short = {"root": f"1.{str(isqrt(2 * 10**20_000))[1:]}", "exact": False}

    with server(PORT, STET_MEMORY="344M"):
        answers = exchange(Client(), lines)

    replies = [reply for one in answers for reply in (one if isinstance(one, list) else [one])]
    assert Counter(reply["id"] for reply in replies) == {"long": 2, "short": 950, "wide": 125}
    for reply in [reply for reply in replies if not is_busy(reply)]:
        if reply["id"] == "long":
            assert len(reply["result"]["root"]) == 1_000_001
        else:
            assert reply["result"] == (short if reply["id"] == "short" else "100000")


# The kinds of message that a batch can hold beside its long call.
NOTIFICATIONS = [NOTIFICATION, {"jsonrpc": "2.0", "method": "cancel", "params": ["nothing"]}]
QUICK_CALLS = [request(2, "add", 1, 2), request(2, "power", 10, 50), request(2, "cancel", "none")]
BAD_CALLS = [request(2, "factorial", 10**15), request(2, "add", 1, {"method": "f"})]


def any_mix_and_then_the_longest_lines(mix):
    """With the least memory that lets it in, a connection fills its room, and then reads on."""
    lines = [packed([FRACTION] + mix)] * 600
    lines += [packed([ones("wide", 100_000)] * 7)] * 2 + [packed([request("stop", "cancel", 1)])]

    with server(PORT, "--max-digits", "100000", STET_MEMORY="88M"):
        answers = exchange(Client(), lines)

    assert [answer for answer in answers if not isinstance(answer, list)] == []
    ids = [1] + [message["id"] for message in mix if "id" in message]
    assert sum([reply["id"] for reply in answer] == ids for answer in answers) == 600
    assert sum(len(answer) == 7 and answer[0]["id"] == "wide" for answer in answers) == 2


notifications_beside_a_fraction()
notifications_and_then_the_longest_lines()
for kinds in NOTIFICATIONS, BAD_CALLS, NOTIFICATIONS + QUICK_CALLS + BAD_CALLS:
    any_mix_and_then_the_longest_lines(random.Random(0).choices(kinds, k=999))
