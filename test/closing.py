#!/usr/bin/env python3
"""Checks what the built server does when a client closes its socket, or only its sending side."""
import socket
import time
from concurrent.futures import ThreadPoolExecutor
from decimal import MAX_EMAX, MAX_PREC, Context, Decimal

from harness import PORT, Client, packed, request, server

FULL = -32000
EXACT = Context(prec=MAX_PREC, Emax=MAX_EMAX)


def sum_of_factorials(numbers):
    terms = [{"method": "factorial", "params": [n]} for n in numbers]
    return {**request(1, "sum"), "params": [terms]}


LONG_SUM = sum_of_factorials(range(190_001, 200_001))
HUGE_POWER = {"method": "power", "params": [{"method": "power", "params": [7, 47_000_000]}, 0]}


def is_let_in(port):
    client = Client(port)
    client.send(request(0, "add", 1, 2))
    reply = client.reply()
    client.close()
    assert reply.get("result") == "3" or reply["error"]["code"] == FULL
    return "result" in reply


def check_place_is_freed(port):
    deadline = time.monotonic() + 5
    while not is_let_in(port):
        assert time.monotonic() < deadline
        time.sleep(0.1)


def gone_after(sent, port=PORT, digits=1_000_000, memory="344M"):
    """The server has the memory for just one connection."""
    with server(port, "--max-digits", str(digits), STET_MEMORY=memory):
        client = Client(port)
        client.socket.sendall(sent)
        time.sleep(0.2)
        assert not is_let_in(port)
        client.close()
        check_place_is_freed(port)


def gone_at_any_point():
    """Whatever it was waiting for, and whatever it was in the middle of sending."""
    calls = [packed(LONG_SUM), packed([request(2, "add", 1, 2)] + [LONG_SUM] * 5)]
    endings = [b"", b'{"jsonrpc":', packed(LONG_SUM)[:-1], b" " * 6_000_000]
    with ThreadPoolExecutor(len(endings)) as pool:
        for call in calls:
            list(pool.map(gone_after, [call + end for end in endings], range(PORT, PORT + 4)))

    longest_steps = packed({**request(1, "sum"), "params": [[HUGE_POWER] * 1000]})
    gone_after(longest_steps, digits=10_000_000, memory="3G")


def product(low, high):
    if low == high:
        return Decimal(low)
    middle = (low + high) // 2
    return EXACT.multiply(product(low, middle), product(middle + 1, high))


def still_reading_during_a_long_sum():
    with server(PORT):
        client, started, percents = Client(), time.monotonic(), []
        client.send(sum_of_factorials([200_000] * 300))
        client.socket.shutdown(socket.SHUT_WR)
        while "method" in (message := client.message()):
            percents.append(message["params"]["percent"])
        seconds = time.monotonic() - started
        assert client.lines.read() == b""

    assert message["result"] == str(EXACT.multiply(product(1, 200_000), 300))
    assert percents == sorted(percents) and percents[-1] < 100
    assert len(percents) - len(set(percents)) <= seconds


gone_after(packed(LONG_SUM))
gone_at_any_point()
still_reading_during_a_long_sum()
