#!/usr/bin/env python3
"""Checks what the built server does when a client closes its socket, or only its sending side."""
import socket
import time
from decimal import MAX_EMAX, MAX_PREC, Context, Decimal

from harness import PORT, Client, request, server

FULL = -32000
EXACT = Context(prec=MAX_PREC, Emax=MAX_EMAX)


def sum_of_factorials(numbers):
    terms = [{"method": "factorial", "params": [n]} for n in numbers]
    return {**request(1, "sum"), "params": [terms]}


def is_let_in():
    client = Client()
    client.send(request(0, "add", 1, 2))
    reply = client.reply()
    client.close()
    assert reply.get("result") == "3" or reply["error"]["code"] == FULL
    return "result" in reply


def check_place_is_freed():
    deadline = time.monotonic() + 5
    while not is_let_in():
        assert time.monotonic() < deadline
        time.sleep(0.1)


def gone_during_a_long_sum():
    with server(PORT, STET_MEMORY="344M"):
        client = Client()
        client.send(sum_of_factorials(range(190_001, 200_001)))
        time.sleep(0.2)
        client.close()
        check_place_is_freed()


def product(low, high):
    if low == high:
        return Decimal(low)
    middle = (low + high) // 2
    return EXACT.multiply(product(low, middle), product(middle + 1, high))


def still_reading_during_a_long_sum():
    with server(PORT):
        client, started, percents = Client(), time.monotonic(), []
        client.send(sum_of_factorials([200_000] * 300))
        client.socket.shutdown(socket.SHUT_WR)
        while "method" in (message := client.message()):
            percents.append(message["params"]["percent"])
        seconds = time.monotonic() - started
        assert client.lines.read() == b""

    assert message["result"] == str(EXACT.multiply(product(1, 200_000), 300))
    assert percents == sorted(percents) and percents[-1] < 100
    assert len(percents) - len(set(percents)) <= seconds


gone_during_a_long_sum()
still_reading_during_a_long_sum()
