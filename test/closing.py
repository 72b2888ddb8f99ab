#!/usr/bin/env python3
"""Checks what the built server does when a client closes its socket, or only its sending side."""
import socket
import time
from concurrent.futures import ThreadPoolExecutor

from exact import product
from harness import FULL, PORT, Client, error_code, f, packed, request, server
from samples import sum_of_factorials

LONG_SUM = sum_of_factorials(1, range(190_001, 200_001))
HUGE_POWER = f("power", f("power", 7, 47_000_000), 0)


def is_let_in(port):
    client = Client(port)
    reply = client.ask(f("add", 1, 2))
    client.close()
    assert reply.get("result") == "3" or error_code(reply) == FULL
    return "result" in reply


def check_place_is_freed(port):
    deadline = time.monotonic() + 5
    while not is_let_in(port):
        assert time.monotonic() < deadline
        time.sleep(0.1)


def gone_after(sent, port=PORT, digits=1_000_000, memory="344M"):
    """The server has the memory for just one connection."""
    with server(port, "--max-digits", str(digits), STET_MEMORY=memory):
        client = Client(port)
        client.socket.sendall(sent)
        time.sleep(0.2)
        assert not is_let_in(port)
        client.close()
        check_place_is_freed(port)


def gone_at_any_point():
    """Whatever it was waiting for, and whatever it was in the middle of sending."""
    calls = [packed(LONG_SUM), packed([request(2, "add", 1, 2)] + [LONG_SUM] * 5)]
    endings = [b"", b'{"jsonrpc":', packed(LONG_SUM)[:-1], b" " * 6_000_000]
    with ThreadPoolExecutor(len(endings)) as pool:
        for call in calls:
            list(pool.map(gone_after, [call + end for end in endings], range(PORT, PORT + 4)))

    longest_steps = packed(request(1, "sum", [HUGE_POWER] * 1000))
    gone_after(longest_steps, digits=10_000_000, memory="3G")


def still_reading_during_a_long_sum():
    with server(PORT):
        client, started, percents = Client(), time.monotonic(), []
        client.send(sum_of_factorials(1, [200_000] * 300))
        client.socket.shutdown(socket.SHUT_WR)
        while "method" in (message := client.message()):
            percents.append(message["params"]["percent"])
        seconds = time.monotonic() - started
        assert client.lines.read() == b""

    assert message["result"] == str(product(1, 200_000) * 300)
    assert percents == sorted(percents) and percents[-1] < 100
    assert len(percents) - len(set(percents)) <= seconds


gone_after(packed(LONG_SUM))
gone_at_any_point()
still_reading_during_a_long_sum()
