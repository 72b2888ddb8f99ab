#!/usr/bin/env python3
"""Checks that the built server has the memory for every connection that it lets in."""
from concurrent.futures import ThreadPoolExecutor

from harness import BUSY, FULL, PORT, Client, error_code, f, packed, request, server
from samples import ones

LIMIT = 200_000


def check_answered(replies):
    assert "result" in replies[0]
    assert all("result" in reply or error_code(reply) == BUSY for reply in replies)


def batch_of_the_largest_fractions():
    with server(PORT, "--max-digits", str(LIMIT), STET_MEMORY="116M"):
        client = Client()
        client.send([request(1, "power", "10/9", LIMIT - 1)] * 100)
        check_answered(client.reply())


def all_the_clients_that_fit():
    """Each has an address of its own, since a listener may keep places for new addresses."""
    clients = []
    while True:
        client = Client(address=f"127.0.0.{len(clients) + 1}")
        if error_code(client.ask(f("add", 2, 3))) == FULL:
            return clients
        clients.append(client)


def every_connection_full(call):
    """Each client asks for more than it has room for, and all of the answers wait at once."""

    def ask(client):
        client.send([call] * 100)
        while client.lines.peek(1).startswith(b"{"):
            assert client.message()["method"] == "progress"

    with server(PORT, "--max-digits", str(LIMIT), STET_MEMORY="348M"):
        clients = all_the_clients_that_fit()
        assert len(clients) >= 3
        with ThreadPoolExecutor(len(clients)) as pool:
            list(pool.map(ask, clients))
        for client in clients:
            check_answered(client.reply())


def too_little_memory_for_a_connection():
    with server(PORT, STET_MEMORY="180M"):
        assert all_the_clients_that_fit() == []


def every_connection_reading(memory, count):
    """With the least memory that lets them in, each sends the costliest lines until it's full."""
    line = packed([ones(1, 12_000)] * 43 + [request(2, "add", 2, 3)])

    def ask(client):
        client.socket.sendall(line * 4)
        return [client.reply() for _ in range(4)]

    with server(PORT, "--max-digits", "10", STET_MEMORY=memory):
        clients = all_the_clients_that_fit()
        assert len(clients) == count
        with ThreadPoolExecutor(count) as pool:
            for batches in pool.map(ask, clients):
                assert all(len(batch) == 44 and batch[-1]["result"] == "5" for batch in batches)
                sums = [reply for batch in batches for reply in batch[:-1]]
                assert {sum.get("result") or error_code(sum) for sum in sums} == {"12000", BUSY}


def main():
    too_little_memory_for_a_connection()
    every_connection_reading("59M", 1)
    every_connection_reading("177M", 3)
    batch_of_the_largest_fractions()
    every_connection_full(request(1, "power", 10, LIMIT - 1))
    every_connection_full(request(1, "power", "10/9", LIMIT - 1))
    every_connection_full(request(1, "root", "1/3", 1, LIMIT - 1))
    every_connection_full(request("i" * 18_000, "factorial", 47_000))


main()
