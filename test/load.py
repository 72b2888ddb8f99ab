#!/usr/bin/env python3
"""Checks the built server under the heaviest loads that it accepts."""
from concurrent.futures import ThreadPoolExecutor

from harness import PORT, Client, request, server

LIMIT = 200_000
FULL, BUSY = -32000, -32001


def check_answered(replies):
    assert "result" in replies[0]
    assert all("result" in reply or reply["error"]["code"] == BUSY for reply in replies)


def batch_of_the_largest_fractions():
    with server(PORT, "--max-digits", str(LIMIT), STET_MEMORY="100M"):
        client = Client()
        client.send([request(1, "power", "10/9", LIMIT - 1)] * 100)
        check_answered(client.reply())


def all_the_clients_that_fit():
    clients = []
    while True:
        client = Client()
        client.send(request(0, "add", 2, 3))
        if client.reply().get("error", {}).get("code") == FULL:
            return clients
        clients.append(client)


def every_connection_full(call):
    """Each client asks for more than it has room for, and all of the answers wait at once."""

    def ask(client):
        client.send([call] * 100)
        while client.lines.peek(1).startswith(b"{"):
            assert client.message()["method"] == "progress"

    with server(PORT, "--max-digits", str(LIMIT), STET_MEMORY="150M"):
        clients = all_the_clients_that_fit()
        assert len(clients) >= 3
        with ThreadPoolExecutor(len(clients)) as pool:
            list(pool.map(ask, clients))
        for client in clients:
            check_answered(client.reply())


def main():
    batch_of_the_largest_fractions()
    every_connection_full(request(1, "power", 10, LIMIT - 1))
    every_connection_full(request(1, "power", "10/9", LIMIT - 1))
    every_connection_full(request(1, "root", "1/3", 1, LIMIT - 1))
    every_connection_full(request("i" * 18_000, "factorial", 47_000))


main()
