#!/usr/bin/env python3
"""Checks that the built server reads a line as fast when its connection has many calls waiting."""
import time

from harness import PORT, Client, request, server


def long_id(number):
    """These differ only at the end, so they're slow to tell apart."""
    return f"{number:04900}"


def check_time_is_its_own(batch):
    """All connections wait while a line is read, so the calls already waiting mustn't slow it."""

    def best_time(client):
        times = []
        for _ in range(5):
            client.send(batch)
            sent = time.monotonic()
            assert len(client.reply()) == len(batch)
            times.append(time.monotonic() - sent)
        return min(times)

    with server(PORT, "--max-digits", "10000000"):
        client = Client()
        alone = best_time(client)
        client.send([request(long_id(i), "root", 2, 4, 150_000) for i in range(1000)])
        assert client.call("add", 2, 3) == "5"
        crowded = best_time(client)
        assert crowded < 5 * alone + 0.05, (alone, crowded)
        client.close()


check_time_is_its_own([request(1, "cancel", long_id(1000))] * 1000)
for method, params in [("cancel", ["other"]), ("add", [2, 3]), ("divide", [1, 0])]:
    check_time_is_its_own([request(long_id(i), method, *params) for i in range(1000)])
check_time_is_its_own([request(i, "cancel", long_id(1000 + i)) for i in range(1000)])
