#!/usr/bin/env python3
"""Checks the built server under the heaviest loads that it accepts."""
from harness import PORT, Client, request, server

LIMIT = 200_000
BUSY = -32001


def check_answered(replies):
    assert "result" in replies[0]
    assert all("result" in reply or reply["error"]["code"] == BUSY for reply in replies)


def batch_of_the_largest_fractions():
    with server(PORT, "--max-digits", str(LIMIT), STET_MEMORY="100M"):
        client = Client()
        client.send([request(1, "power", "10/9", LIMIT - 1)] * 100)
        check_answered(client.reply())


batch_of_the_largest_fractions()
