#!/usr/bin/env python3
"""Checks that the built server answers other connections while it reads a 5 MB batch."""
import time
from concurrent.futures import ThreadPoolExecutor

from harness import PORT, Client, packed, server
from samples import wide_batch


def quick_calls_during_a_long_line():
    """The line takes about 0.5 s to read. The best of three allows for a busy machine."""
    sender, other = Client(), Client()
    line = packed(wide_batch(1))

    def send_line():
        started = time.monotonic()
        sender.socket.sendall(line)
        assert sender.call("add", 1, 2) == "3"
        return time.monotonic() - started

    shares = []
    with ThreadPoolExecutor(1) as pool:
        for _ in range(3):
            reading, longest = pool.submit(send_line), 0
            while not reading.done():
                sent = time.monotonic()
                assert other.call("add", 1, 2) == "3"
                longest = max(longest, time.monotonic() - sent)
            shares.append(longest / reading.result())
            assert [reply["result"] for reply in sender.reply()] == ["100000"] * 25
    assert min(shares) < 0.2, shares


with server(PORT):
    quick_calls_during_a_long_line()
