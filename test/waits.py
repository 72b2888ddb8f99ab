#!/usr/bin/env python3
"""Times quick calls while the built server takes in other connections' lines."""
import multiprocessing
import time
from concurrent.futures import ThreadPoolExecutor
from contextlib import contextmanager

from harness import PORT, Client, packed, request, server

MAX_WAIT = 0.15  # NOTES.md says about 0.1 s.
ADD = request(1, "add", 1, 2)

processes = multiprocessing.get_context("fork")


def ones(count):
    return {**request(1, "sum"), "params": [[1] * count]}


def results(reply):
    return [each["result"] for each in (reply if isinstance(reply, list) else [reply])]


def keep_asking(message, result, is_ready, is_over):
    client, longest = Client(), 0
    while not is_over.wait(0.002):
        sent = time.monotonic()
        client.send(message)
        assert set(results(client.reply())) == {result}
        longest = max(longest, time.monotonic() - sent)
        is_ready.set()
    assert longest < MAX_WAIT, longest


@contextmanager
def timing(message=ADD, result="3"):
    """Sends it again and again, from a process that the senders' threads can't hold up."""
    is_ready, is_over = processes.Event(), processes.Event()
    asker = processes.Process(target=keep_asking, args=(message, result, is_ready, is_over))
    asker.start()
    try:
        assert is_ready.wait(10)
        yield
    finally:
        is_over.set()
        asker.join()
    assert asker.exitcode == 0


def send_from_all(clients, message, copies=1):
    """Sends from each of them at once, and returns all of the replies."""
    lines = packed(message) * copies

    def exchange(client):
        client.socket.sendall(lines)
        return [client.reply() for _ in range(copies)]

    with ThreadPoolExecutor(len(clients)) as pool:
        return [reply for replies in pool.map(exchange, clients) for reply in replies]


def forty_formulas_and_forty_batches():
    with server(PORT, is_timed=True, STET_MEMORY="16G"), timing():
        clients = [Client() for _ in range(40)]
        for reply in send_from_all(clients, ones(100_000)):
            assert reply["result"] == "100000"
        for reply in send_from_all(clients, [request(1, "root", "1.05", 12, 100)] * 1000):
            assert [result["root"][:12] for result in results(reply)] == ["1.0040741237"] * 1000


forty_formulas_and_forty_batches()
