#!/usr/bin/env python3
"""Times quick calls while the built server takes in other connections' lines."""
import multiprocessing
import threading
import time
from concurrent.futures import ThreadPoolExecutor
from contextlib import contextmanager

from harness import PORT, Client, packed, request, server
from samples import ones, wide_batch

MAX_WAIT = 0.15  # NOTES.md says about 0.1 s.
ADD = request(1, "add", 1, 2)

processes = multiprocessing.get_context("fork")


def results(reply):
    return [each["result"] for each in (reply if isinstance(reply, list) else [reply])]


def keep_asking(message, result, reconnects, is_ready, is_over):
    client, longest = Client(), 0
    while not is_over.wait(0.002):
        sent = time.monotonic()
        if reconnects:
            client.close()
            client = Client()
        client.send(message)
        assert set(results(client.reply())) == {result}
        longest = max(longest, time.monotonic() - sent)
        is_ready.set()
    assert longest < MAX_WAIT, longest


@contextmanager
def timing(message=ADD, result="3", reconnects=False):
    """Sends it again and again, from a process that the senders' threads can't hold up."""
    is_ready, is_over = processes.Event(), processes.Event()
    args = (message, result, reconnects, is_ready, is_over)
    asker = processes.Process(target=keep_asking, args=args)
    asker.start()
    try:
        assert is_ready.wait(10)
        yield
    finally:
        is_over.set()
        asker.join()
    assert asker.exitcode == 0


def send_from_all(clients, message, copies=1):
    """Sends from each of them at once, and returns all of the replies."""
    lines, all_ready = packed(message) * copies, threading.Barrier(len(clients))

    def exchange(client):
        assert client.call("add", 1, 2) == "3"
        all_ready.wait()
        client.socket.sendall(lines)
        return [client.reply() for _ in range(copies)]

    with ThreadPoolExecutor(len(clients)) as pool:
        return [reply for replies in pool.map(exchange, clients) for reply in replies]


def forty_formulas_and_forty_batches():
    with server(PORT, is_timed=True, STET_MEMORY="16G"), timing():
        clients = [Client() for _ in range(40)]
        for reply in send_from_all(clients, ones(1, 100_000)):
            assert reply["result"] == "100000"
        for reply in send_from_all(clients, [request(1, "root", "1.05", 12, 100)] * 1000):
            assert [result["root"][:12] for result in results(reply)] == ["1.0040741237"] * 1000


def wide_batches_beside_old_and_new_connections():
    """Each takes about 0.5 s to read. Its sender's next call then passes it too."""
    line = packed(wide_batch(1))
    with server(PORT, is_timed=True), timing(), timing(reconnects=True):
        for _ in range(6):
            client = Client()
            client.socket.sendall(line)
            assert client.call("add", 1, 2) == "3"
            assert results(client.reply()) == ["100000"] * 25
            client.close()


# Each way that a line can take time, with how many copies of it a connection sends in a row.
LOADS = {
    "short formulas": (ones(1, 5000), 3),
    "wide formulas": (ones(1, 60_000), 1),
    "lines that are read with pauses": ([ones(1, 70_000)] * 2, 1),
    "the slowest quick calls": (request(1, "power", "7/3", 3000), 20),
    "batches of quick calls": ([request(1, "root", 2, 3, 200)] * 1000, 1),
    "long batches of quick calls": ([request("i" * 300, "root", 2, 3, 200)] * 1000, 1),
    "batches of bad calls": ([7] * 1000, 5),
    "batches of cancels": ([request("a", "factorial", 2000), request(2, "cancel", "a")] * 500, 1),
}


def quick_calls_of_any_size_under(name):
    message, copies = LOADS[name]
    print(name, flush=True)
    with (
        server(PORT, "--max-digits", "20000", is_timed=True, STET_MEMORY="16G"),
        timing(),
        timing(reconnects=True),
        timing([ADD] * 50),
        timing(request(1, "subtract", "9" * 3000, "9" * 3000), "0"),
    ):
        send_from_all([Client() for _ in range(60)], message, copies)


forty_formulas_and_forty_batches()
wide_batches_beside_old_and_new_connections()
for name in LOADS:
    quick_calls_of_any_size_under(name)
