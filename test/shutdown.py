#!/usr/bin/env python3
"""Stops the built server while it's taking in many connections' lines."""
import json
import time
from concurrent.futures import ThreadPoolExecutor

from harness import PORT, SHUTTING_DOWN, Client, error_code, packed, request, server
from samples import ones, sum_of_factorials, wide_batch

MAX_DELAY = 0.6  # NOTES.md says about 0.5 s.
LONG_SUM = sum_of_factorials(1, [200_000] * 100)


def is_shutdown_error(reply):
    return error_code(reply) == SHUTTING_DOWN


def replies_until_closed(client):
    """Returns each with the time that it came."""
    lines = [(time.monotonic(), line) for line in client.lines if b'"progress"' not in line[:40]]
    client.close()
    return lines


def stop_during(batch, result, connections, copies=1, delay=0.3):
    """Each connection has a long call waiting, and then sends the batch."""
    with server(PORT, is_timed=True, STET_MEMORY="16G") as process:
        clients = [Client() for _ in range(connections)]
        for client in clients:
            client.send(LONG_SUM)
            assert client.call("add", 1, 2) == "3"

        with ThreadPoolExecutor(2 * connections) as pool:
            reading, lines = pool.map(replies_until_closed, clients), packed(batch) * copies
            list(pool.map(lambda client: client.socket.sendall(lines), clients))
            time.sleep(delay)
            stopped = time.monotonic()
            process.terminate()
            heard = list(reading)

    for lines in heard:
        answers = [(at, json.loads(line)) for at, line in lines]
        singles = [(at, answer) for at, answer in answers if isinstance(answer, dict)]
        [delay] = [at - stopped for at, reply in singles if reply["id"] == 1]
        assert delay < MAX_DELAY, delay
        assert all(is_shutdown_error(reply) for _, reply in singles), singles
        assert [reply["id"] for _, reply in singles].count(None) == len(singles) - 1

        assert len(answers) == 1 + copies
        for replies in [answer for _, answer in answers if isinstance(answer, list)]:
            assert [reply["id"] for reply in replies] == [call["id"] for call in batch]
            assert all(is_shutdown_error(reply) or reply["result"] == result for reply in replies)


stop_during(wide_batch(2), "100000", 12)

# Lines may also be waiting behind a long line, for a permit, or for their quick calls.
two = {"root": "2." + "0" * 200, "exact": True}
for delay in 0, 0.2:
    stop_during([ones(2, 100_000)] * 3, "100000", 12, 3, delay)
    stop_during([ones(2, 100_000)], "100000", 40, 4, delay)
    stop_during([request(2, "root", 8, 3, 200)] * 1000, two, 40, 4, delay)
