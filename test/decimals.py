#!/usr/bin/env python3
"""Checks the built server's decimals at their largest."""
from harness import PORT, Client, request, server


def largest_decimals(client):
    zeros = "0" * 999_999
    assert client.call("add", "1e999999", "-0.1e1") == "9" * 999_999
    assert client.call("multiply", "1e-999999", 3) == f"3/1{zeros}"
    assert client.call("power", "0." + "7" * 3_999_998, 0) == "1"
    client.send({**request(0, "sum"), "params": [[19.99] * 100_000]})
    assert client.reply()["result"] == "1999000"

    answer = client.call("root", 2, 2, 999_999)["root"]
    assert client.call("root", answer, 1, 999_999) == {"root": answer, "exact": True}


with server(PORT):
    largest_decimals(Client())
