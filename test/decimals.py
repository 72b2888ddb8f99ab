#!/usr/bin/env python3
"""Checks the built server's decimals at their largest."""
from decimal import MAX_EMAX, MAX_PREC, Context

from harness import PORT, Client, request, server

TOO_LARGE = 2


def largest_decimals(client):
    zeros = "0" * 999_999
    assert client.call("add", "1e999999", "-0.1e1") == "9" * 999_999
    assert client.call("multiply", "1e-999999", 3) == f"3/1{zeros}"
    assert client.call("power", "0." + "7" * 3_999_998, 0) == "1"
    client.send({**request(0, "sum"), "params": [[19.99] * 100_000]})
    assert client.reply()["result"] == "1999000"

    answer = client.call("root", 2, 2, 999_999)["root"]
    assert client.call("root", answer, 1, 999_999) == {"root": answer, "exact": True}


def sized_as_written(client):
    for base, exponent in ("0.5", 2_000_000), ("1000/1000", 400_000):
        client.send(request(0, "power", base, exponent))
        assert client.reply()["error"]["code"] == TOO_LARGE

    denominator = str(Context(prec=MAX_PREC, Emax=MAX_EMAX).power(2, 2_000_000))
    assert len(denominator) == 602_060
    assert client.call("power", "1/2", 2_000_000) == f"1/{denominator}"
    assert client.call("power", "1000/1000", 300_000) == "1"


def a_long_column(client):
    """The terms' denominators multiply in the estimate, but a root is sized by its value."""
    third = 0.3333333333333333
    client.send({**request(0, "sum"), "params": [[third] * 62_000]})
    assert client.reply()["result"] == "103333333333333323/5000000000000"

    too_long = {"method": "sum", "params": [[third] * 62_500]}
    client.send({**request(0, "sum"), **too_long})
    assert client.reply()["error"]["code"] == TOO_LARGE
    client.send({**request(0, "root"), "params": [too_long, 1, 2]})
    assert client.reply()["result"] == {"root": "20833.33", "exact": False}


with server(PORT):
    largest_decimals(Client())
    sized_as_written(Client())
    a_long_column(Client())
