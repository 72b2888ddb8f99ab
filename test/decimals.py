#!/usr/bin/env python3
"""Checks the built server's decimals at their largest, and how they're sized."""
from exact import power
from harness import PORT, TOO_LARGE, Client, error_code, f, server


def largest_decimals(client):
    zeros = "0" * 999_999
    assert client.call("add", "1e999999", "-0.1e1") == "9" * 999_999
    assert client.call("multiply", "1e-999999", 3) == f"3/1{zeros}"
    assert client.call("power", "0." + "7" * 3_999_998, 0) == "1"
    assert client.call("sum", [19.99] * 100_000) == "1999000"

    answer = client.call("root", 2, 2, 999_999)["root"]
    assert client.call("root", answer, 1, 999_999) == {"root": answer, "exact": True}


def sized_as_written(client):
    assert error_code(client.ask(f("power", "0.5", 2_000_000))) == TOO_LARGE
    assert error_code(client.ask(f("power", "1000/1000", 400_000))) == TOO_LARGE

    denominator = str(power(2, 2_000_000))
    assert len(denominator) == 602_060
    assert client.call("power", "1/2", 2_000_000) == f"1/{denominator}"
    assert client.call("power", "1000/1000", 300_000) == "1"


def a_long_column(client):
    """The terms' denominators multiply in the estimate, but a root is sized by its value."""
    third = 0.3333333333333333
    assert client.call("sum", [third] * 62_000) == "103333333333333323/5000000000000"

    too_long = f("sum", [third] * 62_500)
    assert error_code(client.ask(too_long)) == TOO_LARGE
    assert client.call("root", too_long, 1, 2) == {"root": "20833.33", "exact": False}


with server(PORT):
    largest_decimals(Client())
    sized_as_written(Client())
    a_long_column(Client())
