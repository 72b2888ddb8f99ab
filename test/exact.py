"""Arithmetic on a million digits, where Python's ints take too long to convert to text.

Importing this makes all Decimals exact: an operation that would round raises instead.
"""
import decimal
from decimal import Decimal

decimal.DefaultContext.prec = decimal.MAX_PREC
decimal.DefaultContext.Emax = decimal.MAX_EMAX
decimal.DefaultContext.traps[decimal.Inexact] = True
decimal.setcontext(decimal.Context())


def power(base, exponent):
    return Decimal(base) ** exponent


def product(low, high):
    """Multiplies the whole numbers from `low` to `high`."""
    if low == high:
        return Decimal(low)
    middle = (low + high) // 2
    return product(low, middle) * product(middle + 1, high)
