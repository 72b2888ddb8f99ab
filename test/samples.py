"""Heavy requests that several of the scripts send."""
from harness import f, request


def ones(id, count):
    """No other formula has as many operands for its length."""
    return request(id, "sum", [1] * count)


def wide_batch(id):
    """Packed, it's 5 MB, which is nearly the longest line at the default size limit."""
    return [ones(id, 100_000)] * 25


def sum_of_factorials(id, numbers):
    return request(id, "sum", [f("factorial", n) for n in numbers])
