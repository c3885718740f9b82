"""What memory_counts.py and memory_draws.py share.

Each of their cases spends most of its memory on one thing, so that the other charges can't cover for it.
"""
import peaks
from networks import rng


def measure(name, text, arguments, limit):
    """These loads are held to less than README.md allows, with nothing for their junctions."""
    return peaks.measure(name, text, arguments, limit, junction_bytes=0)


def check(name, text, arguments):
    peaks.check(name, lambda limit: measure(name, text, arguments, limit))


def meters():
    return rng.randint(100, 400)


def huge():
    return rng.randint(1, 10**14)


def side_by_side(parts):
    return [(1000 * at + a, 1000 * at + b, length) for at, part in enumerate(parts) for a, b, length in part]
