#!/usr/bin/env python3
"""Compares the memory that the built program, $PROGRAM, really takes with its --memory limit.

    PROGRAM=tmp/loops slow/memory.py

It takes over a minute, so the gate doesn't run it.
"""
import os
import sys

sys.path.insert(0, os.path.join(os.path.dirname(__file__), "..", "test"))
import peaks
from networks import complete, grid, rng, text_of
from peaks import MB


def measure(name, text, arguments, limit):
    """These loads are held to less than README.md allows, with nothing for their junctions."""
    return peaks.measure(name, text, arguments, limit, junction_bytes=0)


def check(name, text, arguments):
    peaks.check(name, lambda limit: measure(name, text, arguments, limit))


def meters():
    return rng.randint(100, 400)


def huge():
    return rng.randint(1, 10**14)


def side_by_side(parts):
    return [(1000 * at + a, 1000 * at + b, length) for at, part in enumerate(parts) for a, b, length in part]


# Each case spends most of its memory on one thing, so that the other charges can't cover for it.
scattered = text_of(grid(6, 6, huge))
ranged_draw = "draw --seed 1 -n 100 --min-length 8000 --max-length 12000"
check("links", text_of(complete(13)), "count")
check("states", text_of(grid(15, 15)), "count --max-length 30")
check("cells", text_of(grid(8, 8, lambda: rng.randint(1000, 12000))), "count")
check("rows", scattered, "count")
check("blocks' rows", text_of(side_by_side([(0, 1, huge()) for _ in range(200)] for _ in range(50))), "count")
check("runs", text_of(grid(6, 7, huge)), f"count --min-length {15 * 10**14} --max-length {15 * 10**14}")
check("groups", scattered, "draw --seed 1 --min-length 1")
check("layers", text_of(grid(11, 11, meters)), f"{ranged_draw} --pass j40")
check("large blocks", text_of(side_by_side([complete(11)] * 16)), "draw --seed 1")
check("blocks' layers", text_of(side_by_side(grid(10, 10, meters) for _ in range(3))), ranged_draw)
check("small blocks", text_of([(0, 0, 1)] * 100000), "draw --seed 1")
check("suggestions", text_of(grid(6, 6)), "draw --seed 1 -n 500000")
check("choices", text_of(grid(2, 3000)), "draw --seed 1 -n 10000 --max-length 20")
check("long names", text_of(grid(7, 7)).replace(" j", " " + "j" * 2000), "draw --seed 1 -n 3000")

# A charge that's a little too small only outgrows the allowance under a large limit.
measure("windows", text_of(grid(14, 200)), "count --max-length 30", 900 * MB)
