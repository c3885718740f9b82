#!/usr/bin/env python3
"""Compares the memory that the built program, $PROGRAM, really takes for a count with its --memory limit.

Each load spends most of its memory on one thing, so that the other charges can't cover for it. They're
held to less than README.md allows, with nothing for their junctions.
"""
from networks import complete, grid, huge, rng, side_by_side, text_of
from peaks import MB, check, measure

far_apart = text_of(grid(6, 6, huge))
LOADS = [
    ("links", text_of(complete(13)), "count"),
    ("states", text_of(grid(15, 15)), "count --max-length 30"),
    ("cells", text_of(grid(8, 8, lambda: rng.randint(1000, 12000))), "count"),
    ("rows", far_apart, "count"),
    ("blocks' rows", text_of(side_by_side([(0, 1, huge()) for _ in range(200)] for _ in range(50))), "count"),
    ("runs", text_of(grid(6, 7, huge)), f"count --min-length {15 * 10**14} --max-length {15 * 10**14}"),
]

for name, text, arguments in LOADS:
    check(name, text, arguments, junction_bytes=0)

# A charge that's a little too small only outgrows the allowance under a large limit.
measure("windows", text_of(grid(14, 200)), "count --max-length 30", 900 * MB, junction_bytes=0)
