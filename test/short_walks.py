#!/usr/bin/env python3
"""Checks that the built program, $PROGRAM, answers short walks in a town that's too wide as a whole."""
from networks import count, draw, grid, rng

SIDE = 30

# These are the polygons of each perimeter on a square lattice, from sequence A002931 of the OEIS.
POLYGONS = [1, 2, 7, 28, 124, 588, 2938, 15268, 81826, 449572, 2521270]


def junction(row, column):
    return SIDE * row + column


def check_answered(trails, options):
    counts = count(trails, options)
    lengths = draw(trails, options)
    assert len(lengths) == min(3, sum(counts.values())) and set(lengths) <= counts.keys(), options
    return counts


# Taken diagonal by diagonal, the junctions within reach of these walks leave at most 14 unfinished.
for steps in range(16, 26, 2):
    options = f"--from j{junction(rng.randint(12, 17), rng.randint(12, 17))} --max-length {100 * steps}"
    streets = grid(SIDE, SIDE, lambda: 100)
    expected = {100 * size: size * shapes for size, shapes in zip(range(4, steps + 1, 2), POLYGONS)}
    assert check_answered(streets, options) == expected, options

    # Fewer or longer streets bring nothing more within reach.
    for _ in range(4):
        uneven = [(a, b, length + rng.randint(0, steps % 4 * 4)) for a, b, length in streets]
        options = f"--pass j{junction(rng.randint(6, 23), rng.randint(6, 23))} --max-length {100 * steps}"
        check_answered(rng.sample(uneven, len(streets) - rng.choice([0, 5, 20, 100])), options)
