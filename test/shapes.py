#!/usr/bin/env python3
"""Checks the memory that the built program, $PROGRAM, takes before its search has charged for much."""
from networks import grid, rng, text_of, wheel
from peaks import MB, measure

assert measure("lone junctions", "".join(f"junction j{at}\n" for at in range(500000)), "count", MB)
measure("a long ladder", text_of(grid(2, 100000)), "count", MB)
measure("a hub", text_of(wheel(6000)), "count", MB)

# Each has about this many junctions, in one block or many.
SHAPES = {
    "ring": lambda size: [(at, (at + 1) % size, 1) for at in range(size)],
    "ladder": lambda size: grid(2, size // 2),
    "strip": lambda size: grid(5, size // 5),
    "rings of one trail": lambda size: [(at, at, 1) for at in range(size)],
    "doubled path": lambda size: [(at // 2, at // 2 + 1, 1) for at in range(2 * size - 2)],
}

# A hub has a trail to every junction or every other one.
for name, shape in SHAPES.items():
    for hubs in range(3):
        size = 10 * rng.randint(600, 1200)
        spokes = [(size + hub, at, 1) for hub in range(hubs) for at in range(0, size, rng.randint(1, 2))]
        arguments = rng.choice(["count", "draw --seed 1", "draw --seed 1 --pass j0 --max-length 8"])
        limit = rng.randint(MB, 8 * MB)
        measure(f"{name} of {size} with {hubs} hubs", text_of(shape(size) + spokes), arguments, limit)
