#!/usr/bin/env python3
"""Compares the memory that the built program, $PROGRAM, really takes for a count with its --memory limit."""
from loads import check, huge, measure, side_by_side
from networks import complete, grid, rng, text_of
from peaks import MB

scattered = text_of(grid(6, 6, huge))
check("links", text_of(complete(13)), "count")
check("states", text_of(grid(15, 15)), "count --max-length 30")
check("cells", text_of(grid(8, 8, lambda: rng.randint(1000, 12000))), "count")
check("rows", scattered, "count")
check("blocks' rows", text_of(side_by_side([(0, 1, huge()) for _ in range(200)] for _ in range(50))), "count")
check("runs", text_of(grid(6, 7, huge)), f"count --min-length {15 * 10**14} --max-length {15 * 10**14}")

# A charge that's a little too small only outgrows the allowance under a large limit.
measure("windows", text_of(grid(14, 200)), "count --max-length 30", 900 * MB)
