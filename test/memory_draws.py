#!/usr/bin/env python3
"""Compares the memory that the built program, $PROGRAM, really takes for a draw with its --memory limit."""
from loads import check, huge, meters, side_by_side
from networks import complete, grid, text_of

scattered = text_of(grid(6, 6, huge))
ranged_draw = "draw --seed 1 -n 100 --min-length 8000 --max-length 12000"
check("groups", scattered, "draw --seed 1 --min-length 1")
check("layers", text_of(grid(11, 11, meters)), f"{ranged_draw} --pass j40")
check("large blocks", text_of(side_by_side([complete(11)] * 16)), "draw --seed 1")
check("blocks' layers", text_of(side_by_side(grid(10, 10, meters) for _ in range(3))), ranged_draw)
check("small blocks", text_of([(0, 0, 1)] * 100000), "draw --seed 1")
check("suggestions", text_of(grid(6, 6)), "draw --seed 1 -n 500000")
check("choices", text_of(grid(2, 3000)), "draw --seed 1 -n 10000 --max-length 20")
check("long names", text_of(grid(7, 7)).replace(" j", " " + "j" * 2000), "draw --seed 1 -n 3000")
