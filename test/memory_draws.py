#!/usr/bin/env python3
"""Compares the memory that the built program, $PROGRAM, really takes for a draw with its --memory limit.

Each load spends most of its memory on one thing, so that the other charges can't cover for it. They're
held to less than README.md allows, with nothing for their junctions.
"""
from networks import complete, grid, huge, meters, side_by_side, text_of
from peaks import check

far_apart = text_of(grid(6, 6, huge))
ranged_draw = "draw --seed 1 -n 100 --min-length 8000 --max-length 12000"
LOADS = [
    ("groups", far_apart, "draw --seed 1 --min-length 1"),
    ("layers", text_of(grid(11, 11, meters)), f"{ranged_draw} --pass j40"),
    ("large blocks", text_of(side_by_side([complete(11)] * 16)), "draw --seed 1"),
    ("blocks' layers", text_of(side_by_side(grid(10, 10, meters) for _ in range(3))), ranged_draw),
    ("small blocks", text_of([(0, 0, 1)] * 100000), "draw --seed 1"),
    ("suggestions", text_of(grid(6, 6)), "draw --seed 1 -n 500000"),
    ("choices", text_of(grid(2, 3000)), "draw --seed 1 -n 10000 --max-length 20"),
    ("long names", text_of(grid(7, 7)).replace(" j", " " + "j" * 2000), "draw --seed 1 -n 3000"),
]

for name, text, arguments in LOADS:
    check(name, text, arguments, junction_bytes=0)
