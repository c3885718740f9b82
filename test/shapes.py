#!/usr/bin/env python3
"""Checks the memory that the built program, $PROGRAM, takes before its search has charged for much."""
from networks import grid, text_of, wheel
from peaks import MB, measure

assert measure("lone junctions", "".join(f"junction j{at}\n" for at in range(500000)), "count", MB)
measure("a long ladder", text_of(grid(2, 100000)), "count", MB)
measure("a hub", text_of(wheel(6000)), "count", MB)
