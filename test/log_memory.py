#!/usr/bin/env python3
"""Compares the memory that the built program, $PROGRAM, takes with a log with what README.md allows."""
import itertools

from networks import grid, huge, meters, text_of
from peaks import MB, check, measure
from program import new_log

# The log is outside the limit, even if a draw has to pass over nearly all of it.
pairs = itertools.combinations(range(730), 2)
nearly_all = "".join(f"0 j0 -t{a}-> j1 -t{b}-> j0\n" for a, b in itertools.islice(pairs, 2, None))
for command in "count", "draw --seed 1":
    assert measure("many walks", text_of([(0, 1, 1)] * 730), command, MB, log=nearly_all)

assert measure("a long walk", text_of([(0, 0, 1)]), "draw", MB, log="0 j0" + " -t0-> j0" * 2100000)
assert measure("a long comment", text_of([(0, 0, 1)]), "draw", MB, log="#" + " a" * 4200000)

# Levels may be long and crowded, or have just one count each.
town, larger = grid(6, 6, meters), grid(7, 7, meters)
check("long levels", text_of(larger), "count --by-familiar --max-length 7000", log=new_log(larger, "-n 1"))

fresh_draw = "draw --seed 1 -n 100 --min-length 1 --max-familiar 4000"
check("a draw's levels", text_of(town), fresh_draw, log=new_log(town, "-n 1"))

far_apart = grid(6, 6, huge)
check("short levels", text_of(far_apart), f"count --max-familiar {12 * 10**14}", log=new_log(far_apart, "-n 3"))
