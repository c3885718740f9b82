#!/usr/bin/env python3
"""Compares the memory that the built program, $PROGRAM, takes with a log with what README.md allows."""
import itertools

import peaks
from networks import grid, rng, run, text_of
from peaks import MB, measure

# The log is outside the limit, even if a draw has to pass over nearly all of it.
pairs = itertools.combinations(range(730), 2)
nearly_all = "".join(f"0 j0 -t{a}-> j1 -t{b}-> j0\n" for a, b in itertools.islice(pairs, 2, None))
for command in "count", "draw --seed 1":
    assert measure("many walks", text_of([(0, 1, 1)] * 730), command, MB, log=nearly_all)

assert measure("a long walk", text_of([(0, 0, 1)]), "draw", MB, log="0 j0" + " -t0-> j0" * 2100000)
assert measure("a long comment", text_of([(0, 0, 1)]), "draw", MB, log="#" + " a" * 4200000)


def check(name, trails, walks, arguments):
    text, log = text_of(trails), run(trails, f"draw --seed 1 {walks}").stdout
    peaks.check(name, lambda limit: measure(name, text, arguments, limit, log=log))


# Levels may be long and crowded, or have just one count each.
town = grid(6, 6, lambda: rng.randint(100, 400))
check("long levels", grid(7, 7, lambda: rng.randint(100, 400)), "-n 1", "count --by-familiar --max-length 7000")
check("a draw's levels", town, "-n 1", "draw --seed 1 -n 100 --min-length 1 --max-familiar 4000")
check("short levels", grid(6, 6, lambda: rng.randint(1, 10**14)), "-n 3", f"count --max-familiar {12 * 10**14}")
