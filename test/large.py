#!/usr/bin/env python3
"""Runs the built program, $PROGRAM, on large networks whose answers are known another way."""
import collections
import math
import os

from networks import complete, grid, meters, rng, wheel
from program import check_follows, count, draw, run

# A grid with lengths in meters. Its total is from sequence A140517 of the OEIS.
park = grid(9, 9, meters)
park_counts = count(park)
assert sum(park_counts.values()) == 2_318_527_339_461_265

in_range = {length: loops for length, loops in park_counts.items() if 9000 <= length <= 15000}
drawn = collections.Counter(draw(park, "-n 10000 --min-length 9000 --max-length 15000"))
assert sum(drawn.values()) == 10000
check_follows(drawn, in_range)

# Every loop has a length of its own.
far_apart = count(grid(6, 6, lambda: rng.randint(1, 10**17)))
assert len(far_apart) == sum(far_apart.values()) == 1_222_363

# Trails cross, as they do at bridges.
assert count(complete(12)) == {size: math.perm(12, size) // (2 * size) for size in range(3, 13)}

# A very long block, a very long loop, and very many blocks.
assert count(grid(2, 10001)) == {2 * cells + 2: 10001 - cells for cells in range(1, 10001)}
assert draw([(at, (at + 1) % 200000, 7) for at in range(200000)], "") == [1_400_000]
assert count([(at // 2, at // 2 + 1, 1) for at in range(200000)]) == {2: 100000}

refused = run(complete(16), "count --memory 100M", exit_code=4)
assert refused.stdout == "" and "memory limit of 100M" in refused.stderr


def check_seed_repeats(trails, options):
    """A seed draws the same 100 loops on any number of cores."""
    printed = set()
    for cores in "1234":
        os.environ["STET_CORES"] = cores
        rng.seed(3)  # The file's lines are shuffled the same way each time.
        printed.add(run(trails, f"draw -n 100 --seed 1 {options}").stdout)
    assert len(printed) == 1, options
    rng.seed(3)
    assert len(draw(trails, f"-n 100 {options}")) == 100


rng.seed(2)
town = grid(11, 11, meters)
check_seed_repeats(town, "--pass j40 --min-length 8000 --max-length 12000")

# This town is too wide as a whole. A walk of 14 can't tell it from its middle, which isn't.
wide = grid(31, 31)
assert count(wide, "--pass j480 --max-length 14") == count(grid(15, 15), "--pass j112 --max-length 14")

# Its trails within reach have an order of their own, which a seed depends on too.
check_seed_repeats(wide, "--pass j480 --max-length 14")

# Any two spokes make two loops, and the rim is one more. Ordering them takes a few megabytes.
assert sum(count(wheel(1000), "--memory 16M").values()) == 1000 * 999 + 1
