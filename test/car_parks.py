#!/usr/bin/env python3
"""Runs the built program, $PROGRAM, from several car parks in large networks."""
import collections

from networks import grid, huge, loops_from, meters, rng, text_of
from peaks import MB, check, measure
from program import count, each, run


def check_against_every_walk(trails, car_parks, max_length):
    loops = loops_from(car_parks, trails, max_length)
    options = f"{each('--from', car_parks)} --max-length {max_length}"
    assert count(trails, options) == collections.Counter(loops.values()), options

    heading, *lines = run(trails, f"draw -n 99999 --seed 1 {options}").stdout.splitlines()
    routes = [[word.strip("->") for word in line.split()[1:]] for line in lines]
    assert heading.startswith(f"{len(loops)} of {len(loops):,} loop"), heading
    assert collections.Counter(map(frozenset, routes)) == collections.Counter(loops.keys()), options
    for route in routes:
        assert route[0] == route[-1] == next(name for name in car_parks if name in route), route


def check_against_separate_runs(trails, car_parks, options):
    """Each car park adds the loops that pass it when those before it are closed."""
    expected = collections.Counter()
    for at, name in enumerate(car_parks):
        expected.update(count(trails, f"{options} --pass {name} {each('--close', car_parks[:at])}"))
    for names in car_parks, car_parks[::-1]:
        assert count(trails, f"{options} {each('--from', names)}") == expected, names


# These towns are too wide as a whole. Two car parks are neighbors, and the others may be anywhere.
for _ in range(20):
    streets = rng.sample(grid(24, 24, lambda: rng.randint(80, 120)), 1080)
    first, *others = rng.sample(range(24 * 24 - 1), 3)
    check_against_every_walk(streets, [f"j{at}" for at in rng.sample([first, first + 1, *others], 4)], 1000)

town = grid(10, 10, meters)
lots = ["j0", "j44", "j45", "j97"]
check_against_separate_runs(town, lots, "--min-length 8000 --max-length 12000")
check_against_separate_runs(town, lots, "--pass j45 --pass t7 --max-length 10000")

# A limit that's enough for each car park, with a little to spare, is enough for them all.
text, everyday = text_of(town), "draw --seed 1 -n 100 --min-length 8000 --max-length 12000"
limit = 8 * MB
while not all(measure("one car park", text, f"{everyday} --pass {name}", limit) for name in lots):
    limit += limit // 8
assert measure("four car parks", text, f"{everyday} {each('--from', lots)}", limit + limit // 8)

# These are what one car park leaves in memory while the next is searched.
three_lots = each("--from", ["j0", "j35", "j14"])
check("rows", text_of(grid(6, 6, huge)), f"count {three_lots}")
check("suggestions", text_of(grid(6, 6)), f"draw --seed 1 -n 250000 {three_lots}")
