#!/usr/bin/env python3
"""Runs the built program, $PROGRAM, with logs of past walks, on networks of their real size."""
import collections
import math
import os
import pathlib
import random
import subprocess
import sys

from networks import counts_in, grid, run

HERE = pathlib.Path(__file__).parent
sys.path.insert(0, str(HERE.parent / "bench"))
import week

EVERYDAY = "--min-length 8000 --max-length 12000"


def count(trails, options):
    return counts_in(run(trails, f"count --log log {options}").stdout)


def trails_of(line):
    return frozenset(int(word[2:-2]) for word in line.partition("#")[0].split()[2::2])


def draw(trails, options):
    """Returns the lines that are printed, and their loops."""
    printed = run(trails, f"draw --seed 1 {options}").stdout.splitlines()
    return printed, [trails_of(line) for line in printed[1:]]


def log_draw(trails, options):
    printed, loops = draw(trails, options)
    pathlib.Path("log").write_text("\n".join(printed))
    return loops


def length_of(loop, trails):
    return sum(trails[at][2] for at in loop)


def check_woods():
    options = f"--recent 3 {EVERYDAY} --max-familiar 2500 --by-familiar".split()
    command = [os.environ["PROGRAM"], "count", HERE / "woods.txt", "--log", HERE / "woods_walks.txt", *options]
    printed = subprocess.run(command, check=True, capture_output=True, text=True).stdout
    assert printed == "familiar\tloops\n1760\t36\n1815\t32\n2306\t1\n2449\t39\ntotal\t108\n", printed


def check_against_every_loop(trails, request):
    """Lists every loop without a log, and applies the log's rules to each of them here."""
    walks = log_draw(trails, f"-n 1000 {request}")
    familiar = frozenset().union(*walks[-3:])
    unwalked = set(draw(trails, f"-n 999999 {request}")[1]) - set(walks)
    assert len(walks) == 1000 and len(unwalked) > 10000
    familiar_lengths = {loop: length_of(loop & familiar, trails) for loop in unwalked}
    ordered = sorted(familiar_lengths.values())
    for limit in None, 0, ordered[0], ordered[len(ordered) // 2], ordered[-1] - 1:
        fresh = {loop for loop in unwalked if limit is None or familiar_lengths[loop] <= limit}
        options = f"{request} --recent 3" + ("" if limit is None else f" --max-familiar {limit}")
        assert count(trails, options) == collections.Counter(length_of(loop, trails) for loop in fresh)
        assert count(trails, f"{options} --by-familiar") == collections.Counter(map(familiar_lengths.get, fresh))
        printed, loops = draw(trails, f"--log log -n 999999 {options}")
        assert len(loops) == len(fresh) and set(loops) == fresh
        assert all(line.endswith(f"\t# {familiar_lengths[loop]} familiar") for line, loop in zip(printed[1:], loops))


def check_follows(drawn, counts):
    """The bound is Kolmogorov's, for one chance in 1,000."""
    assert drawn.keys() <= counts.keys()
    size, total, difference = sum(drawn.values()), sum(counts.values()), 0
    for length, loops in counts.items():
        difference += drawn[length] / size - loops / total
        assert abs(difference) < 1.95 / math.sqrt(size), length


def check_too_many_to_list(trails, request, at_least):
    """With the default memory, both listings agree with a count that has no log, and a draw follows them."""
    walks = log_draw(trails, f"-n 3 {request}")
    familiar = frozenset().union(*walks)
    everything = count(trails, f"{request} --by-familiar")
    assert sum(everything.values()) + 3 == sum(counts_in(run(trails, f"count {request}").stdout).values()) > at_least

    limit = length_of(walks[0], trails) * 3 // 4
    options = f"{request} --max-familiar {limit}"
    by_length, by_familiar = count(trails, options), count(trails, f"{options} --by-familiar")
    assert by_familiar == {length: loops for length, loops in everything.items() if length <= limit}
    assert sum(by_length.values()) == sum(by_familiar.values()) < sum(everything.values())

    loops = draw(trails, f"--log log -n 5000 {options}")[1]
    assert len(set(loops)) == 5000
    check_follows(collections.Counter(length_of(loop, trails) for loop in loops), by_length)
    check_follows(collections.Counter(length_of(loop & familiar, trails) for loop in loops), by_familiar)


check_woods()

# These are the week's park and forest. No trailhead in that forest has many more loops than j634.
maps = random.Random(1)
park = week.scattered(maps, 150, 225)
forest = week.scattered(maps, 800, 1200)
check_against_every_loop(park, f"--pass j68 {EVERYDAY}")
check_too_many_to_list(forest, f"--pass j634 {EVERYDAY}", 2 * 10**6)

streets = grid(9, 9, lambda: 100)
check_too_many_to_list(streets, "", 10**15)
check_too_many_to_list(streets, "--pass j40 --min-length 3000 --max-length 5000", 10**12)
