#!/usr/bin/env python3
"""Runs the built program, $PROGRAM, with logs of past walks, on networks of their real size."""
import collections
import pathlib
import random

from networks import grid, scattered
from program import check_follows, count, new_log, run

HERE = pathlib.Path(__file__).parent
EVERYDAY = "--min-length 8000 --max-length 12000"


def trails_of(line):
    return frozenset(int(word[2:-2]) for word in line.partition("#")[0].split()[2::2])


def loops_in(printed):
    return [trails_of(line) for line in printed.splitlines()[1:]]


def length_of(loop, trails):
    return sum(trails[at][2] for at in loop)


def check_woods():
    woods, log = (HERE / "woods.txt").read_text(), (HERE / "woods_walks.txt").read_text()
    printed = run(woods, f"count --recent 3 {EVERYDAY} --max-familiar 2500 --by-familiar", log).stdout
    assert printed == "familiar\tloops\n1760\t36\n1815\t32\n2306\t1\n2449\t39\ntotal\t108\n", printed


def check_against_every_loop(trails, request):
    """Lists every loop without a log, and applies the log's rules to each of them here."""
    log = new_log(trails, f"-n 1000 {request}")
    walks = loops_in(log)
    familiar = frozenset().union(*walks[-3:])
    unwalked = set(loops_in(run(trails, f"draw --seed 1 -n 999999 {request}").stdout)) - set(walks)
    assert len(walks) == 1000 and len(unwalked) > 10000
    familiar_lengths = {loop: length_of(loop & familiar, trails) for loop in unwalked}
    ordered = sorted(familiar_lengths.values())
    for limit in None, 0, ordered[0], ordered[len(ordered) // 2], ordered[-1] - 1:
        fresh = {loop for loop in unwalked if limit is None or familiar_lengths[loop] <= limit}
        options = f"{request} --recent 3" + ("" if limit is None else f" --max-familiar {limit}")
        assert count(trails, options, log) == collections.Counter(length_of(loop, trails) for loop in fresh)
        assert count(trails, f"{options} --by-familiar", log) == collections.Counter(map(familiar_lengths.get, fresh))
        printed = run(trails, f"draw --seed 1 -n 999999 {options}", log).stdout
        lines, loops = printed.splitlines()[1:], loops_in(printed)
        assert len(loops) == len(fresh) and set(loops) == fresh
        assert all(line.endswith(f"\t# {familiar_lengths[loop]} familiar") for line, loop in zip(lines, loops))


def check_too_many_to_list(trails, request, at_least):
    """With the default memory, both listings agree with a count that has no log, and a draw follows them."""
    log = new_log(trails, f"-n 3 {request}")
    walks = loops_in(log)
    familiar = frozenset().union(*walks)
    everything = count(trails, f"{request} --by-familiar", log)
    assert sum(everything.values()) + 3 == sum(count(trails, request).values()) > at_least

    limit = length_of(walks[0], trails) * 3 // 4
    options = f"{request} --max-familiar {limit}"
    by_length, by_familiar = count(trails, options, log), count(trails, f"{options} --by-familiar", log)
    assert by_familiar == {length: loops for length, loops in everything.items() if length <= limit}
    assert sum(by_length.values()) == sum(by_familiar.values()) < sum(everything.values())

    loops = loops_in(run(trails, f"draw --seed 1 -n 5000 {options}", log).stdout)
    assert len(set(loops)) == 5000
    check_follows(collections.Counter(length_of(loop, trails) for loop in loops), by_length)
    check_follows(collections.Counter(length_of(loop & familiar, trails) for loop in loops), by_familiar)


check_woods()

# These are the week's park and forest. No trailhead in that forest has many more loops than j634.
maps = random.Random(1)
park = scattered(maps, 150, 225)
forest = scattered(maps, 800, 1200)
check_against_every_loop(park, f"--pass j68 {EVERYDAY}")
check_too_many_to_list(forest, f"--pass j634 {EVERYDAY}", 2 * 10**6)

streets = grid(9, 9, lambda: 100)
check_too_many_to_list(streets, "", 10**15)
check_too_many_to_list(streets, "--pass j40 --min-length 3000 --max-length 5000", 10**12)
