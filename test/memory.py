#!/usr/bin/env python3
"""Compares the memory that the built program, $PROGRAM, really takes with its --memory limit."""
import os
import subprocess
import sys

from networks import complete, grid, rng, text_of

MB = 1 << 20

# README.md allows these, beyond the limit.
PROGRAM_BYTES = 30 * MB
TRAIL_BYTES = 500

# A child's peak starts at its parent's size, so a fresh, small Python starts the program.
MEASURE = """
import resource, subprocess, sys
code = subprocess.call(sys.argv[1:], stdout=subprocess.DEVNULL)
print(code, 1024 * resource.getrusage(resource.RUSAGE_CHILDREN).ru_maxrss)
"""


def measure(name, text, arguments, limit):
    """Checks that a run keeps to its limit. Returns its peak, or None if it was refused."""
    command = [sys.executable, "-c", MEASURE, os.environ["PROGRAM"], *arguments.split(), f"--memory={limit}", "-"]
    result = subprocess.run(command, input=text, capture_output=True, text=True)
    code, peak = map(int, result.stdout.split())
    assert code == 0 or (code == 4 and "memory limit" in result.stderr), (name, code, result.stderr)
    allowance = PROGRAM_BYTES + TRAIL_BYTES * text.count("trail ")
    assert peak <= limit + allowance, f"{name} took {peak // MB}M with a limit of {limit // MB}M"
    return peak if code == 0 else None


def check(name, text, arguments):
    """Finds the least limit that's enough, to within 5%, and measures each run on the way."""
    too_little, enough = MB, 2 * MB
    while not (peak := measure(name, text, arguments, enough)):
        too_little, enough = enough, 2 * enough
        assert enough <= 1024 * MB, f"{name} was refused with the default limit"
    while enough > 1.05 * too_little:
        middle = (too_little + enough) // 2
        too_little, enough = (too_little, middle) if measure(name, text, arguments, middle) else (middle, enough)

    # A refund that's forgotten would refuse networks that fit.
    assert enough <= 4 * peak, f"{name} needs a limit of {enough // MB}M, but takes {peak // MB}M"
    print(f"{name}: limit {enough // MB}M, peak {peak // MB}M")


def meters():
    return rng.randint(100, 400)


def huge():
    return rng.randint(1, 10**14)


def side_by_side(parts):
    return [(1000 * at + a, 1000 * at + b, length) for at, part in enumerate(parts) for a, b, length in part]


# Each case spends most of its memory on one thing, so that the other charges can't cover for it.
scattered = text_of(grid(6, 6, huge))
ranged_draw = "draw --seed 1 -n 100 --min-length 8000 --max-length 12000"
check("links", text_of(complete(13)), "count")
check("states", text_of(grid(15, 15)), "count --max-length 30")
check("cells", text_of(grid(8, 8, lambda: rng.randint(1000, 12000))), "count")
check("rows", scattered, "count")
check("blocks' rows", text_of(side_by_side([(0, 1, huge()) for _ in range(200)] for _ in range(50))), "count")
check("runs", text_of(grid(6, 7, huge)), f"count --min-length {15 * 10**14} --max-length {15 * 10**14}")
check("groups", scattered, "draw --seed 1 --min-length 1")
check("layers", text_of(grid(11, 11, meters)), f"{ranged_draw} --pass j40")
check("large blocks", text_of(side_by_side([complete(11)] * 16)), "draw --seed 1")
check("blocks' layers", text_of(side_by_side(grid(10, 10, meters) for _ in range(3))), ranged_draw)
check("small blocks", text_of([(0, 0, 1)] * 100000), "draw --seed 1")
check("suggestions", text_of(grid(6, 6)), "draw --seed 1 -n 500000")
check("choices", text_of(grid(2, 3000)), "draw --seed 1 -n 10000 --max-length 20")
check("long names", text_of(grid(7, 7)).replace(" j", " " + "j" * 2000), "draw --seed 1 -n 3000")
