#!/usr/bin/env python3
"""Checks that the built program, $PROGRAM, answers a draw in about the memory that its count needs."""
import random

from networks import grid, meters, rng, scattered, text_of
from peaks import MB, measure
from program import attempt, new_log


def check(name, trails, request, limit=""):
    """The draw may have a megabyte more, for its rows and suggestions. It keeps to that, and draws the same."""
    text, log = text_of(trails), new_log(trails, request)

    def answer(arguments):
        return attempt(text, f"{arguments} {request} {limit}", log)

    too_little, enough = 0, 256 * MB
    while enough > 1.02 * too_little:
        middle = (too_little + enough) // 2
        too_little, enough = (too_little, middle) if answer(f"count --memory {middle}").stdout else (middle, enough)
    assert enough < 256 * MB, name

    draw = f"draw --seed 1 -n {rng.choice([1, 3, 100])}"
    expected = answer(draw).stdout
    for share in 1, rng.uniform(1.1, 1.4), rng.uniform(1.4, 2):
        memory = int(share * enough) + MB
        assert answer(f"{draw} --memory {memory}").stdout == expected != "", (name, share, enough // MB)
        assert measure(name, text, f"{draw} {request} {limit}", memory, log=log)
    print(f"{name}: {enough // MB}M")


forest = scattered(random.Random(4), 650, 1200)
for trailhead in rng.sample(range(650), 3):
    check("a forest", forest, f"--from j{trailhead} --min-length 6000 --max-length 9000", "--max-familiar 6000")

check("a town", grid(9, 9, meters), "--pass j40 --min-length 8000 --max-length 12000")
check("two car parks", grid(6, 7, meters), "--from j9 --from j33 --max-length 6000", "--max-familiar 3500")

# These are two blocks, which meet at the car park.
town = grid(6, 7, meters)
other = [(a if a == 17 else 100 + a, b if b == 17 else 100 + b, length) for a, b, length in town]
check("two towns", town + other, "--from j17 --max-length 6000", "--max-familiar 4500")
