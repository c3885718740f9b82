#!/usr/bin/env python3
"""Checks that the built program, $PROGRAM, answers a draw in about the memory that its count needs."""
import pathlib
import random
import sys

from networks import attempt_text, grid, rng, run, text_of
from peaks import MB, measure

sys.path.insert(0, str(pathlib.Path(__file__).parent.parent / "bench"))
import week


def check(name, trails, request, limit=""):
    """The draw may have 3% more, for its rows and suggestions. It keeps to that, and draws the same."""
    text, log = text_of(trails), run(trails, f"draw --seed 1 {request}").stdout
    pathlib.Path("log").write_text(log)
    options = f"{request} {limit} --log log"

    def answer(arguments):
        return attempt_text(text, f"{arguments} {options}")

    too_little, enough = 0, 256 * MB
    while enough > 1.02 * too_little:
        middle = (too_little + enough) // 2
        too_little, enough = (too_little, middle) if answer(f"count --memory {middle}").stdout else (middle, enough)

    draw = f"draw --seed 1 -n {rng.choice([1, 3, 100])}"
    expected = answer(draw).stdout
    for share in 1.03, rng.uniform(1.1, 1.4), rng.uniform(1.4, 2):
        memory = int(share * enough)
        assert answer(f"{draw} --memory {memory}").stdout == expected != "", (name, share, enough // MB)
        assert measure(name, text, f"{draw} {request} {limit}", memory, log=log)
    print(f"{name}: {enough // MB}M")


def meters():
    return rng.randint(100, 400)


forest = week.scattered(random.Random(4), 650, 1200)
for trailhead in rng.sample(range(650), 3):
    check("a forest", forest, f"--from j{trailhead} --min-length 7000 --max-length 10000", "--max-familiar 6000")

check("a town", grid(10, 10, meters), "--pass j44 --min-length 8000 --max-length 12000")
check("two car parks", grid(7, 7, meters), "--from j9 --from j33 --max-length 6000", "--max-familiar 3500")

# These are two blocks, which meet at the car park.
other = [(a if a == 44 else 100 + a, b if b == 44 else 100 + b, length) for a, b, length in grid(10, 10, meters)]
check("two towns", grid(10, 10, meters) + other, "--from j44 --min-length 8000 --max-length 12000")
