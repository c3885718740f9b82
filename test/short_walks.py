#!/usr/bin/env python3
"""Checks that the built program, $PROGRAM, answers short walks in a town that's too wide as a whole."""
import collections

from networks import grid, loops_from, rng
from program import count, draw, each

SIDE = 30

# These are the polygons of each perimeter on a square lattice, from sequence A002931 of the OEIS.
POLYGONS = [1, 2, 7, 28, 124, 588, 2938, 15268, 81826, 449572, 2521270]


def junction(row, column):
    return SIDE * row + column


def check_answered(trails, options):
    counts = count(trails, options)
    lengths = draw(trails, options)
    assert len(lengths) == min(3, sum(counts.values())) and set(lengths) <= counts.keys(), options
    return counts


# Taken diagonal by diagonal, the junctions within reach of these walks leave at most 14 unfinished.
for steps in range(16, 26, 2):
    options = f"--from j{junction(rng.randint(12, 17), rng.randint(12, 17))} --max-length {100 * steps}"
    streets = grid(SIDE, SIDE, lambda: 100)
    expected = {100 * size: size * shapes for size, shapes in zip(range(4, steps + 1, 2), POLYGONS)}
    assert check_answered(streets, options) == expected, options

    # Fewer or longer streets bring nothing more within reach.
    for _ in range(4):
        uneven = [(a, b, length + rng.randint(0, steps % 4 * 4)) for a, b, length in streets]
        options = f"--pass j{junction(rng.randint(6, 23), rng.randint(6, 23))} --max-length {100 * steps}"
        check_answered(rng.sample(uneven, len(streets) - rng.choice([0, 5, 20, 100])), options)


def check_longer_ways():
    """Adding length that every loop has to walk makes each that much longer, and changes no more."""
    trails = grid(SIDE, SIDE, lambda: rng.randint(90, 110))
    longer, named, implied, added = list(trails), [], [], 0
    for lot in range(SIDE * SIDE, SIDE * SIDE + rng.randint(1, 2)):
        gates = rng.sample([junction(row, column) for row in range(14, 17) for column in range(14, 17)], 4)
        extra = rng.randint(1000, 5000)
        if rng.random() < 0.3:
            named.append(f"t{len(trails)}")
            ways, extras = [(*gates[:2], 100)], [extra]
            added += extra
        else:
            # A loop takes two of the car park's trails. If one stays short, no loop is short enough without it.
            named.append(f"j{lot}")
            ways = [(lot, gate, 100) for gate in gates[: rng.randint(2, 4)]]
            extras = [rng.choice([0, extra])] + [extra] * (len(ways) - 1)
            implied += [] if extras[0] else [f"t{len(trails)}"]
            added += extras[0] + extra
        trails += ways
        longer += [(a, b, length + more) for (a, b, length), more in zip(ways, extras)]

    loops = loops_from([f"j{trails[-1][0]}"], trails, 800)
    expected = collections.Counter(length + added for names, length in loops.items() if names >= {*named, *implied})
    options = each("--pass", named)
    assert check_answered(longer, f"{options} --max-length {800 + added}") == expected, options
    return bool(expected)


assert sum(check_longer_ways() for _ in range(40)) >= 20


def check_far_places():
    """A loop that has little length to spare stays in a strip, which is narrow enough by itself."""
    (left, right), top = rng.choice([(2, 27), (5, 24), (27, 2)]), rng.randint(10, 12)
    streets = grid(SIDE, SIDE, lambda: 100)
    strip = [trail for trail in streets if all(top <= end // SIDE < top + 9 for end in trail[:2])]
    near = [f"j{junction(top + 3 + at // 2, left + at % 2)}" for at in range(rng.randint(1, 6))]
    far, too_far = f"j{junction(top + 4, right)}", f"j{junction(SIDE - 1, right)}"
    most = f"--max-length {200 * abs(right - left) + 800}"
    expected = count(strip, f"{most} {each('--pass', [*near, far])}")

    places = [f"--pass {name}" for name in near] + [rng.choice([f"--pass {far}", f"--from {far} --from {too_far}"])]
    rng.shuffle(places)
    assert check_answered(streets, " ".join([most, *places])) == expected != {}, places


for _ in range(20):
    check_far_places()

# These are too many places to try each one. A loop takes the whole inner ring, or leaves out one trail.
size = 5000
rings = [(ring + at, ring + (at + 1) % size, length) for ring, length in [(0, 1), (size, 3)] for at in range(size)]
rungs = [(at, size + at, 3) for at in range(size)]
places = " ".join(f"--pass j{at}" for at in range(size))
assert check_answered(rings + rungs, f"{places} --max-length {size + 8}") == {size: 1, size + 8: size}
