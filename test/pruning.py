#!/usr/bin/env python3
"""Checks that a maximum length loses no loop, on networks that are wide enough to use all cores."""
import collections

from networks import complete, grid, loops_from, rng
from program import count, draw, each


def crossed_grid(side, length):
    """A grid with a few diagonals, some of which cross."""
    corners = [at for at in range(side * (side - 1)) if (at + 1) % side]
    falling = [(at, at + side + 1, length()) for at in rng.sample(corners, side // 2)]
    rising = [(at + 1, at + side, length()) for at in rng.sample(corners, side // 2)]
    return grid(side, side, length) + falling + rising


def check_maximums(trails, places, expected):
    """Each maximum is some loop's length, or one less, so there's no slack to hide a slip."""
    lengths = sorted(expected)
    for most in {lengths[0], lengths[len(lengths) // 8], max(rng.choice(lengths) - 1, 0), lengths[-1]}:
        kept = {length: loops for length, loops in expected.items() if length <= most}
        options = f"{each('--pass', places)} --max-length {most}"
        assert count(trails, options) == kept, options
        if sum(kept.values()) <= 2000:
            assert collections.Counter(draw(trails, f"-n 9999 {options}")) == kept, options


# Most of each network is out of reach. The longest lengths are rounded in the outlook.
for shortest, longest in [(1, 1), (2, 3), (200, 400), (2 << 50, 4 << 50)]:
    trails = crossed_grid(11, lambda: rng.randint(shortest, longest))
    loops = loops_from(["j60"], trails, 11 * (shortest + longest) // 2)
    long_loops = sorted(sorted(names) for names in loops if len(names) >= 16)
    for more_places in range(10):
        places = {"j60", *rng.sample(rng.choice(long_loops), more_places)}
        expected = collections.Counter(length for names, length in loops.items() if places <= names)
        check_maximums(trails, sorted(places), expected)

# These have too many loops to try, but a count with no maximum drops nothing for its length.
for shortest, longest in [(1, 1), (0, 3), (100, 400)]:
    def length():
        return rng.randint(shortest, longest)

    for trails in crossed_grid(8, length), [(a, b, length()) for a, b, _ in complete(10)]:
        places, expected = [], count(trails)
        while expected and len(places) <= 10:
            check_maximums(trails, places, expected)

            # Each loop either passes the next place, or is still there when that's closed.
            at = rng.randrange(len(trails))
            place = rng.choice([f"t{at}", f"j{trails[at][0]}", f"j{trails[at][1]}"])
            avoiding = count(trails, f"{each('--pass', places)} --close {place}")
            places.append(place)
            before, expected = expected, count(trails, each("--pass", places))
            assert collections.Counter(expected) + collections.Counter(avoiding) == before, places
