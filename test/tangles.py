#!/usr/bin/env python3
"""Runs the built program, $PROGRAM, on uneven networks on both sides of what's too tangled."""
import collections

from networks import complete, grid, loops_from, rng
from program import attempt, count, counts_in, draw

NETWORKS_OF_EACH_KIND = 100


def town():
    """A grid that has lost some of its streets."""
    streets = grid(rng.randint(15, 24), rng.randint(15, 20), lambda: 100)
    return rng.sample(streets, len(streets) - rng.randint(1, 60)), 800


def forest():
    """About a thousand junctions, with trails to some of their neighbors."""
    side = rng.randint(26, 36)
    trails = grid(side, side, lambda: rng.randint(200, 400))
    trails += [(at, at + side + 1, rng.randint(300, 500)) for at in range(side * (side - 1)) if (at + 1) % side]
    return rng.sample(trails, int(len(trails) * rng.uniform(0.5, 0.65))), 1800


def tangle():
    """A few dozen junctions, any two of which may be joined."""
    size = rng.randint(30, 60)
    return rng.sample(complete(size), rng.randint(110, 150)), 3


def outcome_without_place(trails, max_length):
    """The whole network may be too tangled, but anything short of a plain refusal has to be exact."""
    result = attempt(trails, f"count --max-length {max_length} --memory 8M")
    if result.returncode == 4:
        assert result.stdout == "" and result.stderr.startswith("loops: too tangled"), result
        assert result.stderr.count("\n") == 1, result.stderr
        return "too large" if "memory limit" in result.stderr else "too wide"

    assert result.returncode == 0, (result.returncode, result.stderr)
    starts = {f"j{a}" for a, _, _ in trails}
    assert counts_in(result.stdout) == collections.Counter(loops_from(starts, trails, max_length).values())
    return "answered"


for kind in town, forest, tangle:
    outcomes = collections.Counter()
    for _ in range(NETWORKS_OF_EACH_KIND):
        trails, short_walk = kind()

        # Few trails are within reach of these walks, so they have to be answered.
        place = f"j{rng.choice(trails)[0]}"
        options = f"--pass {place} --max-length {short_walk}"
        expected = collections.Counter(loops_from([place], trails, short_walk).values())
        assert count(trails, options) == expected, (kind.__name__, options)
        assert collections.Counter(draw(trails, f"-n 9999 {options}")) == expected, (kind.__name__, options)

        outcomes[outcome_without_place(trails, max(short_walk // 2, 3))] += 1

    print(kind.__name__, dict(outcomes))
    assert outcomes["answered"] and outcomes["too wide"], f"no {kind.__name__} is near the limit"
