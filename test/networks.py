"""Makes networks, and runs the built program, $PROGRAM, on them."""
import collections
import os
import random
import subprocess

rng = random.Random(1)


def text_of(trails):
    """Each trail is (from, to, length). They're shuffled, so that the file's order is no help."""
    junctions = sorted({end for trail in trails for end in trail[:2]})
    lines = [f"trail t{at} j{a} j{b} {length}" for at, (a, b, length) in enumerate(trails)]
    rng.shuffle(lines)
    return "\n".join([f"junction j{at}" for at in junctions] + lines)


def attempt(trails, arguments):
    return attempt_text(text_of(trails), arguments)


def attempt_text(text, arguments):
    command = [os.environ["PROGRAM"], *arguments.split(), "-"]
    return subprocess.run(command, input=text, capture_output=True, text=True)


def run(trails, arguments, exit_code=0):
    result = attempt(trails, arguments)
    assert result.returncode == exit_code, (arguments, result.returncode, result.stderr)
    return result


def count(trails, options=""):
    return counts_in(run(trails, f"count {options}").stdout)


def counts_in(printed):
    """Returns the counts by length."""
    *rows, total = [line.split() for line in printed.splitlines()[1:]]
    counts = {int(length): int(loops) for length, loops in rows}
    assert total == ["total", str(sum(counts.values()))]
    return counts


def draw(trails, options):
    """Checks that the suggestions are different loops, and returns their lengths."""
    loops, lengths = set(), []
    for line in run(trails, f"draw --seed 1 {options}").stdout.splitlines()[1:]:
        length, *words = line.split()
        stops = [int(word[1:]) for word in words[0::2]]
        taken = [int(word[2:-2]) for word in words[1::2]]
        assert stops[0] == stops[-1] and len(set(stops)) == len(set(taken)) == len(taken), line
        assert all({a, b} == set(trails[at][:2]) for a, b, at in zip(stops, stops[1:], taken)), line
        assert int(length) == sum(trails[at][2] for at in taken), line
        loops.add(frozenset(taken))
        lengths.append(int(length))
    assert len(loops) == len(lengths)
    return lengths


def loops_from(starts, trails, max_length):
    """Tries every walk that's short enough. Returns each loop's length, by the names on it."""
    ways, loops = collections.defaultdict(list), {}
    for at, (a, b, length) in enumerate(trails):
        ways[f"j{a}"].append((f"t{at}", f"j{b}", length))
        ways[f"j{b}"].append((f"t{at}", f"j{a}", length))

    def explore(start, here, passed, so_far):
        for trail, junction, length in ways[here]:
            if trail in passed or junction in passed or so_far + length > max_length:
                continue
            if junction == start:
                loops[passed | {trail, junction}] = so_far + length
            else:
                explore(start, junction, passed | {trail, junction}, so_far + length)

    for start in starts:
        explore(start, start, frozenset(), 0)
    return loops


def grid(rows, columns, length=lambda: 1):
    size = rows * columns
    across = [(at - 1, at, length()) for at in range(size) if at % columns]
    return across + [(at - columns, at, length()) for at in range(columns, size)]


def complete(size):
    return [(a, b, 1) for a in range(size) for b in range(a)]


def wheel(spokes):
    return [(at, end, 1) for at in range(spokes) for end in (spokes, (at + 1) % spokes)]
