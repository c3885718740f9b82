"""Makes networks, and finds their loops by trying every walk."""
import collections
import math
import random

rng = random.Random(1)


def text_of(trails):
    """Each trail is (from, to, length). They're shuffled, so that the file's order is no help."""
    junctions = sorted({end for trail in trails for end in trail[:2]})
    lines = [f"trail t{at} j{a} j{b} {length}" for at, (a, b, length) in enumerate(trails)]
    rng.shuffle(lines)
    return "\n".join([f"junction j{at}" for at in junctions] + lines)


def loops_from(starts, trails, max_length):
    """Tries every walk that's short enough. Returns each loop's length, by the names on it."""
    ways, loops = collections.defaultdict(list), {}
    for at, (a, b, length) in enumerate(trails):
        ways[f"j{a}"].append((f"t{at}", f"j{b}", length))
        ways[f"j{b}"].append((f"t{at}", f"j{a}", length))

    def explore(start, here, passed, so_far):
        for trail, junction, length in ways[here]:
            if trail in passed or junction in passed or so_far + length > max_length:
                continue
            if junction == start:
                loops[passed | {trail, junction}] = so_far + length
            else:
                explore(start, junction, passed | {trail, junction}, so_far + length)

    for start in starts:
        explore(start, start, frozenset(), 0)
    return loops


def meters(source=rng):
    """The length of a town's street."""
    return source.randint(100, 400)


def huge():
    """A length that's so large that hardly any two loops have the same."""
    return rng.randint(1, 10**14)


def grid(rows, columns, length=lambda: 1):
    size = rows * columns
    across = [(at - 1, at, length()) for at in range(size) if at % columns]
    return across + [(at - columns, at, length()) for at in range(columns, size)]


def complete(size):
    return [(a, b, 1) for a in range(size) for b in range(a)]


def wheel(spokes):
    return [(at, end, 1) for at in range(spokes) for end in (spokes, (at + 1) % spokes)]


def side_by_side(parts):
    return [(1000 * at + a, 1000 * at + b, length) for at, part in enumerate(parts) for a, b, length in part]


def crosses(p, q, r, s):
    def side(a, b, c):
        return (b[0] - a[0]) * (c[1] - a[1]) - (b[1] - a[1]) * (c[0] - a[0])

    return side(p, q, r) * side(p, q, s) < 0 and side(r, s, p) * side(r, s, q) < 0


def scattered(source, junction_count, trail_count):
    """A park or a forest: near neighbors are joined into a tree, and then where a junction has too few trails."""
    width, points = 420 * math.sqrt(junction_count), []
    while len(points) < junction_count:
        point = (source.uniform(0, width), source.uniform(0, width))
        if all(math.dist(point, other) >= 100 for other in points):
            points.append(point)

    pairs = [(math.dist(points[a], points[b]), a, b) for a in range(junction_count) for b in range(a)]
    pairs = sorted(pair for pair in pairs if pair[0] <= 1100)
    trails, degree, part = {}, [0] * junction_count, list(range(junction_count))

    def add(distance, a, b):
        trails[a, b] = round(distance * source.uniform(1, 1.1))
        degree[a] += 1
        degree[b] += 1

    for distance, a, b in pairs:
        if part[a] != part[b]:
            part = [part[a] if each == part[b] else each for each in part]
            add(distance, a, b)

    for fewer, more in [(1, 3), (2, 2), (2, 3), (3, 3)]:
        for distance, a, b in pairs:
            has_room = min(degree[a], degree[b]) <= fewer and max(degree[a], degree[b]) <= more
            if len(trails) == trail_count or (a, b) in trails or not has_room:
                continue
            is_crossing = any(crosses(points[a], points[b], points[c], points[d]) for c, d in trails)
            if not is_crossing or source.random() < 0.03:
                add(distance, a, b)

    return [(a, b, length) for (a, b), length in trails.items()]
