"""Times a week's requests, which is the load that TICKET.md describes.

    python3 bench/week.py [--maps SEED] [--rounds N] [-v] PROGRAM...

It writes the three maps to tmp/, runs each request as a process of its own, and checks that the
programs print the same.
"""
import argparse
import math
import os
import random
import subprocess
import time


def crosses(p, q, r, s):
    def side(a, b, c):
        return (b[0] - a[0]) * (c[1] - a[1]) - (b[1] - a[1]) * (c[0] - a[0])

    return side(p, q, r) * side(p, q, s) < 0 and side(r, s, p) * side(r, s, q) < 0


def scattered(rng, junction_count, trail_count):
    """Joins near neighbors: first into a tree, and then wherever a junction has too few trails."""
    width, points = 420 * math.sqrt(junction_count), []
    while len(points) < junction_count:
        point = (rng.uniform(0, width), rng.uniform(0, width))
        if all(math.dist(point, other) >= 100 for other in points):
            points.append(point)

    pairs = [(math.dist(points[a], points[b]), a, b) for a in range(junction_count) for b in range(a)]
    pairs = sorted(pair for pair in pairs if pair[0] <= 1100)
    trails, degree, part = {}, [0] * junction_count, list(range(junction_count))

    def add(distance, a, b):
        trails[a, b] = round(distance * rng.uniform(1, 1.1))
        degree[a] += 1
        degree[b] += 1

    for distance, a, b in pairs:
        if part[a] != part[b]:
            part = [part[a] if each == part[b] else each for each in part]
            add(distance, a, b)

    for fewer, more in [(1, 3), (2, 2), (2, 3), (3, 3)]:
        for distance, a, b in pairs:
            has_room = min(degree[a], degree[b]) <= fewer and max(degree[a], degree[b]) <= more
            if len(trails) == trail_count or (a, b) in trails or not has_room:
                continue
            is_crossing = any(crosses(points[a], points[b], points[c], points[d]) for c, d in trails)
            if not is_crossing or rng.random() < 0.03:
                add(distance, a, b)

    return [(a, b, length) for (a, b), length in trails.items()]


def town(rng, side):
    across = [(at - 1, at) for at in range(side * side) if at % side]
    down = [(at - side, at) for at in range(side, side * side)]
    return [(a, b, rng.randint(100, 400)) for a, b in across + down]


def write_map(rng, path, trails):
    """Closes a few trails, and returns five trailheads."""
    rng.shuffle(trails)
    ends = [end for a, b, _ in trails for end in (a, b)]
    with open(path, "w") as file:
        file.writelines(f"junction j{at}\n" for at in range(max(ends) + 1))
        file.writelines(f"trail t{at} j{a} j{b} {length}\n" for at, (a, b, length) in enumerate(trails))
        file.writelines(f"close t{at}\n" for at in rng.sample(range(len(trails)), 4))
    return rng.sample([f"j{at}" for at in sorted(set(ends)) if ends.count(at) >= 3], 5)


def requests(seed):
    """Yields each request's kind and arguments."""
    rng = random.Random(seed)
    short, middle, long = (3000, 5000), (8000, 12000), (15000, 25000)
    os.makedirs("tmp", exist_ok=True)
    for name, trails, limit, ranges in [
        ("park", scattered(rng, 150, 225), "", [short, middle, long]),
        ("forest", scattered(rng, 800, 1200), "--max-length 30000", [short, middle, long]),
        ("town", town(rng, 12), "--max-length 10000", [short, middle]),
    ]:
        path = f"tmp/{name}{seed}.txt"
        trailheads = write_map(rng, path, trails)
        yield f"{name} count", f"count {path} --memory 16G {limit}"
        for low, high in ranges:
            for trailhead in trailheads:
                yield (
                    f"{name} {low // 1000}-{high // 1000} km",
                    f"draw {path} --memory 16G -n 100 --seed 1 --pass {trailhead}"
                    f" --min-length {low} --max-length {high}",
                )


def run(program, arguments, rounds):
    """Returns the best time in seconds, the peak in MB, and the output unless it was refused."""
    command, times = [program, *arguments.split()], []
    for _ in range(rounds):
        start = time.perf_counter()
        result = subprocess.run(command, stdout=subprocess.PIPE)
        times.append(time.perf_counter() - start)

    # A child of Python would start with Python's own peak.
    peak = subprocess.run(["time", "-f", "%M", *command], capture_output=True).stderr.split()[-1]
    return min(times), int(peak) / 1024, result.stdout if result.returncode == 0 else None


def main():
    parser = argparse.ArgumentParser()
    parser.add_argument("programs", nargs="+")
    parser.add_argument("--maps", type=int, default=1, help="the seed for the maps")
    parser.add_argument("--rounds", type=int, default=1, help="keep each request's best time")
    parser.add_argument("-v", action="store_true", help="list every request")
    options = parser.parse_args()

    def show(label, results):
        print(f"{label:18}", *(f"{seconds:9.3f} s {peak:6.0f} MB" for seconds, peak in results), flush=True)

    kinds = {}
    for kind, arguments in requests(options.maps):
        results = [run(program, arguments, options.rounds) for program in options.programs]
        answers = {answer for _, _, answer in results}
        if None in answers or len(answers) > 1:
            print("refused:" if None in answers else "the answers differ:", arguments)
        if options.v:
            print(arguments)
            show(kind, [result[:2] for result in results])
        kinds.setdefault(kind, []).append(results)

    kinds["all"] = [results for rows in kinds.values() for results in rows]
    for kind, rows in kinds.items():
        show(kind, [(sum(r[0] for r in runs), max(r[1] for r in runs)) for runs in zip(*rows)])


if __name__ == "__main__":
    main()
