"""Times a week's requests: on a park, a forest and a town, a count and draws from five trailheads.

    python3 bench/week.py [--maps SEED] [--rounds N] [-v] PROGRAM...

It writes the three maps to tmp/, runs each request as a process of its own, and checks that the
programs print the same.
"""
import argparse
import os
import random
import subprocess
import sys
import time

sys.path.insert(0, os.path.join(os.path.dirname(__file__), "..", "test"))
from networks import grid, meters, scattered


def write_map(rng, path, trails):
    """Closes a few trails, and returns five trailheads."""
    rng.shuffle(trails)
    ends = [end for a, b, _ in trails for end in (a, b)]
    with open(path, "w") as file:
        file.writelines(f"junction j{at}\n" for at in range(max(ends) + 1))
        file.writelines(f"trail t{at} j{a} j{b} {length}\n" for at, (a, b, length) in enumerate(trails))
        file.writelines(f"close t{at}\n" for at in rng.sample(range(len(trails)), 4))
    return rng.sample([f"j{at}" for at in sorted(set(ends)) if ends.count(at) >= 3], 5)


def requests(seed):
    """Yields each request's kind and arguments."""
    rng = random.Random(seed)
    short, middle, long = (3000, 5000), (8000, 12000), (15000, 25000)
    os.makedirs("tmp", exist_ok=True)
    for name, trails, limit, ranges in [
        ("park", scattered(rng, 150, 225), "", [short, middle, long]),
        ("forest", scattered(rng, 800, 1200), "--max-length 30000", [short, middle, long]),
        ("town", grid(12, 12, lambda: meters(rng)), "--max-length 10000", [short, middle]),
    ]:
        path = f"tmp/{name}{seed}.txt"
        trailheads = write_map(rng, path, trails)
        yield f"{name} count", f"count {path} --memory 16G {limit}"
        for low, high in ranges:
            for trailhead in trailheads:
                yield (
                    f"{name} {low // 1000}-{high // 1000} km",
                    f"draw {path} --memory 16G -n 100 --seed 1 --pass {trailhead}"
                    f" --min-length {low} --max-length {high}",
                )


def run(program, arguments, rounds):
    """Returns the best time in seconds, the peak in MB, and the output unless it was refused."""
    command, times = [program, *arguments.split()], []
    for _ in range(rounds):
        start = time.perf_counter()
        result = subprocess.run(command, stdout=subprocess.PIPE)
        times.append(time.perf_counter() - start)

    # A child of Python would start with Python's own peak.
    peak = subprocess.run(["time", "-f", "%M", *command], capture_output=True).stderr.split()[-1]
    return min(times), int(peak) / 1024, result.stdout if result.returncode == 0 else None


def main():
    parser = argparse.ArgumentParser()
    parser.add_argument("programs", nargs="+")
    parser.add_argument("--maps", type=int, default=1, help="the seed for the maps")
    parser.add_argument("--rounds", type=int, default=1, help="keep each request's best time")
    parser.add_argument("-v", action="store_true", help="list every request")
    options = parser.parse_args()

    def show(label, results):
        print(f"{label:18}", *(f"{seconds:9.3f} s {peak:6.0f} MB" for seconds, peak in results), flush=True)

    kinds = {}
    for kind, arguments in requests(options.maps):
        results = [run(program, arguments, options.rounds) for program in options.programs]
        answers = {answer for _, _, answer in results}
        if None in answers or len(answers) > 1:
            print("refused:" if None in answers else "the answers differ:", arguments)
        if options.v:
            print(arguments)
            show(kind, [result[:2] for result in results])
        kinds.setdefault(kind, []).append(results)

    kinds["all"] = [results for rows in kinds.values() for results in rows]
    for kind, rows in kinds.items():
        show(kind, [(sum(r[0] for r in runs), max(r[1] for r in runs)) for runs in zip(*rows)])


if __name__ == "__main__":
    main()
