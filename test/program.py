"""Runs the built program, $PROGRAM, and reads what it prints."""
import math
import os
import pathlib
import subprocess

from networks import text_of


def attempt(network, arguments, log=None, launcher=()):
    """The network is a list of trails or its text, and the log is text. A launcher is a command that starts it."""
    text = network if isinstance(network, str) else text_of(network)
    command = [*launcher, os.environ["PROGRAM"], *arguments.split(), "-"]
    if log is not None:
        pathlib.Path("log").write_text(log)
        command += ["--log", "log"]
    return subprocess.run(command, input=text, capture_output=True, text=True)


def run(network, arguments, log=None, exit_code=0):
    result = attempt(network, arguments, log)
    assert result.returncode == exit_code, (arguments, result.returncode, result.stderr)
    return result


def each(option, names):
    return " ".join(f"{option} {name}" for name in names)


def new_log(network, options):
    """Returns what a draw prints, to serve as a log."""
    return run(network, f"draw --seed 1 {options}").stdout


def count(network, options="", log=None):
    return counts_in(run(network, f"count {options}", log).stdout)


def counts_in(printed):
    """Returns the counts by length."""
    *rows, total = [line.split() for line in printed.splitlines()[1:]]
    counts = {int(length): int(loops) for length, loops in rows}
    assert total == ["total", str(sum(counts.values()))]
    return counts


def draw(trails, options):
    """Checks that the suggestions are different loops, and returns their lengths."""
    loops, lengths = set(), []
    for line in run(trails, f"draw --seed 1 {options}").stdout.splitlines()[1:]:
        length, *words = line.split()
        stops = [int(word[1:]) for word in words[0::2]]
        taken = [int(word[2:-2]) for word in words[1::2]]
        assert stops[0] == stops[-1] and len(set(stops)) == len(set(taken)) == len(taken), line
        assert all({a, b} == set(trails[at][:2]) for a, b, at in zip(stops, stops[1:], taken)), line
        assert int(length) == sum(trails[at][2] for at in taken), line
        loops.add(frozenset(taken))
        lengths.append(int(length))
    assert len(loops) == len(lengths)
    return lengths


def check_follows(drawn, counts):
    """The lengths of a fair draw follow the counts. The bound is Kolmogorov's, for one chance in 1,000."""
    assert drawn.keys() <= counts.keys()
    size, total, difference = sum(drawn.values()), sum(counts.values()), 0
    for length, loops in counts.items():
        difference += drawn[length] / size - loops / total
        assert abs(difference) < 1.95 / math.sqrt(size), length
