#!/usr/bin/env python3
"""Checks that the built program, $PROGRAM, answers everyday draws in a dense forest."""
import random

from networks import scattered
from program import run

# The trails of three walks from j604.
WALKS = [
    "367 58 167 47 232 488 1121 556 374 920 151 1022 299 352 842 451 1081 24 561 742 245 818 159 173 260 "
    "991 297 984 393 286 1079 101 22 71 423 240 1122",
    "221 821 1051 232 488 582 666 81 922 473 556 1107 247 1143 17 152 201 383 533 451 426 254 24 1090 425 "
    "897 1157 393 286 391 101 716 1122",
    "839 288 509 393 984 297 736 425 517 245 1057 683 1174 734 491 130 222 1010 55 903 697 146 816 506 "
    "869 476 1079 101 22 1055 240 1122",
]


def log_of(trails, start, walks):
    lines = []
    for walk in walks:
        here, words = start, [f"0 j{start}"]
        for at in map(int, walk.split()):
            here = sum(trails[at][:2]) - here
            words.append(f"-t{at}-> j{here}")
        lines.append(" ".join(words) + "\n")
    return "".join(lines)


forest = scattered(random.Random(4), 650, 1200)
lines = [f"junction j{at}" for at in range(650)] + [f"trail t{at} j{a} j{b} {n}" for at, (a, b, n) in enumerate(forest)]
text, log = "\n".join(lines), log_of(forest, 604, WALKS)

assert run(text, "count --from j604 --max-length 3000 --max-familiar 1200", log).stdout == (
    "length\tloops\n931\t1\n1071\t1\n1394\t1\n1476\t1\n1799\t1\n2504\t1\n2846\t1\ntotal\t7\n"
)

everyday = "draw --seed 1 --from j604 --min-length 8000 --max-length 12000"
for limit, total in (6000, "1,012,691,575"), (9000, "2,550,769,055"):
    heading, *suggestions = run(text, f"{everyday} --max-familiar {limit}", log).stdout.splitlines()
    assert heading == f"3 of {total} loops (seed 1)" and len(set(suggestions)) == 3
