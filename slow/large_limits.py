#!/usr/bin/env python3
"""Compares the real peak with limits of about a gigabyte, where a small slip outgrows the allowance.

    PROGRAM=tmp/loops slow/large_limits.py

It takes several minutes, so the gate doesn't run it.
"""
import os
import sys

sys.path.insert(0, os.path.join(os.path.dirname(__file__), "..", "test"))
from networks import complete, grid, meters, rng, text_of
from peaks import MB, measure


def sweep(name, trails, arguments):
    """A run is furthest over when one of its stages only just fits, so this tries every 2%."""
    text = text_of(trails)
    peak = measure(name, text, arguments, 4096 * MB)
    limit = int(0.85 * peak)
    while not measure(name, text, arguments, limit):
        limit += limit // 50
    print(f"{name}: limit {limit // MB}M, peak {peak // MB}M", flush=True)


sweep("a wide grid", grid(15, 15), "count --max-length 44")
sweep("a long strip", grid(14, rng.randint(200, 300)), "count --max-length 30")
sweep("a draw from a strip", grid(13, rng.randint(200, 300)), "draw --seed 1 -n 100 --max-length 34")
sweep("a draw from a tangle", complete(14), "draw --seed 1 -n 100")
sweep("a town", grid(13, 13, meters), "draw --seed 1 -n 100 --pass j84 --max-length 11500")
