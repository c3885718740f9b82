"""Measures the memory that the built program, $PROGRAM, really takes."""
import os
import subprocess
import sys

MB = 1 << 20

# README.md allows these, beyond the limit.
PROGRAM_BYTES = 30 * MB
TRAIL_BYTES = 500
JUNCTION_BYTES = 200

# A child's peak starts at its parent's size, so a fresh, small Python starts the program.
MEASURE = """
import resource, subprocess, sys
code = subprocess.call(sys.argv[1:], stdout=subprocess.DEVNULL)
print(code, 1024 * resource.getrusage(resource.RUSAGE_CHILDREN).ru_maxrss)
"""


def measure(name, text, arguments, limit, junction_bytes=JUNCTION_BYTES):
    """Checks that a run keeps to its limit. Returns its peak, or None if it was refused."""
    command = [sys.executable, "-c", MEASURE, os.environ["PROGRAM"], *arguments.split(), f"--memory={limit}", "-"]
    result = subprocess.run(command, input=text, capture_output=True, text=True)
    code, peak = map(int, result.stdout.split())
    assert code == 0 or (code == 4 and "memory limit" in result.stderr), (name, code, result.stderr)
    allowance = PROGRAM_BYTES + TRAIL_BYTES * text.count("trail ") + junction_bytes * text.count("junction ")
    assert peak <= limit + allowance, f"{name} took {peak // MB}M with a limit of {limit // MB}M"
    return peak if code == 0 else None
