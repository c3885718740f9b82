"""Measures the memory that the built program, $PROGRAM, really takes."""
import sys

from program import attempt

MB = 1 << 20

# README.md allows these, beyond the limit.
PROGRAM_BYTES = 30 * MB
TRAIL_BYTES = 500
JUNCTION_BYTES = 200
LOG_BYTES = 2 * MB
WALK_BYTES = 200
LOG_FILE_TIMES = 10

# A child's peak starts at its parent's size, so a fresh, small Python starts the program.
MEASURE = """
import resource, subprocess, sys
code = subprocess.call(sys.argv[1:], stdout=subprocess.DEVNULL)
print(code, 1024 * resource.getrusage(resource.RUSAGE_CHILDREN).ru_maxrss)
"""


def measure(name, text, arguments, limit, junction_bytes=JUNCTION_BYTES, log=None):
    """Checks that a run keeps to its limit. Returns its peak, or None if it was refused."""
    result = attempt(text, f"{arguments} --memory={limit}", log, launcher=[sys.executable, "-c", MEASURE])
    code, peak = map(int, result.stdout.split())
    assert code == 0 or (code == 4 and "memory limit" in result.stderr), (name, code, result.stderr)
    allowance = PROGRAM_BYTES + TRAIL_BYTES * text.count("trail ") + junction_bytes * text.count("junction ")
    if log is not None:
        allowance += LOG_BYTES + WALK_BYTES * log.count("\n") + LOG_FILE_TIMES * len(log)
    assert peak <= limit + allowance, f"{name} took {peak // MB}M with a limit of {limit // MB}M"
    return peak if code == 0 else None


def check(name, text, arguments, junction_bytes=JUNCTION_BYTES, log=None):
    """Finds the least limit that's enough, to within 5%, and measures each run on the way."""

    def measure_at(limit):
        return measure(name, text, arguments, limit, junction_bytes, log)

    too_little, enough = MB, 2 * MB
    while not (peak := measure_at(enough)):
        too_little, enough = enough, 2 * enough
        assert enough <= 1024 * MB, f"{name} was refused with the default limit"
    while enough > 1.05 * too_little:
        middle = (too_little + enough) // 2
        too_little, enough = (too_little, middle) if measure_at(middle) else (middle, enough)

    # A refund that's forgotten would refuse networks that fit.
    assert enough <= 4 * peak, f"{name} needs a limit of {enough // MB}M, but takes {peak // MB}M"
    print(f"{name}: limit {enough // MB}M, peak {peak // MB}M")
