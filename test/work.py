#!/usr/bin/env python3
# Counts the instructions of every single call in bench/work, which has thousands of packets and
# flows. A loop over those or the devices would go far over the limit, even if only one call ran it.
import os
import shutil
import subprocess
import sys
import tempfile
from concurrent.futures import ThreadPoolExecutor

MOST_INSTRUCTIONS = 700
CLOCK = "stet_v_Clock_micros"  # The symbol of Clock.monotonic, as nm lists it

if not shutil.which("valgrind"):
    with open(os.environ.get("SKIP_FILE", "/dev/stderr"), "w") as reason:
        print("counting instructions takes valgrind", file=reason)
    sys.exit()


def count_calls(program, arguments):
    report = ".".join([program, *arguments])
    calls = int(subprocess.check_output([
        "valgrind", "--quiet", "--tool=callgrind", f"--callgrind-out-file={report}",
        f"--dump-before={CLOCK}", "--combine-dumps=yes", program, *arguments,
    ]))
    with open(report) as lines:
        counts = [int(line.split()[1]) for line in lines if line.startswith("summary:")]

    # The other counts are of the program's start, the clock's setup, a bare reading and the end.
    counts = [count - counts[2] for count in counts[3:-1]]
    if len(counts) != calls:
        sys.exit(f"{len(counts)} of {calls} calls were counted")
    return counts


with tempfile.TemporaryDirectory() as folder:
    program = f"{folder}/work"
    subprocess.check_call(["stet", "build", "bench/work/main.stet", "-o", program])
    # Each run has a number of devices, a favorite or none, and perhaps a rate.
    runs = [[devices, "none", *rate] for devices in ("1", "4", "256") for rate in ([], ["11000001"])]
    runs += [[devices, "0", "11000001"] for devices in ("4", "256")]
    with ThreadPoolExecutor() as pool:
        results = list(pool.map(lambda run: count_calls(program, run), runs))
    for run, counts in zip(runs, results):
        settings = ", ".join(map(" = ".join, zip(("devices", "favorite", "rate"), run)))
        print(f"{settings}: {len(counts)} calls took",
              f"{sum(counts) // len(counts)} instructions on average, and at most {max(counts)}")
        if max(counts) > MOST_INSTRUCTIONS:
            sys.exit(f"a packet should take a small, fixed amount of work: {MOST_INSTRUCTIONS} at most")
