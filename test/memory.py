#!/usr/bin/env python3
# Checks README.md's figures for memory in a built program, since tests lay values out differently.
import ctypes
import os
import subprocess
import sys
import tempfile

# For each load of bench/memory, the least and the most KB.
LIMITS = {
    "household": (120, 180),  # This rests on the unused flows being all zeros.
    "every_flow": (4700, 4790),  # 73 bytes a flow, and the slots
    "million_slots": (57300, 57400),  # 56 bytes a slot
    "every_device": (1600, 1800),  # 6 KB a device, and the slots
}

# The runtime asks for huge pages, and in about one run of 200 the first flows land in one, which
# adds 2 MB. That depends only on where Linux puts the list, so they're turned off here.
PR_SET_THP_DISABLE = 41
if (
    not os.path.exists("/proc/self/smaps_rollup")
    or os.sysconf("SC_PAGE_SIZE") != 4096
    or ctypes.CDLL(None).prctl(PR_SET_THP_DISABLE, *map(ctypes.c_ulong, (1, 0, 0, 0))) != 0
):
    with open(os.environ.get("SKIP_FILE", "/dev/stderr"), "w") as reason:
        print("the figures are for Linux with pages of 4 KB", file=reason)
    sys.exit()

with tempfile.TemporaryDirectory() as folder:
    program = f"{folder}/memory"
    subprocess.check_call(["stet", "build", "bench/memory/main.stet", "-o", program])
    for load, (least, most) in LIMITS.items():
        used = int(subprocess.check_output([program, load]))
        print(f"{load}: {used} KB")
        if not least <= used <= most:
            sys.exit(f"README.md's figure for {load} needs {least} to {most} KB, and not {used}")
