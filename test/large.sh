#!/bin/sh
# Runs every workload on large arrays, and checks the peak memory of those that promise to be small.
set -e

work=$(mktemp -d)
trap 'rm -rf "$work"' EXIT
stet build bench/main.stet -o "$work/bench"
stet build load/main.stet -o "$work/load"
stet build bench/ranges.stet -o "$work/ranges"
"$work/bench" 1000000
"$work/load"

# Takes a limit in megabytes, and then one of those programs and its arguments.
peaks_below() {
  python3 - "$work" "$@" <<'PYTHON'
import resource, subprocess, sys

work, limit, program, *arguments = sys.argv[1:]
subprocess.run([f"{work}/{program}", *arguments], check=True)
peak = resource.getrusage(resource.RUSAGE_CHILDREN).ru_maxrss
megabytes = peak >> (20 if sys.platform == "darwin" else 10)
print(f"{arguments[-1]} peaked at {megabytes} MB, and may take {limit}")
sys.exit(megabytes >= int(limit))
PYTHON
}

peaks_below 40 bench 20000000 bytes    # As ints, these would take 153 MB.
peaks_below 165 bench 20000000 ints    # They take 153 MB, and would take 172 as mixed values.
peaks_below 165 bench 20000000 floats
peaks_below 40 bench 100000 sparse     # Their indexes go up to 2^52.
peaks_below 30 bench 5000000 queue     # Only the last 100 elements are left at any time.
peaks_below 30 bench 5000000 garbage
peaks_below 30 bench 20000000 dropped  # Without pausing for collections, it would take 765 MB.
peaks_below 165 load records           # Each record fits in its slot of 40 bytes.
peaks_below 200 load convert           # Copying its ints as they turned mixed would take 324 MB.
peaks_below 45 load spread             # Its keys go up to a trillion.

# Whatever form garbage has, it takes no more than a few times the 20 MB that these hold.
for form in empty cells gaps table window; do
  peaks_below 80 bench 20000000 "drop_$form"
done

# Each of these has an array of 8 MB.
peaks_below 80 ranges script_slices
peaks_below 80 ranges host_slices
peaks_below 100 ranges gaps

# The limits leave room for caches, and the best of three tries for a busy machine.
python3 - "$work/bench" <<'PYTHON'
import subprocess, sys

def nanoseconds(size, workload):
    command = [sys.argv[1], str(size), workload]
    run = subprocess.run(command, check=True, stdout=subprocess.PIPE, timeout=60)
    return float(run.stdout.split()[1])

def is_within_5_times(first, second):
    limit = 5 * min(nanoseconds(*first) for _ in range(3))
    return any(nanoseconds(*second) < limit for _ in range(3))

# A write mustn't cost more in a longer array. One that did so in proportion would take 20 times as
# long here.
for workload in ["pairs", "blocks", "put_back", "far_first", "stack", "queue", "backward"]:
    if not is_within_5_times((200_000, workload), (4_000_000, workload)):
        sys.exit(f"{workload} takes over 5 times as long for each element in a longer array")

# Nor may a loop's step cost more for passing more gaps.
crossings = [f"cross_{form}_{spared}" for form in ["cells", "window", "table"] for spared in [2, 200]]
backward = [f"back_{name}" for name in ["take", "again", "far", "cells", "window", "table"]]
for workload in ["take_first", "take_again", "take_second", "take_far"] + crossings + backward:
    if not is_within_5_times((100_000, workload), (2_000_000, workload)):
        sys.exit(f"{workload} takes over 5 times as long for each step that passes more gaps")

# Nor may an operation on a range, for spanning more gaps or adding to a longer array.
for workload in ["span_cells", "span_window", "span_table", "add_cells", "add_gaps"]:
    if not is_within_5_times((100_000, workload), (2_000_000, workload)):
        sys.exit(f"{workload} takes over 5 times as long for each round in a longer array")

if not is_within_5_times((500_000, "put_back"), (500_000, "find_first")):
    sys.exit("a loop is slow to pass over gaps")
PYTHON
