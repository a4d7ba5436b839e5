#!/bin/sh
# Checks the peak memory of operations on large ranges.
set -e

work=$(mktemp -d)
trap 'rm -rf "$work"' EXIT
stet build bench/ranges.stet -o "$work/ranges"

# Takes a limit in megabytes, and then one of those programs and its arguments.
peaks_below() {
  python3 - "$work" "$@" <<'PYTHON'
import resource, subprocess, sys

work, limit, program, *arguments = sys.argv[1:]
subprocess.run([f"{work}/{program}", *arguments], check=True)
peak = resource.getrusage(resource.RUSAGE_CHILDREN).ru_maxrss
megabytes = peak >> (20 if sys.platform == "darwin" else 10)
print(f"{arguments[-1]} peaked at {megabytes} MB, and may take {limit}")
sys.exit(megabytes >= int(limit))
PYTHON
}

# Each of these has an array of 8 MB.
peaks_below 80 ranges script_slices
peaks_below 80 ranges host_slices
peaks_below 100 ranges gaps
