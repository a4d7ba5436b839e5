#!/bin/sh
# Runs every workload on large arrays, and checks the peak memory of those that promise to be small.
set -e

work=$(mktemp -d)
trap 'rm -rf "$work"' EXIT
stet build bench/main.stet -o "$work/bench"
"$work/bench" 1000000

# Takes a workload, a number of elements and a limit in megabytes.
peaks_below() {
  python3 - "$work/bench" "$@" <<'PYTHON'
import resource, subprocess, sys

bench, workload, elements, limit = sys.argv[1:]
subprocess.run([bench, elements, workload], check=True)
peak = resource.getrusage(resource.RUSAGE_CHILDREN).ru_maxrss
megabytes = peak >> (20 if sys.platform == "darwin" else 10)
print(f"{workload} peaked at {megabytes} MB, and may take {limit}")
sys.exit(megabytes >= int(limit))
PYTHON
}

peaks_below bytes 20000000 40    # As ints, these would take 153 MB.
peaks_below ints 20000000 165    # They take 153 MB, and would take 172 as mixed values.
peaks_below floats 20000000 165
peaks_below sparse 100000 40     # Their indexes go up to 2^52.
peaks_below queue 5000000 30     # Only the last 100 elements are left at any time.
peaks_below garbage 5000000 30
