#!/bin/sh
# Checks that removing the first of many scattered elements costs about the same among 32 million as
# among one million. Run it from the project's top. It needs about 1.2 GB.
set -e

work=$(mktemp -d)
trap 'rm -rf "$work"' EXIT
stet build bench/main.stet -o "$work/bench"

python3 - "$work/bench" <<'PYTHON'
import subprocess, sys

def nanoseconds(size):
    run = subprocess.run([sys.argv[1], str(size), "far_queue"], check=True, stdout=subprocess.PIPE)
    return float(run.stdout.split()[1])

short, long = (min(nanoseconds(size) for _ in range(3)) for size in [1_000_000, 32_000_000])
print(f"Each element takes {short} ns among one million, and {long} ns among 32 million")
sys.exit(long >= 2.5 * short)
PYTHON
