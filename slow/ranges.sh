#!/bin/sh
# Checks that each operation on a range keeps up with the loop that it replaces. Run it from the
# project's top, on a quiet machine.
set -e

work=$(mktemp -d)
trap 'rm -rf "$work"' EXIT
stet build bench/ranges.stet -o "$work/ranges"
"$work/ranges"
