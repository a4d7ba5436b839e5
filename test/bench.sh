#!/bin/sh
# Runs every benchmark, for the answers that it checks.
exec python3 checks/run.py bench/main.stet
