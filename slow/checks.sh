#!/bin/sh
# Runs the slow checks on time. Run it from the project's top, on a quiet machine.
exec python3 checks/run.py slow/main.stet
