#!/bin/sh
# Checks the rules on time and memory.
exec python3 checks/run.py checks/main.stet
