"""Builds a program of jobs, and runs each in a process of its own to watch its peak memory.

From the project's top: python3 checks/run.py checks/main.stet [TOPIC or TOPIC/CASE]...
"""

import os
import signal
import subprocess
import sys
import tempfile

SECONDS_FOR_A_JOB = 120


def peak_megabytes(program, name):
    job = subprocess.Popen([program, name], preexec_fn=lambda: signal.alarm(SECONDS_FOR_A_JOB))
    _, status, usage = os.wait4(job.pid, 0)
    if status != 0:
        sys.exit(f"{name} failed")
    return usage.ru_maxrss >> (20 if sys.platform == "darwin" else 10)


source, *names = sys.argv[1:]
with tempfile.TemporaryDirectory() as folder:
    program = os.path.join(folder, "jobs")
    subprocess.run(["stet", "build", source, "-o", program], check=True)
    listing = subprocess.run([program, "--list", *names], stdout=subprocess.PIPE, text=True)
    if listing.returncode != 0:
        sys.exit(listing.returncode)

    for name, *limit in map(str.split, listing.stdout.splitlines()):
        peak = peak_megabytes(program, name)
        print(f"{name} peaked at {peak} MB", flush=True)
        if limit and peak >= int(limit[0]):
            sys.exit(f"{name} has to peak below {limit[0]} MB")
