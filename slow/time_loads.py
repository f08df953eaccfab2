#!/usr/bin/env python3
# usage: slow/time_loads.py FOLDER PROGRAM...
# Times builds in turns on the two full backlogs, and checks that they write the same results. The
# backlogs take 5 GB in FOLDER, and are kept there for the next run.
import os
import shutil
import statistics
import subprocess
import sys
import time

sys.path.insert(0, os.path.join(os.path.dirname(os.path.abspath(__file__)), "..", "test"))
import loads

COUNTS = {"text": 500_000, "html": 100_000}
ROUNDS = 5


# Returns the run's seconds, its seconds of CPU and its peak megabytes.
def measure(program, client, out):
    command = [program, "extract", f"{client}/recipe.json", f"{client}/backlog", "-o", out]
    os.sync()
    start = time.monotonic()
    done = subprocess.run(["time", "-f", "%U %S %M", *command], check=True, capture_output=True)
    seconds = time.monotonic() - start
    user, system, kilobytes = map(float, done.stderr.split())
    return seconds, user + system, kilobytes / 1024


def compare(programs, client):
    if not os.path.exists(f"{client}/recipe.json"):
        loads.generate(client, COUNTS[client])
        learn = [programs[0], "learn", f"{client}/samples", "-o", f"{client}/recipe.json"]
        subprocess.run(learn, check=True, capture_output=True)

    expected = f"results/{client}"
    measure(programs[0], client, expected)  # This also brings the backlog into the cache.
    rounds = [
        [measure(program, client, f"{expected}-{i}-{turn}") for i, program in enumerate(programs)]
        for turn in range(ROUNDS)
    ]
    for i, runs in enumerate(zip(*rounds)):
        subprocess.run(["diff", "-rq", expected, f"{expected}-{i}-0"], check=True)
        seconds, cpu, megabytes = map(statistics.median, zip(*runs))
        print(f"{client}: {seconds:.3f} s, {cpu:.2f} s of CPU, {megabytes:.1f} MB  {programs[i]}")


def main(folder, *programs):
    programs = [os.path.abspath(program) for program in programs]
    os.makedirs(f"{folder}/results")
    os.chdir(folder)
    try:
        for client in COUNTS:
            compare(programs, client)
    finally:
        # Only now, since ext4 is slow to create files for some minutes after many were removed.
        shutil.rmtree("results")


main(*sys.argv[1:])
