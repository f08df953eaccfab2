# What the scripts share: running the built program, and writing and reading its files.
import csv
import os
import subprocess
import time


# Returns what the program prints. It has to exit with 0 within the time limit.
def run(*arguments, seconds=120):
    start = time.monotonic()
    command = [os.environ["PROGRAM"], *arguments]
    done = subprocess.run(command, stdout=subprocess.PIPE, check=True, timeout=seconds, text=True)
    print(f"{arguments[0]} {arguments[1]} took {time.monotonic() - start:.2f} s")
    return done.stdout


def write(path, text):
    os.makedirs(os.path.dirname(path), exist_ok=True)
    with open(path, "wb") as file:
        file.write(text.encode())


def read(path):
    with open(path, "rb") as file:
        return file.read()


# The first row is the header.
def read_rows(path):
    with open(path, newline="", encoding="utf-8") as file:
        return list(csv.reader(file))


# `records` has the rows of records.csv, and `pile` the sorted names of the notices set aside.
def check_results(backlog, out, records, pile):
    assert read_rows(f"{out}/records.csv") == records
    assert sorted({row[0] for row in read_rows(f"{out}/review.csv")[1:]}) == pile
    assert sum(len(files) for _, _, files in os.walk(f"{out}/review")) == len(pile)
    for name in pile:
        assert read(f"{out}/review/{name}") == read(f"{backlog}/{name}"), name
