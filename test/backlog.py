#!/usr/bin/env python3
# Runs the built program on a generated backlog, and compares its results with what went into each
# notice and with a regular-expression search. An argument sets the number of notices.
import csv
import json
import os
import random
import re
import subprocess
import sys
import time

import loads

COUNT = int(sys.argv[1]) if len(sys.argv) > 1 else 20_000
FIELDS = ["order", "date", "customer", "items", "total"]
TEMPLATE = """From: orders@shop.example
Subject: Thank you for order {subject}

{advert}
Order number: {order}
Placed on {date} by {customer} (account {account})
{items} items will ship soon.
Subtotal: {subtotal} EUR
Total: {total} EUR
{terms}
"""
WORDS = "the order of a Total new offer items on by our number terms: ship EUR (see) 12".split()
CLASSES = {"digits": b"0-9", "uppercase": b"A-Z", "lowercase": b"a-z", "non_ascii": b"\x80-\xff"}
rng = random.Random(1)
PROSE = [" ".join(["*"] + rng.choices(WORDS, k=rng.randrange(400)) + ["*"]) for _ in range(200)]

# Each of these changes a notice so that it has to be set aside.
CHANGES = [
    lambda text: text.replace("\nTotal: ", "\nNet Total: "),
    lambda text: text + "Order number: ZZ-1\n",
    lambda text: text.replace("\nTotal: ", "\nTotal: -"),
    lambda text: text[: text.index("\nTotal: ") + 9],
    lambda text: "",
]


def any_values():
    return {
        "order": f"{rng.choice(['A', 'EU', 'US'])}-{rng.randrange(10**7)}",
        "date": f"2026-{rng.randint(1, 12):02}-{rng.randint(1, 28):02}",
        "customer": rng.choice(["Ann Lee", "José Núñez", "Bo", "Mary Jo Smith", "王芳"]),
        "items": str(rng.randint(2, 120)),
        "total": f"{rng.randrange(10**6) / 100:,.2f}",
    }


def fill(values):
    return TEMPLATE.format(
        subject=rng.randrange(10**7),
        advert=rng.choice(PROSE),
        account=rng.randrange(10**5),
        subtotal=rng.randrange(1000),
        terms=rng.choice(PROSE),
        **values,
    )


def write(path, text):
    os.makedirs(os.path.dirname(path), exist_ok=True)
    with open(path, "wb") as file:
        file.write(text.encode())


def read(path):
    with open(path, "rb") as file:
        return file.read()


def read_rows(path):
    with open(path, newline="", encoding="utf-8") as file:
        return list(csv.reader(file))


def run(*arguments, stdout=None):
    start = time.monotonic()
    subprocess.run([os.environ["PROGRAM"], *arguments], stdout=stdout, check=True, timeout=120)
    print(f"{arguments[0]} took {time.monotonic() - start:.2f} s")


def pattern_for(rule):
    allowed = b"".join(CLASSES[name] for name in rule["classes"])
    allowed += re.escape(rule["symbols"].encode())
    before, after = (re.escape(rule[side].encode()) for side in ("before", "after"))
    return re.compile(b"%s([%s]+)(?=%s)" % (before, allowed, after))


def check_results(backlog, out, records, pile):
    assert read_rows(f"{out}/records.csv") == records
    assert sorted({row[0] for row in read_rows(f"{out}/review.csv")[1:]}) == pile
    assert sum(len(files) for _, _, files in os.walk(f"{out}/review")) == len(pile)
    for name in pile:
        assert read(f"{out}/review/{name}") == read(f"{backlog}/{name}"), name


def check_backlog():
    for i in range(6):
        marks = {name: "{{%s=%s}}" % (name, value) for name, value in any_values().items()}
        write(f"samples/{i}", fill(marks))
    run("learn", "samples", "-o", "recipe.json")

    records, pile = [], []
    for i in range(COUNT):
        name, values = f"{i // 5000:04}/{i:07}.txt", any_values()
        text = fill(values)
        if rng.random() < 0.02:
            text = rng.choice(CHANGES)(text)
            pile.append(name)
        else:
            records.append([name] + [values[field] for field in FIELDS])
        write(f"backlog/{name}", text)
    run("extract", "recipe.json", "backlog", "-o", "out")
    check_results("backlog", "out", [["source file"] + FIELDS] + records, pile)

    patterns = [pattern_for(rule) for rule in json.loads(read("recipe.json"))["fields"]]
    for name, *values in records:
        notice = read(f"backlog/{name}")
        for pattern, value in zip(patterns, values):
            assert pattern.findall(notice) == [value.encode()], name


def check_client(client, count):
    records, pile = loads.generate(client, count)
    run("learn", f"{client}/samples", "-o", f"{client}/recipe.json")
    run("extract", f"{client}/recipe.json", f"{client}/backlog", "-o", f"{client}/out")
    check_results(f"{client}/backlog", f"{client}/out", records, pile)


# Every byte here could start a value, so a search that tried each start would never finish.
def check_hostile_notice():
    rule = {"name": "n", "before": " ", "after": ";", "classes": ["digits"], "symbols": " "}
    write("hostile/recipe.json", json.dumps({"fields": [rule]}))
    write("hostile/backlog/spaces", " " * 50_000_000 + "x 7;")
    run("extract", "hostile/recipe.json", "hostile/backlog", "-o", "hostile/out")
    assert read_rows("hostile/out/records.csv") == [["source file", "n"], ["spaces", "7"]]


# The label is at every position, so comparing it at each would never finish.
def check_hostile_label():
    rule = {"name": "n", "before": " " * 500_000, "after": ";", "label": "before"}
    write("hostile/label.json", json.dumps({"fields": [{**rule, "classes": [], "symbols": "-"}]}))
    run("extract", "hostile/label.json", "hostile/backlog", "-o", "hostile/label")
    assert read_rows("hostile/label/review.csv")[1][2].startswith("repeated label")


# Every space here could end a padded anchor, or be a label's text, so looking back from each would
# never finish.
def check_hostile_spaces():
    rule = {"after": ";", "classes": ["digits"], "symbols": " "}
    padded = {**rule, "name": "a", "before": "  ", "padded": True}
    indented = {**rule, "name": "b", "before": "\n ", "label": "before"}
    write("spaces/recipe.json", json.dumps({"fields": [padded, indented]}))
    write("spaces/backlog/n", "x" + " " * 25_000_000 + "x  " * 8_000_000 + "7;\n 8;")
    run("extract", "spaces/recipe.json", "spaces/backlog", "-o", "spaces/out")
    assert read_rows("spaces/out/records.csv")[1:] == [["n", "7", "8"]]


# Every value is at the end of one long line, whose start is only looked for once.
def check_hostile_line():
    rule = {"after": ";", "label": "before", "classes": ["digits"], "symbols": "", "opening": "Dear"}
    fields = [{**rule, "name": f"f{i}", "before": f" No {i}: "} for i in range(2000)]
    values = "".join(f" No {i}: {i};" for i in range(2000))
    write("line/recipe.json", json.dumps({"fields": fields}))
    write("line/backlog/n", "Dear" + "-" * 50_000_000 + values)
    run("extract", "line/recipe.json", "line/backlog", "-o", "line/out")
    assert read_rows("line/out/records.csv")[1:] == [["n", *map(str, range(2000))]]


# Files lie between subfolders of all sizes, so several cores make the same folders of the pile.
def check_ragged_tree():
    rule = {"name": "n", "before": "No: ", "after": "", "label": "before", "classes": ["digits"]}
    write("ragged/recipe.json", json.dumps({"fields": [{**rule, "symbols": ""}]}))
    numbers = {}
    for i in range(12_000):
        folders = [str(min(rng.randrange(30), 9)) for _ in range(rng.randrange(4))]
        name = "/".join(folders + [f"{i}.txt"])
        numbers[name] = str(i) if i % 3 else "none"
        write(f"ragged/backlog/{name}", f"No: {numbers[name]}")
    run("extract", "ragged/recipe.json", "ragged/backlog", "-o", "ragged/out")

    names = sorted(numbers, key=lambda name: name.split("/"))
    records = [[name, numbers[name]] for name in names if numbers[name] != "none"]
    pile = sorted(name for name in names if numbers[name] == "none")
    check_results("ragged/backlog", "ragged/out", [["source file", "n"]] + records, pile)


# These share megabytes of text, which offers hundreds of thousands of anchors.
def check_large_samples():
    for i in range(3):
        write(f"large/{i}", "a b\n" * 500_000 + "Total: {{total=%d}}\n" % i + "c d\n" * 500_000)
    run("learn", "large", "-o", "large.json")
    assert json.loads(read("large.json"))["fields"][0]["before"] == "\nTotal: "


# Only the first words of a line can be an opening, however many more it has.
def check_large_line():
    rows = "".join("Row %s: {{%s=1}}; " % (name, name) for name in "abcdefghijklmnopqrst")
    write("wordy/sample", "ab cd " * 700_000 + rows)
    run("learn", "wordy", "-o", "wordy.json", stdout=subprocess.DEVNULL)
    assert [rule["opening"] for rule in json.loads(read("wordy.json"))["fields"]] == ["ab cd ab"] * 20


# The label's word lies beyond a megabyte of tags, and as many brackets that are never closed.
def check_large_markup():
    label = "Total" + "<&" * 500_000 + "<b c>" * 200_000
    for i in range(2):
        write(f"markup/{i}", label + "{{total=%d}}\n" % i)
    run("learn", "markup", "-o", "markup.json", stdout=subprocess.DEVNULL)
    assert json.loads(read("markup.json"))["fields"][0]["before"] == label


check_backlog()
check_client("text", 20_000)
check_client("html", 4_000)
check_hostile_notice()
check_hostile_label()
check_hostile_spaces()
check_hostile_line()
check_ragged_tree()
check_large_samples()
check_large_line()
check_large_markup()
