#!/usr/bin/env python3
# Runs the built program on generated backlogs, and compares its results with what went into each
# notice. The first is also checked by a regular-expression search, and an argument sets its size.
import json
import random
import re
import sys

import loads
from harness import check_results, read, run, write

COUNT = int(sys.argv[1]) if len(sys.argv) > 1 else 20_000
FIELDS = ["order", "date", "customer", "items", "total"]
TEMPLATE = """From: orders@shop.example
Subject: Thank you for order {subject}

{advert}
Order number: {order}
Placed on {date} by {customer} (account {account})
{items} items will ship soon.
Subtotal: {subtotal} EUR
Total: {total} EUR
{terms}
"""
WORDS = "the order of a Total new offer items on by our number terms: ship EUR (see) 12".split()
CLASSES = {"digits": b"0-9", "uppercase": b"A-Z", "lowercase": b"a-z", "non_ascii": b"\x80-\xff"}
rng = random.Random(1)
PROSE = [" ".join(["*"] + rng.choices(WORDS, k=rng.randrange(400)) + ["*"]) for _ in range(200)]

# Each of these changes a notice so that it has to be set aside.
CHANGES = [
    lambda text: text.replace("\nTotal: ", "\nNet Total: "),
    lambda text: text + "Order number: ZZ-1\n",
    lambda text: text.replace("\nTotal: ", "\nTotal: -"),
    lambda text: text[: text.index("\nTotal: ") + 9],
    lambda text: "",
]


def any_values():
    return {
        "order": f"{rng.choice(['A', 'EU', 'US'])}-{rng.randrange(10**7)}",
        "date": f"2026-{rng.randint(1, 12):02}-{rng.randint(1, 28):02}",
        "customer": rng.choice(["Ann Lee", "José Núñez", "Bo", "Mary Jo Smith", "王芳"]),
        "items": str(rng.randint(2, 120)),
        "total": f"{rng.randrange(10**6) / 100:,.2f}",
    }


def fill(values):
    return TEMPLATE.format(
        subject=rng.randrange(10**7),
        advert=rng.choice(PROSE),
        account=rng.randrange(10**5),
        subtotal=rng.randrange(1000),
        terms=rng.choice(PROSE),
        **values,
    )


def pattern_for(rule):
    allowed = b"".join(CLASSES[name] for name in rule["classes"])
    allowed += re.escape(rule["symbols"].encode())
    before, after = (re.escape(rule[side].encode()) for side in ("before", "after"))
    return re.compile(b"%s([%s]+)(?=%s)" % (before, allowed, after))


def check_backlog():
    for i in range(6):
        marks = {name: "{{%s=%s}}" % (name, value) for name, value in any_values().items()}
        write(f"samples/{i}", fill(marks))
    run("learn", "samples", "-o", "recipe.json")

    records, pile = [], []
    for i in range(COUNT):
        name, values = f"{i // 5000:04}/{i:07}.txt", any_values()
        text = fill(values)
        if rng.random() < 0.02:
            text = rng.choice(CHANGES)(text)
            pile.append(name)
        else:
            records.append([name] + [values[field] for field in FIELDS])
        write(f"backlog/{name}", text)
    run("extract", "recipe.json", "backlog", "-o", "out")
    check_results("backlog", "out", [["source file"] + FIELDS] + records, pile)

    patterns = [pattern_for(rule) for rule in json.loads(read("recipe.json"))["fields"]]
    for name, *values in records:
        notice = read(f"backlog/{name}")
        for pattern, value in zip(patterns, values):
            assert pattern.findall(notice) == [value.encode()], name


def check_client(client, count):
    records, pile = loads.generate(client, count)
    run("learn", f"{client}/samples", "-o", f"{client}/recipe.json")
    run("extract", f"{client}/recipe.json", f"{client}/backlog", "-o", f"{client}/out")
    check_results(f"{client}/backlog", f"{client}/out", records, pile)


check_backlog()
check_client("text", 20_000)
check_client("html", 4_000)
