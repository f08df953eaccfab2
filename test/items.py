#!/usr/bin/env python3
# Runs the built program on orders that have lists: many small ones, and some of 100,000 items.
import random
import string

from harness import read_rows, run, write
from loads import GOODS, money

LARGE = 100_000
TIME_LIMIT = 30
rng = random.Random(1)


# Returns the summary, the rows of items.csv below its header, and the kind of each reason.
def learn_and_extract(client, samples, notices, options=()):
    for i, sample in enumerate(samples):
        write(f"{client}/samples/{i}", sample)
    for name, notice in notices.items():
        write(f"{client}/backlog/{name}", notice)
    recipe, out = f"{client}/recipe.json", f"{client}/out"
    run("learn", f"{client}/samples", "-o", recipe, *options, seconds=TIME_LIMIT)
    summary = run("extract", recipe, f"{client}/backlog", "-o", out, seconds=TIME_LIMIT)
    reasons = {row[0]: row[2].split(":")[0] for row in read_rows(f"{out}/review.csv")[1:]}
    return summary, read_rows(f"{out}/items.csv")[1:], reasons


def any_items(count):
    return [[str(rng.randint(1, 30)), rng.choice(GOODS), money()] for _ in range(count)]


def marked(items):
    columns = ["qty", "name", "price"]
    return [["{{item.%s=%s}}" % pair for pair in zip(columns, item)] for item in items]


def text_order(items):
    rows = "".join(f"{qty:>4} x {name:20} £{price}\r\n" for qty, name, price in items)
    return f"Your order\r\nItems:\r\n{rows}\r\nThank you\r\n"


def text_sample(items):
    return text_order([[" " * rng.randint(1, 9) + qty, *rest] for qty, *rest in marked(items)])


def html_order(items):
    cell = '  <td style="padding:8px 12px;font-family:Arial,sans-serif">%s</td>\n'
    rows = "".join(f"<tr>\n{cell * 3 % tuple(item)}</tr>\n" for item in items)
    return f"<h2>Goods</h2>\n<table>\n{rows}</table>\n<p>Thank you</p>\n"


def check_orders(client, fill, samples):
    notices, rows, pile = {}, [], {}
    for i, count in enumerate([LARGE, LARGE] + [rng.randint(1, 12) for _ in range(3000)]):
        name, items = f"{i:04}", any_items(count)
        if i % 10 == 0:
            rng.choice(items)[1] = "Salt & pepper"
            pile[name] = "no value fits"
        else:
            rows += [[name, str(number), *item] for number, item in enumerate(items, 1)]
        notices[name] = fill(items)

    summary = f"2,701 records with {len(rows):,} items, 301 set aside for review\n"
    assert learn_and_extract(client, samples, notices) == (summary, rows, pile)


# Each line can be divided in many ways, so a search that tried every reading would never finish.
def check_many_readings():
    sample = "Items:\n" + "{{item.a=a b}}  {{item.b=c d}}  {{item.c=e f}}\n" * 2 + "End\n"
    lines = "a b c d e f g h i j\n" * LARGE
    notices = {
        "many": f"Items:\n{lines}End\n",
        "none": f"Items:\n{lines}?\nEnd\n",
        "wide": "Items:\n" + "a " * 10 * LARGE + "?\nEnd\n",
    }
    _, rows, reasons = learn_and_extract("readings", [sample], notices)
    assert rows == []
    assert reasons == {"many": "competing values", "none": "no value fits", "wide": "no value fits"}


# Every item could begin the list, so a search that read on from each would never finish.
def check_many_starts():
    samples = [name + ": {{item.a=a:b c}}, {{item.a=c}}; End" for name in ["Ann", "Bob"]]
    notices = {"late": "a: b, " * LARGE + "?: z; End", "all": "Cy: " + "a b, " * LARGE + "z; End"}
    _, rows, reasons = learn_and_extract("starts", samples, notices)
    assert reasons == {}
    assert rows[LARGE:] == [["all", str(LARGE + 1), "z"], ["late", "1", "z"]]


# The goods have every kind of punctuation, which only thousands of --allow options tell of.
def check_allowed():
    items = any_items(LARGE)
    for item in items:
        item[1] += rng.choice(string.punctuation)
    notices = {"good": text_order(items), "refund": text_order(items + [["1", "Jug", "-6.00"]])}
    options = [f"--allow=item.name={symbol}" for symbol in string.punctuation * 100]
    samples = [text_sample(any_items(count)) for count in [LARGE, 1, 2, 3]]
    _, rows, reasons = learn_and_extract("allowed", samples, notices, options)
    assert rows == [["good", str(number), *item] for number, item in enumerate(items, 1)]
    assert reasons == {"refund": "no value fits"}


check_orders("text", text_order, [text_sample(any_items(count)) for count in [LARGE, 1, 2, 3]])
check_orders("html", html_order, [html_order(marked(any_items(20)))])
check_many_readings()
check_many_starts()
check_allowed()
