#!/usr/bin/env python3
# Runs the built program on hostile notices and recipes, a ragged tree of folders and huge samples.
import json
import random

from harness import check_results, read, read_rows, run, write

rng = random.Random(1)


# Every byte here could start a value, so a search that tried each start would never finish.
def check_hostile_notice():
    rule = {"name": "n", "before": " ", "after": ";", "classes": ["digits"], "symbols": " "}
    write("hostile/recipe.json", json.dumps({"fields": [rule]}))
    write("hostile/backlog/spaces", " " * 50_000_000 + "x 7;")
    run("extract", "hostile/recipe.json", "hostile/backlog", "-o", "hostile/out")
    assert read_rows("hostile/out/records.csv") == [["source file", "n"], ["spaces", "7"]]


# The label is at every position, so comparing it at each would never finish.
def check_hostile_label():
    rule = {"name": "n", "before": " " * 500_000, "after": ";", "label": "before"}
    write("hostile/label.json", json.dumps({"fields": [{**rule, "classes": [], "symbols": "-"}]}))
    run("extract", "hostile/label.json", "hostile/backlog", "-o", "hostile/label")
    assert read_rows("hostile/label/review.csv")[1][2].startswith("repeated label")


# Every space here could end a padded anchor, or be a label's text, so looking back from each would
# never finish.
def check_hostile_spaces():
    rule = {"after": ";", "classes": ["digits"], "symbols": " "}
    padded = {**rule, "name": "a", "before": "  ", "padded": True}
    indented = {**rule, "name": "b", "before": "\n ", "label": "before"}
    write("spaces/recipe.json", json.dumps({"fields": [padded, indented]}))
    write("spaces/backlog/n", "x" + " " * 25_000_000 + "x  " * 8_000_000 + "7;\n 8;")
    run("extract", "spaces/recipe.json", "spaces/backlog", "-o", "spaces/out")
    assert read_rows("spaces/out/records.csv")[1:] == [["n", "7", "8"]]


# Every value is at the end of one long line, whose start is only looked for once.
def check_hostile_line():
    rule = {"after": ";", "label": "before", "classes": ["digits"], "symbols": "", "opening": "Dear"}
    fields = [{**rule, "name": f"f{i}", "before": f" No {i}: "} for i in range(2000)]
    values = "".join(f" No {i}: {i};" for i in range(2000))
    write("line/recipe.json", json.dumps({"fields": fields}))
    write("line/backlog/n", "Dear" + "-" * 50_000_000 + values)
    run("extract", "line/recipe.json", "line/backlog", "-o", "line/out")
    assert read_rows("line/out/records.csv")[1:] == [["n", *map(str, range(2000))]]


# Files lie between subfolders of all sizes, so several cores make the same folders of the pile.
def check_ragged_tree():
    rule = {"name": "n", "before": "No: ", "after": "", "label": "before", "classes": ["digits"]}
    write("ragged/recipe.json", json.dumps({"fields": [{**rule, "symbols": ""}]}))
    numbers = {}
    for i in range(12_000):
        folders = [str(min(rng.randrange(30), 9)) for _ in range(rng.randrange(4))]
        name = "/".join(folders + [f"{i}.txt"])
        numbers[name] = str(i) if i % 3 else "none"
        write(f"ragged/backlog/{name}", f"No: {numbers[name]}")
    run("extract", "ragged/recipe.json", "ragged/backlog", "-o", "ragged/out")

    names = sorted(numbers, key=lambda name: name.split("/"))
    records = [[name, numbers[name]] for name in names if numbers[name] != "none"]
    pile = sorted(name for name in names if numbers[name] == "none")
    check_results("ragged/backlog", "ragged/out", [["source file", "n"]] + records, pile)


# These share megabytes of text, which offers hundreds of thousands of anchors.
def check_large_samples():
    for i in range(3):
        write(f"large/{i}", "a b\n" * 500_000 + "Total: {{total=%d}}\n" % i + "c d\n" * 500_000)
    run("learn", "large", "-o", "large.json")
    assert json.loads(read("large.json"))["fields"][0]["before"] == "\nTotal: "


# Only the first words of a line can be an opening, however many more it has.
def check_large_line():
    rows = "".join("Row %s: {{%s=1}}; " % (name, name) for name in "abcdefghijklmnopqrst")
    write("wordy/sample", "ab cd " * 700_000 + rows)
    run("learn", "wordy", "-o", "wordy.json")
    assert [rule["opening"] for rule in json.loads(read("wordy.json"))["fields"]] == ["ab cd ab"] * 20


# The label's word lies beyond a megabyte of tags, and as many brackets that are never closed.
def check_large_markup():
    label = "Total" + "<&" * 500_000 + "<b c>" * 200_000
    for i in range(2):
        write(f"markup/{i}", label + "{{total=%d}}\n" % i)
    run("learn", "markup", "-o", "markup.json")
    assert json.loads(read("markup.json"))["fields"][0]["before"] == label


check_hostile_notice()
check_hostile_label()
check_hostile_spaces()
check_hostile_line()
check_ragged_tree()
check_large_samples()
check_large_line()
check_large_markup()
