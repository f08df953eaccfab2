# Generates two clients' samples and backlogs: short plain-text notices, and long HTML ones whose
# values lie deep in table markup. About one notice in ten has to be set aside.
import random

from harness import write

FOLDER_SIZE = 3000
rng = random.Random(1)

WORDS = """the order of a total new offer items on by our number terms ship return within days
please contact us if you have any questions about your delivery and we will be glad to help Order
Total Delivery Customer Payment see 12 30 free shop""".split()
NAMES = ["Ann Lee", "José Núñez", "Bo O'Neil", "Mary-Jo Smith", "Priya Rao"]
CITIES = ["Leeds", "São Paulo", "New York", "Köln", "Oslo"]
GOODS = ["Steel bolt", "Oak shelf", "Desk lamp", "Blue mug", "Wool socks", "Garden hose"]
PROSE = [" ".join(rng.choices(WORDS, k=rng.randint(8, 14))) + "." for _ in range(500)]


def money():
    return f"{rng.randrange(10**6) / 100:,.2f}"


def any_values(i):
    return {
        "order": f"{rng.choice(['A', 'EU', 'US'])}-{rng.randrange(10**7)}",
        "date": f"2026-{rng.randint(1, 12):02}-{rng.randint(1, 28):02}",
        "customer": NAMES[i % len(NAMES)],
        "email": f"{rng.choice(['ann.l', 'jose', 'bo'])}{rng.randrange(999)}@mail.example",
        "city": CITIES[i // 2 % len(CITIES)],
        "items": str(rng.randint(2, 120)),
        "subtotal": money(),
        "shipping": money(),
        "tax": money(),
        "total": money(),
        "card": f"{rng.randrange(10**4):04}",
        "tracking": f"1Z{rng.randrange(16**12):012X}",
    }


TEXT_FIELDS = "customer order date email city items subtotal total tracking".split()
TEXT_ROWS = [f"  {rng.randint(1, 9)} x {rng.choice(GOODS):30}{money():>10}" for _ in range(500)]
TEXT = """From: orders@shop.example
Subject: Thank you for your order

Hello {customer},

{advert}

Order number: {order}
Placed on {date} through our web shop.
Contact email: {email}
Delivery city: {city}
------------------------------------------------
{rows}
------------------------------------------------
{items} items will ship soon.
Subtotal: {subtotal} EUR
Grand total: {total} EUR
Tracking code: {tracking}

{terms}
"""


def text_notice(values):
    return TEXT.format(
        advert="\n".join(rng.choices(PROSE, k=rng.randint(2, 12))),
        rows="\n".join(rng.choices(TEXT_ROWS, k=rng.randint(2, 12))),
        terms="\n".join(rng.choices(PROSE, k=rng.randint(13, 38))),
        **values,
    )


CELL = '<td class="cell" style="padding:8px 12px;font-family:Arial,sans-serif;color:#333333"'


def html_row(label, value):
    cells = f'    {CELL} align="left">{label}</td>\n    {CELL} align="right">{value}</td>\n'
    return f"  <tr>\n{cells}  </tr>\n"


HTML_LABELS = {
    "order": "Order number",
    "date": "Order date",
    "customer": "Customer",
    "email": "Contact email",
    "city": "Delivery city",
    "items": "Number of items",
    "subtotal": "Subtotal",
    "shipping": "Shipping",
    "tax": "Sales tax",
    "total": "Grand total",
    "card": "Card ending",
    "tracking": "Tracking number",
}
HTML_FIELDS = list(HTML_LABELS)
HTML_ROWS = [html_row(rng.choice(GOODS + PROSE[:3]), money()) for _ in range(500)]


def html_notice(values):
    filler = rng.randint(3, 8)
    parts = ['<!DOCTYPE html>\n<html><body>\n<table width="100%" cellpadding="0" border="0">\n']
    for field, label in HTML_LABELS.items():
        parts += rng.choices(HTML_ROWS, k=filler + rng.randint(0, 1))
        parts.append(html_row(label, values[field]))
    return "".join(parts + rng.choices(HTML_ROWS, k=2)) + "</table>\n</body></html>\n"


CLIENTS = {"text": (text_notice, TEXT_FIELDS), "html": (html_notice, HTML_FIELDS)}


def changed_notice(fill, values):
    kind = rng.randrange(4)
    if kind == 0:
        return fill(values).replace("Grand total", "Amount due")
    if kind == 1:
        return fill(values).replace("Delivery city", "Order number")
    if kind == 2:
        return fill({**values, "total": "-" + values["total"]})
    text = fill(values)
    return text[: text.index("Subtotal")]


# Fills the folders CLIENT/samples and CLIENT/backlog. Returns the rows that records.csv should
# have, and the names of the notices that should be set aside.
def generate(client, count):
    fill, fields = CLIENTS[client]
    for i in range(10):
        marks = {name: "{{%s=%s}}" % (name, value) for name, value in any_values(i).items()}
        write(f"{client}/samples/{i}", fill(marks))

    records, pile = [["source file"] + fields], []
    for i in range(count):
        name, values = f"{i // FOLDER_SIZE:04}/order-{i:07}.{client}", any_values(i)
        if rng.random() < 0.1:
            write(f"{client}/backlog/{name}", changed_notice(fill, values))
            pile.append(name)
        else:
            write(f"{client}/backlog/{name}", fill(values))
            records.append([name] + [values[field] for field in fields])
    return records, pile
