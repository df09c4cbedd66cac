#!/usr/bin/env python3
"""Converts a column in which nearly every cell has its own spelling, so a pass for each would never end."""
import random
import sys

sys.dont_write_bytecode = True
from speed import convert, export, size

orders = size(50_000)
items = orders // 10
rng = random.Random(0)

with export() as write_row:
    for sheet, columns in [("Orders", "ABCDEFGHI"), ("Items", "AB")]:
        write_row(sheet, 1, *[f"Heading {column}" for column in columns])
    for row in range(2, orders + 2):
        # Every hundredth row has text, which only its SUM skips. Every tenth keeps the plain spelling.
        has_text = row % 100 == 1
        values = [row % items, 0, 1, 1, 1, 1, 1, "n/a" if has_text else 1]
        cells = [f"{column}{row}" for column in "ABCDEFGH"]
        spell = list if row % 10 == 0 else lambda parts: rng.sample(parts, len(parts))
        terms = spell(cells + [f"VLOOKUP({'+'.join(spell(cells[:2]))},Items!A:B,2,FALSE)"])
        formula = f"=SUM({','.join(terms)})" if has_text else f"={'+'.join(terms)}"
        write_row("Orders", row, *values, (row % items + 9 - has_text, formula))
    for at in range(items):
        write_row("Items", at + 2, at, 3)

summary = convert(timeout=60, fixed_cells=orders // 100)
assert " + ".join(f"{{Heading {column}}}" for column in "ABCDEFGH") in summary, summary
assert f"  Heading I: {orders // 100:,} fixed cells\n" in summary, summary
