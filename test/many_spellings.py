#!/usr/bin/env python3
"""Converts a column in which nearly every cell has its own spelling, so a pass for each would never end."""
import csv
import os
import random
import subprocess
import sys

orders = int(sys.argv[1]) if len(sys.argv) > 1 else 50_000
items = orders // 10
rng = random.Random(0)

with open("cells.csv", "w", newline="") as file:
    out = csv.writer(file)
    out.writerow(["sheet", "cell", "value", "formula"])
    out.writerows([sheet, f"{column}1", f"Heading {column}", ""]
                  for sheet, columns in [("Orders", "ABCDEFGHI"), ("Items", "AB")] for column in columns)
    for row in range(2, orders + 2):
        # Every hundredth row has text, which only its SUM skips. Every tenth keeps the plain spelling.
        has_text = row % 100 == 1
        values = [row % items, 0, 1, 1, 1, 1, 1, "n/a" if has_text else 1]
        cells = [f"{column}{row}" for column in "ABCDEFGH"]
        out.writerows(["Orders", cell, value, ""] for cell, value in zip(cells, values))
        spell = list if row % 10 == 0 else lambda parts: rng.sample(parts, len(parts))
        terms = spell(cells + [f"VLOOKUP({'+'.join(spell(cells[:2]))},Items!A:B,2,FALSE)"])
        formula = f"=SUM({','.join(terms)})" if has_text else f"={'+'.join(terms)}"
        out.writerow(["Orders", f"I{row}", row % items + 9 - has_text, formula])
    for at in range(items):
        out.writerows([["Items", f"A{at + 2}", at, ""], ["Items", f"B{at + 2}", 3, ""]])

command = [os.environ["PROGRAM"], "cells.csv", "--out", "new", "--places", "2"]
summary = subprocess.run(command, check=True, capture_output=True, text=True, timeout=60).stdout
assert " + ".join(f"{{Heading {column}}}" for column in "ABCDEFGH") in summary, summary
assert f"  Heading I: {orders // 100:,} fixed cells\n" in summary, summary
