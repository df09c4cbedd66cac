#!/usr/bin/env python3
"""Converts 300,000 guarded rows, in which every hundredth item is misspelled."""
import csv
import os
import subprocess
import sys

orders = int(sys.argv[1]) if len(sys.argv) > 1 else 300_000
items = orders // 10

with open("cells.csv", "w", newline="") as file:
    out = csv.writer(file)
    out.writerow(["sheet", "cell", "value", "formula"])
    for sheet, headings in [("Orders", ["Item", "Count", "Price", "Total"]), ("Items", ["Item", "Price"])]:
        out.writerows([sheet, f"{column}1", heading, ""] for column, heading in zip("ABCD", headings))
    for row in range(2, orders + 2):
        item, price = (f"itme {row}", 0) if row % 100 == 0 else (f"item {row % items}", 3)
        count = row % 7 or ""
        out.writerows([
            ["Orders", f"A{row}", item, ""],
            ["Orders", f"B{row}", count, ""],
            ["Orders", f"C{row}", price, f"=IFERROR(VLOOKUP(A{row},Items!A:B,2,FALSE),0)"],
            ["Orders", f"D{row}", count and count * price, f'=IF(B{row}="","",B{row}*C{row})']])
    for at in range(items):
        out.writerows([["Items", f"A{at + 2}", f"item {at}", ""], ["Items", f"B{at + 2}", 3, ""]])

command = [os.environ["PROGRAM"], "cells.csv", "--out", "new", "--places", "2"]
summary = subprocess.run(command, check=True, capture_output=True, text=True, timeout=60).stdout
assert f"  Price: {orders // 100:,} records with no match in Items, first C100\n" in summary, summary
assert summary.splitlines()[-1] == "0 fixed cells are listed in fixed-cells.csv.", summary
