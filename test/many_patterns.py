#!/usr/bin/env python3
"""Converts a list of 5,000 names that have wildcards in them, each of which fits only itself."""
import csv
import os
import subprocess
import sys

count = int(sys.argv[1]) if len(sys.argv) > 1 else 5000
shapes = ["Stainless steel hex bolt M6*{:06}", "*Écrou?inoxydable {:06}?*mm"]
names = [shapes[at % 2].format(at) for at in range(count)]

with open("cells.csv", "w", newline="", encoding="utf-8") as file:
    out = csv.writer(file)
    out.writerow(["sheet", "cell", "value", "formula"])
    for sheet, column, heading in [("Orders", "A", "Item"), ("Orders", "B", "Price"),
                                   ("Items", "A", "Item"), ("Items", "B", "Price"), ("Items", "C", "Sold")]:
        out.writerow([sheet, f"{column}1", heading, ""])
    for row, name in enumerate(names * 4, 2):
        out.writerows([["Orders", f"A{row}", name, ""],
                       ["Orders", f"B{row}", 2, f"=VLOOKUP(A{row},Items!A:B,2,FALSE)"]])
    for row, name in enumerate(names, 2):
        out.writerows([["Items", f"A{row}", name, ""], ["Items", f"B{row}", 2, ""],
                       ["Items", f"C{row}", 8, f"=SUMIF(Orders!A:A,A{row},Orders!B:B)"]])

command = [os.environ["PROGRAM"], "cells.csv", "--out", "new", "--places", "2"]
summary = subprocess.run(command, check=True, capture_output=True, text=True, timeout=10).stdout
assert summary.splitlines()[-1] == "0 fixed cells are listed in fixed-cells.csv.", summary
