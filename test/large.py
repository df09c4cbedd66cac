#!/usr/bin/env python3
"""Converts a large workbook, in which a search or a link for each pair of rows would never end."""
import csv
import os
import subprocess
import sys

orders = int(sys.argv[1]) if len(sys.argv) > 1 else 100_000
items = orders // 5

with open("cells.csv", "w", newline="") as file:
    out = csv.writer(file)
    out.writerow(["sheet", "cell", "value", "formula"])

    def write_row(sheet, row, *cells):
        for column, cell in zip("ABCDE", cells):
            value, formula = cell if isinstance(cell, tuple) else (cell, "")
            out.writerow([sheet, f"{column}{row}", value, formula])

    write_row("Orders", 1, "Item", "Region", "Price", "Total", "Region total")
    for at in range(orders):
        row = at + 2
        write_row("Orders", row, f"item {at % items}", f"region {at % 4}",
                  (1.5, f"=VLOOKUP(A{row},Items!A:B,2,FALSE)"),
                  3 if at % 1000 == 0 else (3, f"=ROUND(C{row}*2,2)"),
                  (3 * orders // 4, f"=SUMIF(B:B,B{row},D:D)"))
    write_row("Items", 1, "Item", "Price", "Sold")
    for at in range(items):
        row = at + 2
        write_row("Items", row, f"item {at}", 1.5, (15, f"=SUMIF(Orders!A:A,A{row},Orders!D:D)"))

command = [os.environ["PROGRAM"], "cells.csv", "--out", "new", "--places", "2"]
summary = subprocess.run(command, check=True, capture_output=True, text=True, timeout=120).stdout
assert f"{orders // 1000} fixed cells are listed" in summary.replace(",", ""), summary
with open("new/tables/Orders.csv") as file:
    assert [line.split(",")[0] for line in file][1:] == [str(at + 2) for at in range(orders)]
written = sum(os.path.getsize(f"new/tables/{name}") for name in os.listdir("new/tables"))
assert written < os.path.getsize("cells.csv")
