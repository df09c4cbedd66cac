#!/usr/bin/env python3
"""Converts a large workbook, in which a search or a link for each pair of rows would never end."""
import os
import sys

sys.dont_write_bytecode = True
from speed import convert, export, size

orders = size(100_000)
items = orders // 5

with export() as write_row:
    write_row("Orders", 1, "Item", "Region", "Price", "Total", "Region total")
    for at in range(orders):
        row = at + 2
        write_row("Orders", row, f"item {at % items}", f"region {at % 4}",
                  (1.5, f"=VLOOKUP(A{row},Items!A:B,2,FALSE)"),
                  3 if at % 1000 == 0 else (3, f"=ROUND(C{row}*2,2)"),
                  (3 * orders // 4, f"=SUMIF(B:B,B{row},D:D)"))
    write_row("Items", 1, "Item", "Price", "Sold")
    for at in range(items):
        row = at + 2
        write_row("Items", row, f"item {at}", 1.5, (15, f"=SUMIF(Orders!A:A,A{row},Orders!D:D)"))

convert(timeout=120, fixed_cells=orders // 1000)
with open("new/tables/Orders.csv") as file:
    assert [line.split(",")[0] for line in file][1:] == [str(at + 2) for at in range(orders)]
written = sum(os.path.getsize(f"new/tables/{name}") for name in os.listdir("new/tables"))
assert written < os.path.getsize("cells.csv")
