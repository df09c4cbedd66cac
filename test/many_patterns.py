#!/usr/bin/env python3
"""Converts a list of 5,000 names that have wildcards in them, each of which fits only itself."""
import sys

sys.dont_write_bytecode = True
from speed import convert, export, size

shapes = ["Stainless steel hex bolt M6*{:06}", "*Écrou?inoxydable {:06}?*mm"]
names = [shapes[at % 2].format(at) for at in range(size(5000))]

with export() as write_row:
    write_row("Orders", 1, "Item", "Price")
    write_row("Items", 1, "Item", "Price", "Sold")
    for row, name in enumerate(names * 4, 2):
        write_row("Orders", row, name, (2, f"=VLOOKUP(A{row},Items!A:B,2,FALSE)"))
    for row, name in enumerate(names, 2):
        write_row("Items", row, name, 2, (8, f"=SUMIF(Orders!A:A,A{row},Orders!B:B)"))

convert(timeout=10)
