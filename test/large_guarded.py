#!/usr/bin/env python3
"""Converts 300,000 guarded rows, in which every hundredth item is misspelled."""
import sys

sys.dont_write_bytecode = True
from speed import convert, export, size

orders = size(300_000)
items = orders // 10

with export() as write_row:
    write_row("Orders", 1, "Item", "Count", "Price", "Total")
    write_row("Items", 1, "Item", "Price")
    for row in range(2, orders + 2):
        item, price = (f"itme {row}", 0) if row % 100 == 0 else (f"item {row % items}", 3)
        count = row % 7 or ""
        write_row("Orders", row, item, count,
                  (price, f"=IFERROR(VLOOKUP(A{row},Items!A:B,2,FALSE),0)"),
                  (count and count * price, f'=IF(B{row}="","",B{row}*C{row})'))
    for at in range(items):
        write_row("Items", at + 2, f"item {at}", 3)

summary = convert(timeout=60)
assert f"  Price: {orders // 100:,} records with no match in Items, first C100\n" in summary, summary
