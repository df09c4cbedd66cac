#!/usr/bin/env python3
"""Converts a budget with a sheet for each of 100 centres, all of which sum one ledger of 100,000 rows."""
import collections
import csv
import random
import sys

sys.dont_write_bytecode = True
from speed import convert, export, size

entries = size(100_000)
centres = [f"Centre {at}" for at in range(100)]
accounts = [f"Account {at}" for at in range(20)]
months = dict(zip("BCDEFGHIJKLM", "Jan Feb Mar Apr May Jun Jul Aug Sep Oct Nov Dec".split()))
rng, totals, rows = random.Random(0), collections.Counter(), collections.defaultdict(list)


def ledger(column):
    return f"Ledger!${column}$2:${column}${entries + 1}"


with export() as write_row:
    write_row("Ledger", 1, "Centre", "Account", "Month", "Amount")
    for row in range(2, entries + 2):
        key, amount = tuple(map(rng.choice, [centres, accounts, list(months.values())])), rng.randrange(1000)
        write_row("Ledger", row, *key, amount)
        totals[key] += amount
        rows[key].append(str(row))
    for centre in centres:
        write_row(centre, 1, centre, *months.values())
        for row, account in enumerate(accounts, 2):
            write_row(centre, row, account, *[
                (totals[centre, account, month],
                 f"=SUMIFS({ledger('D')},{ledger('A')},$A$1,{ledger('B')},$A{row},{ledger('C')},{column}$1)")
                for column, month in months.items()])

convert(timeout=60)
for centre in centres:
    with open(f"new/tables/{centre}.csv", newline="") as file:
        links = [record[-len(months):] for record in csv.reader(file)][1:]
    assert links == [[" ".join(rows[centre, account, month]) for month in months.values()]
                     for account in accounts], centre
