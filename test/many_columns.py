#!/usr/bin/env python3
"""However they search it, 300 small columns cost about as much as 3 do beside one large table."""
import csv
import os
import resource
import subprocess

ENTRIES = 60_000
LAST = ENTRIES + 1  # The ledger has one more row below this, so a range that ends here is short.
SEARCHES = {  # Each with its key in A2, and its value.
    "sum": ("SUMIF(Ledger!A:A,A2,Ledger!C:C)", "entry 7", 1),
    "two keys": ("SUMIFS(Ledger!C:C,Ledger!B:B,$A$1,Ledger!A:A,A2)", "entry 7", 1),
    "filter": ('SUMIFS(Ledger!C:C,Ledger!A:A,A2,Ledger!B:B,"<>Q1")', "entry 7", 1),
    "short sum": (f"SUMIF(Ledger!$A$2:$A${LAST},A2,Ledger!$C$2:$C${LAST})", "entry 7", 1),
    "lookup": ("VLOOKUP(A2,Ledger!A:C,3,FALSE)", "entry 7", 1),
    "short lookup": (f"VLOOKUP(A2,Ledger!$A$2:$C${LAST},3,FALSE)", "entry 7", 1),
    "fallback": ("XLOOKUP(A2,Ledger!A:A,Ledger!C:C,0)", "missing", 0),
    "pattern": ("SUMIF(Ledger!A:A,A2,Ledger!C:C)", "other?", 0),
}


def seconds_for(name, sheets):
    """Returns the processor's time, which other work on the machine has little effect on."""
    search, key, value = SEARCHES[name]
    with open("cells.csv", "w", newline="") as file:
        out = csv.writer(file)
        out.writerow(["sheet", "cell", "value", "formula"])
        for row in range(1, LAST + 2):
            values = [f"entry {row}", "Cost", 1] if row > 1 else ["Entry", "Kind", "Amount"]
            out.writerows(["Ledger", f"{column}{row}", each, ""] for column, each in zip("ABC", values))
        for sheet in range(sheets):
            out.writerows([f"Sheet {sheet}", *cell] for cell in
                          [("A1", "Cost", ""), ("B1", "Found", ""), ("A2", key, ""), ("B2", value, f"={search}")])

    command = [os.environ["PROGRAM"], "cells.csv", "--out", f"{name} {sheets}", "--places", "2"]
    before = resource.getrusage(resource.RUSAGE_CHILDREN).ru_utime
    summary = subprocess.run(command, check=True, capture_output=True, text=True, timeout=120).stdout
    assert summary.splitlines()[-1] == "0 fixed cells are listed in fixed-cells.csv.", summary
    return resource.getrusage(resource.RUSAGE_CHILDREN).ru_utime - before


ratios = {name: round(seconds_for(name, 300) / seconds_for(name, 3), 1) for name in SEARCHES}
print(ratios)
assert max(ratios.values()) < 4, ratios
