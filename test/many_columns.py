#!/usr/bin/env python3
"""However they search it, 300 small columns cost about as much as 3 do beside one large table."""
import resource
import sys

sys.dont_write_bytecode = True
from speed import convert, export

ENTRIES = 60_000
LAST = ENTRIES + 1  # The ledger has one more row below this, so a range that ends here is short.
SEARCHES = {  # Each with its key in A2, and its value.
    "sum": ("SUMIF(Ledger!A:A,A2,Ledger!C:C)", "entry 7", 1),
    "two keys": ("SUMIFS(Ledger!C:C,Ledger!B:B,$A$1,Ledger!A:A,A2)", "entry 7", 1),
    "filter": ('SUMIFS(Ledger!C:C,Ledger!A:A,A2,Ledger!B:B,"<>Q1")', "entry 7", 1),
    "short sum": (f"SUMIF(Ledger!$A$2:$A${LAST},A2,Ledger!$C$2:$C${LAST})", "entry 7", 1),
    "lookup": ("VLOOKUP(A2,Ledger!A:C,3,FALSE)", "entry 7", 1),
    "short lookup": (f"VLOOKUP(A2,Ledger!$A$2:$C${LAST},3,FALSE)", "entry 7", 1),
    "fallback": ("XLOOKUP(A2,Ledger!A:A,Ledger!C:C,0)", "missing", 0),
    "pattern": ("SUMIF(Ledger!A:A,A2,Ledger!C:C)", "other?", 0),
}


def seconds_for(name, sheets):
    """Returns the processor's time, which other work on the machine has little effect on."""
    search, key, value = SEARCHES[name]
    with export() as write_row:
        write_row("Ledger", 1, "Entry", "Kind", "Amount")
        for row in range(2, LAST + 2):
            write_row("Ledger", row, f"entry {row}", "Cost", 1)
        for sheet in range(sheets):
            write_row(f"Sheet {sheet}", 1, "Cost", "Found")
            write_row(f"Sheet {sheet}", 2, key, (value, f"={search}"))

    before = resource.getrusage(resource.RUSAGE_CHILDREN).ru_utime
    convert(timeout=120, folder=f"{name} {sheets}")
    return resource.getrusage(resource.RUSAGE_CHILDREN).ru_utime - before


ratios = {name: round(seconds_for(name, 300) / seconds_for(name, 3), 1) for name in SEARCHES}
print(ratios)
assert max(ratios.values()) < 4, ratios
