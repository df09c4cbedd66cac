"""What the scripts on speed share: writing an export, and running the built program on it."""
import contextlib
import csv
import os
import string
import subprocess
import sys


def size(default):
    """A script's one argument, if it has one, says how large a workbook to make."""
    return int(sys.argv[1]) if len(sys.argv) > 1 else default


@contextlib.contextmanager
def export():
    """Writes cells.csv. A row's cells start in column A, and each is a value or (value, formula)."""
    with open("cells.csv", "w", newline="", encoding="utf-8") as file:
        out = csv.writer(file)
        out.writerow(["sheet", "cell", "value", "formula"])

        def write_row(sheet, row, *cells):
            for column, cell in zip(string.ascii_uppercase, cells):
                value, formula = cell if isinstance(cell, tuple) else (cell, "")
                out.writerow([sheet, f"{column}{row}", value, formula])

        yield write_row


def convert(timeout, fixed_cells=0, folder="new"):
    """Converts cells.csv within this many seconds, checks how many cells were fixed, and returns the summary."""
    command = [os.environ["PROGRAM"], "cells.csv", "--out", folder, "--places", "2"]
    summary = subprocess.run(command, check=True, capture_output=True, text=True, timeout=timeout).stdout
    cells = "cell is" if fixed_cells == 1 else "cells are"
    assert summary.splitlines()[-1] == f"{fixed_cells:,} fixed {cells} listed in fixed-cells.csv.", summary
    return summary
