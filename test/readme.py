#!/usr/bin/env python3
"""The example in README.md has the cells that it shows, runs as shown, and gives what it shows."""
import csv
import os
import pathlib
import re
import shutil
import subprocess

project = pathlib.Path(__file__).resolve().parent.parent
readme = (project / "README.md").read_text(encoding="utf-8")
export = (project / "example/cells.csv").read_text(encoding="utf-8")


def block(start):
    """Returns the lines of the indented block that begins in this way."""
    return [line[4:] for line in re.search(rf"\n\n(    {start}.*?)\n\n", readme, re.S)[1].splitlines()]


shown = []
for sheet, rows in re.findall(r"^\| (\w+) \| A \|.*\n.*\n((?:\|.*\n)+)", readme, re.M):
    for line in rows.splitlines():
        row, *cells = line.strip("| ").split(" | ")
        for column, cell in zip("ABCDE", cells):
            formula, _, value = cell.rpartition(" → ")
            shown.append([sheet, column + row, value, formula.strip("`")])
assert shown == list(csv.reader(export.splitlines()))[1:], shown
assert set(block("sheet,cell")) <= set(export.splitlines())

shutil.copytree(project / "example", "example")
os.mkdir("tmp")
shutil.copy(os.environ["PROGRAM"], "tmp/main")
summary = subprocess.run(block("stet build")[1].split(), check=True, capture_output=True, text=True).stdout
assert summary.splitlines() == block("Orders: "), summary
assert pathlib.Path("tmp/new/tables/Orders.csv").read_text().splitlines() == block("Row,")
