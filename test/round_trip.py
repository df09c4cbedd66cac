#!/usr/bin/env python3
"""Converts random workbooks, loads the results into a plain table tool, and checks the rules.

The workbooks are calculated here, a cell at a time, and then damaged as people damage them."""
import collections
import csv
import os
import random
import subprocess
import sys

sys.dont_write_bytecode = True
from spreadsheet_rules import CellError, divide, identity, rounded, text_of, to_number, total
from table_tool import Tool, read_csv

Cell = collections.namedtuple("Cell", "value formula", defaults=[""])


class Workbook:
    def __init__(self, rng):
        self.rng = rng
        self.cells = {}  # By sheet, column and row.
        self.rows = {}
        self.exceptions = set()  # The cells that aren't copies of their column's formula.
        self.formula_columns = set()

    def add_sheet(self, sheet, count):
        self.rows[sheet] = sorted(self.rng.sample(range(2, count + 5), count))

    def add_typed(self, sheet, column, choices):
        self.cells[sheet, column, 1] = Cell(f"Heading {column}")
        for row in self.rows[sheet]:
            self.cells[sheet, column, row] = Cell(self.rng.choice(choices))

    def add_formula(self, sheet, column, formula, calculate):
        """Copies the formula down, with @ for the row, and spoils less than half of the copies."""
        rows = self.rows[sheet]
        spoiled = self.rng.sample(rows, self.rng.choice([0, 0, 1, (len(rows) - 1) // 2]))
        self.formula_columns.add((sheet, column))
        self.cells[sheet, column, 1] = Cell(f"Heading {column}")
        for row in rows:
            try:
                value = calculate(lambda other: self.get(sheet, other, row))
            except CellError as error:
                value = error
            cell = Cell(value, formula.replace("@", str(row)))
            if row in spoiled:
                self.exceptions.add((sheet, column, row))
                cell = self.rng.choice(
                    [Cell(value), Cell(0.0), Cell(-12.345), Cell(None), Cell("n/a"), Cell(3.0, "=1+2")])
            self.cells[sheet, column, row] = cell

    def get(self, sheet, column, row):
        value = self.cells[sheet, column, row].value
        if isinstance(value, CellError):
            raise value
        return value

    def matching(self, sheet, column, key):
        return [row for row in self.rows[sheet] if self.get(sheet, column, row).lower() == key.lower()]

    def lookup(self, key, sheet, column):
        for row in self.matching(sheet, "A", key):
            return self.get(sheet, column, row) or 0.0
        raise CellError("#N/A")

    def sum_if(self, key_column, key, column, keeps=lambda row: True):
        rows = self.matching("Orders", key_column, key)
        return total(self.get("Orders", column, row) for row in rows if keeps(row))


def random_workbook(rng):
    book, n = Workbook(rng), to_number
    items = ["pen", "Pen", "ink", "pad", "tape"][:rng.randint(2, 5)]
    teams = ["red", "RED", "blue", "green", "gold", "gray", "pink"]
    for sheet, most in [("Price list", 12), ("Orders", 25), ("Teams", 4)]:
        book.add_sheet(sheet, rng.randint(3, most))

    book.add_typed("Price list", "A", items)
    book.add_typed("Price list", "B", [1.15, 0.1, 19.99, 250.0, None])
    book.add_typed("Orders", "A", items)
    book.add_typed("Orders", "B", teams)
    book.add_typed("Orders", "C", [0.0, 1.0, 3.0, 7.5, -2.0])
    book.add_typed("Teams", "A", teams)
    rate = book.rows["Price list"][1]

    book.add_formula("Orders", "D", "=VLOOKUP(A@,'Price list'!$A:$B,2,FALSE)",
                     lambda at: book.lookup(at("A"), "Price list", "B"))
    book.add_formula("Orders", "E", f"=ROUND(C@*D@*(1-5%),2)-(C@-'Price list'!$B${rate})",
                     lambda at: rounded(n(at("C")) * n(at("D")) * (1 - 5 / 100), 2)
                     - (at("C") - n(book.get("Price list", "B", rate))))
    book.add_formula("Orders", "F", "=-C@^2/SUMIF(B:B,B@,C:C)",
                     lambda at: divide(at("C") ** 2, book.sum_if("B", at("B"), "C")))
    book.add_formula("Teams", "B", "=SUMIF(Orders!B:B,A@,Orders!E:E)",
                     lambda at: book.sum_if("B", at("A"), "E"))
    book.add_formula("Teams", "C", '=SUMIFS(Orders!D:D,Orders!B:B,A@,Orders!C:C,">1")/3',
                     lambda at: book.sum_if("B", at("A"), "D", lambda row: book.get("Orders", "C", row) > 1) / 3)
    book.add_formula("Teams", "D", "=SUM(B@:C@)", lambda at: total([at("B"), at("C")]))
    book.add_formula("Orders", "G", "=INDEX(Teams!D:D,MATCH(B@,Teams!A:A,0))",
                     lambda at: book.lookup(at("B"), "Teams", "D"))
    return book


def shown(value, places):
    return rounded(value, places) if isinstance(value, float) else text_of(value)


def convert(book, folder, places):
    lines = [[sheet, f"{column}{row}", text_of(cell.value), cell.formula]
             for (sheet, column, row), cell in book.cells.items()]
    book.rng.shuffle(lines)
    with open("cells.csv", "w", newline="") as file:
        csv.writer(file).writerows([["sheet", "cell", "value", "formula"]] + lines)
    command = [os.environ["PROGRAM"], "cells.csv", "--out", folder, "--places", str(places)]
    subprocess.run(command, check=True, stdout=subprocess.DEVNULL)


def check(book, folder, places):
    """Checks the rules, and returns the columns that the tool calculates."""
    tool = Tool(folder)
    tool.check_written()
    for sheet, rows in book.rows.items():
        assert list(tool.written[sheet]) == [str(row) for row in rows], sheet

    calculated = {(sheet, field["column"]) for sheet in book.rows
                  for field in tool.fields[sheet].values()
                  if "column" in field and field["type"] != "stored"}
    fixed = []
    for place, cell in book.cells.items():
        sheet, column, row = place
        if row == 1:
            continue
        try:
            value = tool.value(sheet, str(row), f"Heading {column}")
        except CellError as error:
            value = error
        assert shown(value, places) == shown(cell.value, places), (place, value, cell)
        if not cell.formula:
            assert identity(value) == identity(cell.value), (place, value, cell)
        if place in book.exceptions if (sheet, column) in calculated else cell.formula:
            fixed.append((sheet, f"{column}{row}", text_of(cell.value)))

    listed = read_csv(f"{folder}/fixed-cells.csv")
    assert sorted((line["sheet"], line["cell"], line["value"]) for line in listed) == sorted(fixed)
    return calculated


for seed in range(100):
    print("seed", seed, flush=True)
    rng = random.Random(seed)
    book, places = random_workbook(rng), rng.choice([0, 2, 6])
    convert(book, f"fresh{seed}", places)
    assert check(book, f"fresh{seed}", places) == book.formula_columns

    # One value goes stale, by the least that's sure to show.
    place = rng.choice([place for place, cell in book.cells.items() if cell.formula
                        and isinstance(cell.value, float) and place not in book.exceptions])
    cell = book.cells[place]
    book.cells[place] = cell._replace(value=cell.value + 1.01 * 10 ** -places)
    convert(book, f"stale{seed}", places)
    assert place[:2] not in check(book, f"stale{seed}", places)
