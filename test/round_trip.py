#!/usr/bin/env python3
"""Converts random workbooks, loads the results into a plain table tool, and checks the rules."""
import collections
import csv
import os
import random
import re
import subprocess
import sys

sys.dont_write_bytecode = True
from spreadsheet_rules import as_exported, caught, identity, is_error, rounded, text_of
from table_tool import Tool, read_csv
from workbooks import (NUMBERS, ODD_VALUES, PATTERNS, WORDS, Cell, FormulaMaker, GuardMaker,
                       SpellingMaker, guarded_workbook, random_workbook, shop_workbook)


def shown(value, places):
    return identity(rounded(value, places) if isinstance(value, float) else as_exported(value))


def convert(book, exported, folder, places):
    lines = [[sheet, f"{column}{row}", text_of(value), book.cells[sheet, column, row].formula,
              "text" if isinstance(value, str) and not value.isalpha() or value == "true" else ""]
             for (sheet, column, row), value in exported.items()]
    book.rng.shuffle(lines)
    with open("cells.csv", "w", newline="", encoding="utf-8") as file:
        csv.writer(file).writerows([["sheet", "cell", "value", "formula", "type"]] + lines)
    command = [os.environ["PROGRAM"], "cells.csv", "--out", folder, "--places", str(places)]
    with open("summary.txt", "w") as summary:
        subprocess.run(command, check=True, stdout=summary)
    return Tool(folder)


def fixed_cells(folder):
    return read_csv(f"{folder}/fixed-cells.csv", encoding="utf-8-sig")


def check(book, exported, folder, places):
    """Converts the workbook and checks the rules. Returns the tool, and the columns that it calculates."""
    tool = convert(book, exported, folder, places)
    tool.check_written()
    for sheet, rows in book.rows.items():
        assert list(tool.written[sheet]) == [str(row) for row in rows], sheet

    calculated = {(sheet, field["column"]) for sheet in book.rows
                  for field in tool.fields[sheet].values()
                  if "column" in field and field["type"] != "stored"}
    fixed = []
    for place, cell in book.cells.items():
        sheet, column, row = place
        if row == 1:
            continue
        value = caught(tool.value, sheet, str(row), f"Heading {column}")
        assert shown(value, places) == shown(exported[place], places), (place, value, exported[place], cell)
        if not cell.formula:
            assert identity(value) == identity(exported[place]), (place, value, cell)
        if place in book.exceptions if (sheet, column) in calculated else cell.formula:
            fixed.append((sheet, f"{column}{row}", text_of(exported[place])))

    # The list has a ' before whatever a spreadsheet might run.
    listed = [(line["sheet"], line["cell"], re.sub(r"^'(?=[-+=@])", "", line["value"]))
              for line in fixed_cells(folder)]
    assert sorted(listed) == sorted(fixed), (listed, fixed)
    return tool, calculated


def check_misses(book, tool):
    """The summary counts just the cells in which the workbook's own lookups found no match."""
    rows, order = collections.defaultdict(list), list(tool.fields)
    for (sheet, column, row), searched in book.misses:
        if (sheet, column, row) not in book.exceptions:
            rows[order.index(sheet), column, order.index(searched)].append(row)
    expected = [f"  Heading {column}: {len(found)} record{'s' * (len(found) > 1)} "
                f"with no match in {order[searched]}, first {column}{min(found)}\n"
                for (_, column, searched), found in sorted(rows.items())]
    with open("summary.txt", encoding="utf-8") as summary:
        lines = [line for line in summary if "with no match" in line]
    assert lines == expected, (lines, expected)
    seen["no match"] += len(lines)


def check_same(book, tool, fixed_columns=()):
    """Each cell has exactly the same value in both, and got it from the same records."""
    for sheet, column, row in book.cells:
        if row > 1 and (sheet, column) not in fixed_columns:
            value, visits = book.result((sheet, column, row))
            found, followed = tool.result(sheet, str(row), f"Heading {column}")
            assert identity(found) == identity(value), (sheet, column, row, found, value)
            assert sorted(followed) == sorted(visits), (sheet, column, row, followed, visits)


def edit_both(book, tool):
    """Types a value in the workbook, or puts a formula back, and does the same in the tool."""
    place = sheet, column, row = book.rng.choice([place for place in book.cells if place[2] > 1])
    name, record = f"Heading {column}", str(row)
    nearby = as_exported(book.value(sheet, column, book.rng.choice(book.rows[sheet])))
    value = book.rng.choice([nearby, book.rng.choice(NUMBERS + WORDS + ODD_VALUES), 123.25])
    if place not in book.copies:
        book.edit(place, Cell(value))
        tool.edit(sheet, record, name, value)
        return "typed"

    fixed, blank = (f"{name} ({kind})" for kind in ["fixed", "blank"])
    has_fixed, has_blank = (each in tool.fields[sheet] for each in [fixed, blank])
    can_type = has_blank if value is None else has_fixed
    is_typed = can_type and book.rng.random() < 0.5
    book.edit(place, Cell(value) if is_typed else book.copies[place])
    if has_fixed:
        tool.edit(sheet, record, fixed, value if is_typed else None)
    if has_blank:
        tool.edit(sheet, record, blank, is_typed and value is None)
    return "typed over" if is_typed else "put back"


def try_workbook(make, seed):
    print(make.__name__, seed, flush=True)
    rng = random.Random(seed)
    book, places = make(rng), rng.choice([0, 2, 6])
    exported = {place: book.value(*place) for place in book.cells}
    tool, calculated = check(book, exported, f"{make.__name__}{seed}", places)
    assert calculated == book.formula_columns, book.formula_columns - calculated
    check_misses(book, tool)

    # One value goes stale, by the least that's sure to show.
    numbers = [place for place, cell in book.cells.items()
               if cell.formula and place not in book.exceptions
               and isinstance(exported[place], float) and abs(exported[place]) < 1e6]
    if numbers:
        place = rng.choice(numbers)
        stale = {**exported, place: exported[place] + 1.01 * 10 ** -places}
        assert place[:2] not in check(book, stale, f"stale_{make.__name__}{seed}", places)[1]

    # The new tables go on following the workbook as it's edited.
    check_same(book, tool)
    for _ in range(4):
        seen.update(edit_both(book, tool) for _ in range(5))
        check_same(book, tool)
    seen["new group"] += tool.added_groups
    seen["inverse"] += any("inverse" in field for fields in tool.fields.values() for field in fields.values())


def try_patterns(maker, seed):
    """With wildcards in the keys a column may stay fixed, but no link may lead anywhere else."""
    folder = f"patterns_{maker.__name__}{seed}"
    print(folder, flush=True)
    book = random_workbook(random.Random(seed), PATTERNS, maker)
    exported = {place: book.value(*place) for place in book.cells}
    tool, calculated = check(book, exported, folder, 2)
    check_same(book, tool, book.formula_columns - calculated)
    fixed = {(line["sheet"], line["cell"][0]) for line in fixed_cells(folder)
             if line["reason"].endswith("reads as a pattern")}
    assert fixed == book.formula_columns - calculated, fixed
    seen["pattern"] += len(fixed)


def try_spellings(seed):
    """A column converts however its cells are spelled, and none is fixed for its spelling alone."""
    folder = f"spellings{seed}"
    print(folder, flush=True)
    book = random_workbook(random.Random(seed))
    choices = [SpellingMaker(book, "One", seed) for _ in range(3)]
    makers = {row: book.rng.choice(choices) for row in book.rows["One"]}
    counts = collections.Counter(maker.whole.text for maker in makers.values())
    written = max(makers.values(), key=lambda maker: counts[maker.whole.text])
    book.cells["One", "H", 1] = Cell("Heading H")
    book.cells.update({("One", "H", row): maker.cell(row) for row, maker in makers.items()})
    exported = {place: book.value(*place) for place in book.cells}

    convert(book, exported, f"first_{folder}", 2)
    fixed = [int(line["cell"][1:]) for line in fixed_cells(f"first_{folder}") if line["cell"][0] == "H"]
    for row in fixed:
        own, other = ([identity(value) for value in maker.chain_values(row)] for maker in [makers[row], written])
        assert own != other, row
        book.exceptions.add(("One", "H", row))
        seen["spelling matters"] += 1

    tool, calculated = check(book, exported, folder, 2)
    assert calculated == book.formula_columns | {("One", "H")}, calculated
    check_misses(book, tool)
    for row in makers.keys() - fixed:
        # Which terms are visited before an error depends on their order.
        if not any(map(is_error, makers[row].chain_values(row) + written.chain_values(row))):
            visits, followed = book.result(("One", "H", row))[1], tool.result("One", str(row), "Heading H")[1]
            assert sorted(followed) == sorted(visits), (row, followed, visits)
        book.edit(("One", "H", row), written.cell(row))
        seen["respelled"] += makers[row].whole.text != written.whole.text
    for row in fixed:
        book.edit(("One", "H", row), Cell(as_exported(exported["One", "H", row])))
    check_same(book, tool)


seen = collections.Counter()
count = int(sys.argv[1]) if len(sys.argv) > 1 else 100
for seed in range(count):
    try_workbook(shop_workbook, seed)
for seed in range(2 * count):
    try_workbook(random_workbook, seed)
for seed in range(count):
    try_workbook(guarded_workbook, seed)
    try_patterns(FormulaMaker, seed)
    try_patterns(GuardMaker, seed)
    try_spellings(seed)
assert all(seen[case] for case in
           ["typed", "typed over", "put back", "new group", "inverse", "pattern", "no match",
            "respelled", "spelling matters"]), seen
