"""Random workbooks, which are calculated a cell at a time, and damaged as people damage them."""
import collections
import random

from spreadsheet_rules import (COMPARISONS, FIRST_BRANCH, LOGIC, OPERATORS, CellError, as_exported, caught,
                               compare, counted, divide, finite, is_error, lookup_matches, meets, or_zero,
                               raised, rounded, sum_matches, to_number, total, with_wildcards)

# A cell has a typed value, or a formula's text and a function that calculates it.
Cell = collections.namedtuple("Cell", "typed formula calculate", defaults=["", None])


class Workbook:
    def __init__(self, rng):
        self.rng = rng
        self.cells = {}  # By sheet, column and row.
        self.rows = {}
        self.exceptions = set()  # The cells that aren't copies of their column's formula.
        self.formula_columns = set()
        self.copies = {}  # What each cell of a formula column would be if it weren't an exception.
        self.known = {}
        self.visits = []  # The rows that the cell being calculated has looked up or summed.
        self.place = None  # The cell being calculated.
        self.misses = set()  # Each cell whose lookup has found no match, with the sheet that it searched.

    def add_sheet(self, sheet, count):
        self.rows[sheet] = sorted(self.rng.sample(range(2, count + 5), count))

    def add_typed(self, sheet, column, choices):
        self.cells[sheet, column, 1] = Cell(f"Heading {column}")
        for row in self.rows[sheet]:
            self.cells[sheet, column, row] = Cell(self.rng.choice(choices))

    def add_formula(self, sheet, column, formula, calculate):
        """Copies the formula down, with @ for the row, and spoils less than half of the copies."""
        rows = self.rows[sheet]
        spoiled = self.rng.sample(rows, self.rng.choice([0, 0, 1, (len(rows) - 1) // 2]))
        self.formula_columns.add((sheet, column))
        self.cells[sheet, column, 1] = Cell(f"Heading {column}")
        for row in rows:
            cell = Cell(None, formula.replace("@", str(row)),
                        lambda row=row: or_zero(calculate(lambda other: self.get(sheet, other, row))))
            self.copies[sheet, column, row] = cell
            if row in spoiled:
                self.exceptions.add((sheet, column, row))
                cell = self.rng.choice([Cell(as_exported(caught(cell.calculate))), Cell(0.0), Cell(-12.345),
                                        Cell(None), Cell("n/a"), Cell(None, "=40+2", lambda: 42.0)])
            self.cells[sheet, column, row] = cell

    def edit(self, place, cell):
        self.cells[place] = cell
        self.known.clear()

    def result(self, place):
        """Returns a cell's value, and the rows that its lookups and sums matched."""
        if place not in self.known:
            cell, outer = self.cells[place], (self.place, self.visits)
            self.place, self.visits = place, []
            self.known[place] = caught(cell.calculate) if cell.formula else cell.typed, self.visits
            self.place, self.visits = outer
        return self.known[place]

    def value(self, *place):
        return self.result(place)[0]

    def get(self, sheet, column, row):
        return raised(self.value(sheet, column, row))

    def in_turn(self, terms, at):
        """Calculates every term, even after an error, but visits only for those that are asked for."""
        outer, results = self.visits, []
        for term in terms:
            self.visits = []
            results.append((caught(term, at), self.visits))
        self.visits = outer
        for value, visits in results:
            self.visits += visits
            yield raised(value)

    def lookup(self, key, sheet, keys, results, is_xlookup=False, fallback=None):
        matches = lookup_matches if is_xlookup else with_wildcards(lookup_matches)
        for row in self.rows[sheet]:
            if matches(key, self.value(sheet, keys, row)):
                return self.anchored(sheet, results, row)
        if self.place and key not in (None, "") and not is_error(key):
            self.misses.add((self.place, sheet))
        if fallback:
            return fallback()
        raise CellError("#N/A")

    def anchored(self, sheet, column, row):
        self.visits.append((sheet, [str(row)]))
        return self.get(sheet, column, row)

    def sum_ifs(self, sheet, amounts, keys, conditions=()):
        """`keys` has columns and their wanted values, and `conditions` has the written-out ones."""
        matches = with_wildcards(sum_matches)
        rows = [row for row in self.rows[sheet]
                if all(matches(key, self.value(sheet, column, row)) for column, key in keys)
                and all(meets(comparison, operand, self.value(sheet, column, row))
                        for column, comparison, operand in conditions)]
        self.visits.append((sheet, [str(row) for row in rows]))
        return total(self.get(sheet, amounts, row) for row in rows)


def shop_workbook(rng):
    """The formulas are those of an ordinary shop, and only the data is random."""
    book, n = Workbook(rng), to_number
    items = ["pen", "Pen", "ink", "pad", "tape"][:rng.randint(2, 5)]
    teams = ["red", "RED", "blue", "green", "gold", "gray", "pink"]
    for sheet, most in [("Price list", 12), ("Orders", 25), ("Teams", 4)]:
        book.add_sheet(sheet, rng.randint(3, most))

    book.add_typed("Price list", "A", items)
    book.add_typed("Price list", "B", [1.15, 0.1, 19.99, 250.0, None])
    book.add_typed("Orders", "A", items)
    book.add_typed("Orders", "B", teams)
    book.add_typed("Orders", "C", [0.0, 1.0, 3.0, 7.5, -2.0])
    book.add_typed("Teams", "A", teams)
    rate = book.rows["Price list"][1]

    book.add_formula("Orders", "D", "=VLOOKUP(A@,'Price list'!$A:$B,2,FALSE)",
                     lambda at: book.lookup(caught(at, "A"), "Price list", "A", "B"))
    book.add_formula("Orders", "E", f"=ROUND(C@*D@*(1-5%),2)-(C@-'Price list'!$B${rate})",
                     lambda at: rounded(n(at("C")) * n(at("D")) * (1 - 5 / 100), 2)
                     - (n(at("C")) - n(book.anchored("Price list", "B", rate))))
    book.add_formula("Orders", "F", "=-C@^2/SUMIF(B:B,B@,C:C)",
                     lambda at: finite(divide(n(at("C")) ** 2,
                                              book.sum_ifs("Orders", "C", [("B", caught(at, "B"))]))))
    book.add_formula("Teams", "B", "=SUMIF(Orders!B:B,A@,Orders!E:E)",
                     lambda at: book.sum_ifs("Orders", "E", [("B", caught(at, "A"))]))
    book.add_formula("Teams", "C", '=SUMIFS(Orders!D:D,Orders!B:B,A@,Orders!C:C,">1")/3',
                     lambda at: book.sum_ifs("Orders", "D", [("B", caught(at, "A"))], [("C", ">", 1.0)]) / 3)
    book.add_formula("Teams", "D", "=SUM(B@:C@)", lambda at: total(at(column) for column in "BC"))
    book.add_formula("Orders", "G", "=INDEX(Teams!D:D,MATCH(B@,Teams!A:A,0))",
                     lambda at: book.lookup(caught(at, "B"), "Teams", "A", "D"))
    return book


NUMBERS = [0.0, 1.0, 2.0, 5.0, 7.5, -2.0, 1.15, 0.1, None]
WORDS = ["red", "RED", "blue", "Écru", "écru", 'a,"b"', "pink", "gold"]
PATTERNS = ["red", "blue", "Écru", "R*", "r*", "?ed", "*u*", "é??u", "0?", "05", 0.0]  # None fits a heading.
ODD_VALUES = [5.0, "5", "05", "500%", 0.0, None, 1.0, True, False, "true", "red", "'red", "#N/A",
              CellError("#N/A")]
CONDITIONS = {  # As they're written, and what they mean.
    '">1"': (">", 1.0), '">=1"': (">=", 1.0), '"<5"': ("<", 5.0), '"<=-2"': ("<=", -2.0),
    '"<>5"': ("<>", 5.0), '"<>red"': ("<>", "red"), '"<>"': ("<>", None), '"<>#N/A"': ("<>", CellError("#N/A")),
    '"Red"': ("=", "red"), '"=5"': ("=", 5.0), "5": ("=", 5.0), "TRUE": ("=", True), '"="': ("=", None),
    '"115%"': ("=", 1.15), '">10%"': (">", 0.1), '"<>0%"': ("<>", 0.0),
}
LITERALS = {"2": 2.0, "0.5": 0.5, "5": 5.0, "1E3": 1000.0, "0": 0.0, '"red"': "red", '"5"': "5", "TRUE": True}
PRECEDENCE = {"+": 1, "-": 1, "*": 2, "/": 2, "^": 3}

# A formula or a part of one. `calculate` is given a function that reads the cells in its own row.
# If its value may come from a cell, `in_sum` calculates it as a term of SUM.
Part = collections.namedtuple("Part", "text calculate precedence in_sum", defaults=[9, None])


def from_cell(text, calculate):
    return Part(text, calculate, in_sum=calculate)


def as_term(part):
    return part.in_sum or (lambda at: counted(part.calculate(at)))


def inside(part, precedence):
    return f"({part.text})" if part.precedence < precedence else part.text


class FormulaMaker:
    """Makes up a formula for a sheet, from the columns that the workbook has so far."""

    def __init__(self, book, sheet):
        self.book, self.sheet, self.rng = book, sheet, book.rng

    def columns(self, sheet):
        return sorted(column for name, column, row in self.book.cells if name == sheet and row == 1)

    def key_column(self, sheet):
        return self.rng.choice(["A", self.rng.choice(self.columns(sheet))])

    def other_sheet(self):
        sheet = self.rng.choice(list(self.book.rows))
        return sheet, "" if sheet == self.sheet else "'" + sheet.replace("'", "''") + "'!"

    def part(self, depth):
        leaves = [self.field, self.field, self.field, self.literal, self.anchored]
        if depth == 0:
            return self.rng.choice(leaves)(0)
        return self.rng.choice([self.binary, self.binary, self.binary, self.unary, self.round, self.row_sum,
                                self.lookup, self.lookup, self.sum_ifs, self.sum_ifs,
                                self.rng.choice(leaves)])(depth - 1)

    def field(self, _depth, column=None):
        column = column or self.rng.choice(self.columns(self.sheet))
        return from_cell(f"{self.rng.choice(['', '$'])}{column}@", lambda at: at(column))

    def literal(self, _depth):
        text = self.rng.choice(list(LITERALS))
        return Part(text, lambda at: LITERALS[text])

    def anchored(self, _depth):
        sheet, prefix = self.other_sheet()
        column, row = self.rng.choice(self.columns(sheet)), self.rng.choice(self.book.rows[sheet][:2])
        return from_cell(f"{prefix}${column}${row}", lambda at: self.book.anchored(sheet, column, row))

    def binary(self, depth):
        symbol = self.rng.choice("++--**//^")
        left, right = self.part(depth), self.part(depth)
        if symbol == "^":  # Libraries differ in the last digit of other powers.
            exponent = self.rng.choice([0, 1, 2])
            right = Part(str(exponent), lambda at: float(exponent))
        return self.joined(left, symbol, right)

    def joined(self, left, symbol, right):
        precedence = PRECEDENCE[symbol]
        return Part(f"{inside(left, precedence)}{symbol}{inside(right, precedence + 1)}",
                    lambda at: finite(OPERATORS[symbol](
                        *map(to_number, self.book.in_turn([left.calculate, right.calculate], at)))), precedence)

    def unary(self, depth):
        operand = self.part(depth)
        if self.rng.random() < 0.5:
            return Part(f"-{inside(operand, 4)}", lambda at: finite(-to_number(operand.calculate(at))), 4)
        return Part(f"{inside(operand, 4)}%", lambda at: to_number(operand.calculate(at)) / 100, 4)

    def round(self, depth):
        operand, places = self.part(depth), self.rng.choice([-1, 0, 1, 2])
        return Part(f"ROUND({operand.text},{places})",
                    lambda at: rounded(to_number(operand.calculate(at)), places))

    def row_sum(self, depth):
        have = self.columns(self.sheet)
        run = [self.rng.choice(have)]
        while chr(ord(run[-1]) + 1) in have:
            run.append(chr(ord(run[-1]) + 1))
        extra = self.part(depth)
        terms = [lambda at, column=column: at(column) for column in run] + [as_term(extra)]
        return Part(f"SUM({run[0]}@:{run[-1]}@,{extra.text})", lambda at: total(self.book.in_turn(terms, at)))

    def key(self, depth):
        if self.rng.random() < 0.7:
            return self.field(depth, self.key_column(self.sheet))
        part = self.part(depth)
        return self.key(depth) if part.text in [*LITERALS, '""'] else part

    def lookup(self, depth):
        sheet, prefix = self.other_sheet()
        key = self.literal(depth) if self.rng.random() < 0.1 else self.key(depth)
        keys, results = self.key_column(sheet), self.rng.choice(self.columns(sheet))
        forms = [f"INDEX({prefix}{results}:{results},MATCH({key.text},{prefix}{keys}:{keys},0))",
                 f"XLOOKUP({key.text},{prefix}${keys}$2:${keys}$99,{prefix}${results}$2:${results}$99)"]
        if keys <= results:
            forms.append(f"VLOOKUP({key.text},{prefix}{keys}:{results},{ord(results) - ord(keys) + 1},FALSE)")
        text = self.rng.choice(forms)
        return from_cell(text, lambda at: self.book.lookup(caught(key.calculate, at), sheet, keys, results,
                                                           is_xlookup=text.startswith("XLOOKUP")))

    def sum_ifs(self, depth):
        sheet, prefix = self.other_sheet()
        amounts = self.rng.choice(self.columns(sheet))
        key_count, condition_count = self.rng.choice([(1, 0), (1, 0), (1, 1), (2, 0), (0, 1), (1, 2)])
        keys = [(self.key_column(sheet), self.key(depth)) for _ in range(key_count)]
        written = [(self.key_column(sheet), self.rng.choice(list(CONDITIONS))) for _ in range(condition_count)]
        tests = [f"{prefix}{column}:{column},{text}"
                 for column, text in [(column, key.text) for column, key in keys] + written]
        self.rng.shuffle(tests)
        summed = f"{prefix}{amounts}:{amounts}"
        return Part(f"SUMIF({tests[0]},{summed})" if len(tests) == 1 else f"SUMIFS({summed},{','.join(tests)})",
                    lambda at: self.book.sum_ifs(
                        sheet, amounts, [(column, caught(key.calculate, at)) for column, key in keys],
                        [(column, *CONDITIONS[text]) for column, text in written]))


class GuardMaker(FormulaMaker):
    """Puts conditions and fallbacks anywhere in a formula."""

    def part(self, depth):
        if depth == 0 or self.rng.random() < 0.4:
            return super().part(depth)
        return self.rng.choice([self.condition, self.choice, self.choice, self.guard, self.lookup_or])(depth - 1)

    def branch(self, depth):
        return self.rng.choice([self.part, self.lookup])(depth)

    def call(self, name, *parts):
        def of(arguments):
            return lambda at: LOGIC[name](*[lambda each=each: each(at) for each in arguments])

        plain, first = [part.calculate for part in parts], FIRST_BRANCH.get(name, len(parts))
        summed = of(plain[:first] + [as_term(part) for part in parts[first:]])
        return Part(f"{name}({','.join(part.text for part in parts)})", of(plain),
                    in_sum=summed if name in FIRST_BRANCH else None)

    def condition(self, depth):
        name = self.rng.choice([*COMPARISONS, "AND", "OR", "NOT", "ISBLANK", "ISNA", "ISERROR"])
        if name in LOGIC:
            count = self.rng.randint(1, 3) if name in ("AND", "OR") else 1
            return self.call(name, *[self.branch(depth) for _ in range(count)])
        left, right = self.part(depth), self.branch(depth)
        return Part(f"{left.text}{name}{inside(right, 1)}",
                    lambda at: compare(name, *self.book.in_turn([left.calculate, right.calculate], at)), 0)

    def choice(self, depth):
        test = self.rng.choice([self.condition, self.condition, self.part])(depth)
        return self.call("IF", test, *[self.branch(depth) for _ in range(self.rng.choice([1, 2, 2]))])

    def guard(self, depth):
        return self.call(self.rng.choice(["IFERROR", "IFNA"]), self.branch(depth), self.branch(depth))

    def lookup_or(self, depth):
        sheet, prefix = self.other_sheet()
        key, fallback = self.key(depth), self.branch(depth)
        keys, results = self.key_column(sheet), self.rng.choice(self.columns(sheet))

        def or_else(other):
            return lambda at: self.book.lookup(caught(key.calculate, at), sheet, keys, results,
                                               is_xlookup=True, fallback=lambda: other(at))

        return Part(f"XLOOKUP({key.text},{prefix}{keys}:{keys},{prefix}{results}:{results},{fallback.text})",
                    or_else(fallback.calculate), in_sum=or_else(as_term(fallback)))


class EmptyTextMaker(GuardMaker):
    """Has branches that give "", which other columns then use as operands and keys."""

    def branch(self, depth):
        return Part('""', lambda at: "") if self.rng.random() < 0.25 else super().branch(depth)


class SpellingMaker(GuardMaker):
    """Makes the same formula for the same seed, but spells it anew each time."""

    def __init__(self, book, sheet, seed):
        super().__init__(book, sheet)
        self.rng = random.Random(seed)
        self.chains = []  # The sums and products that are respelled, in the same order each time.
        self.whole = self.part(self.rng.choice([1, 2, 3]))

    def part(self, depth):
        return self.chain(depth - 1) if depth and self.rng.random() < 0.5 else super().part(depth)

    def key(self, depth):
        return self.chain(0) if self.rng.random() < 0.5 else super().key(depth)

    def chain(self, depth):
        symbol, spelling = self.rng.choice("++*"), self.book.rng
        terms = [self.part(depth) for _ in range(self.rng.randint(2, 3))]
        if symbol == "+" and self.rng.random() < 0.3:  # No sheet has a field for this column.
            terms[0] = from_cell("Z@", lambda at: None)
        while len(terms) > 1:
            spelling.shuffle(terms)
            if symbol == "+" and spelling.random() < 0.4:
                count = spelling.randint(2, len(terms))
                terms[:count] = [self.summed(terms[:count])]
            else:
                terms[:2] = [self.joined(terms[0], symbol, terms[1])]
        self.chains.append(terms[0])
        return terms[0]

    def summed(self, terms):
        return Part(f"SUM({','.join(term.text for term in terms)})",
                    lambda at: total(self.book.in_turn([as_term(term) for term in terms], at)))

    def cell(self, row, part=None):
        part = part or self.whole
        return Cell(None, "=" + part.text.replace("@", str(row)),
                    lambda: or_zero(part.calculate(lambda column: self.book.get(self.sheet, column, row))))

    def chain_values(self, row):
        return [caught(self.cell(row, chain).calculate) for chain in self.chains]


def guarded_workbook(rng):
    return random_workbook(rng, maker=EmptyTextMaker)


def random_workbook(rng, keys=None, maker=FormulaMaker):
    """The formulas are random too, and may use columns on either side and keys of any kind."""
    book, free = Workbook(rng), []
    keys = keys or rng.choice([WORDS, NUMBERS, ODD_VALUES])
    for sheet in ["One", "Two's", "Three}"]:
        book.add_sheet(sheet, rng.randint(3, 8))
        book.add_typed(sheet, "A", keys)
        first, second, *others = rng.sample("BCDEFG", 6)
        book.add_typed(sheet, first, NUMBERS)
        book.add_typed(sheet, second, rng.choice([NUMBERS, NUMBERS, WORDS, ODD_VALUES]))
        free += [(sheet, column) for column in others]

    for sheet, column in rng.sample(free, len(free)):
        formula = maker(book, sheet).part(rng.choice([1, 1, 2, 3]))
        book.add_formula(sheet, column, f"={formula.text}", formula.calculate)
    return book
