"""A plain table tool, written from README.md. It loads the stored fields from the program's folder,
and works out everything else by itself, even which records each link leads to."""
import csv
import json
import re

from spreadsheet_rules import (COMPARISONS, FIRST_BRANCH, LOGIC, OPERATORS, CellError, as_exported, caught,
                               compare, counted, finite, identity, is_numeral, lookup_matches, meets, or_zero,
                               power, raised, rounded, sum_matches, to_number, total)

LEFT_BLANK = object()  # What BLANK() gives. Unlike a blank field, it doesn't show as 0.


def read_value(text, holds):
    if text == "":
        return None
    if holds == "text":
        return text
    if holds == "number":
        return float(text)
    if holds == "boolean" or text.upper() in ("TRUE", "FALSE"):
        return {"TRUE": True, "FALSE": False}[text.upper()]
    if text.startswith("'"):
        return text[1:]
    if text.startswith("#"):
        return CellError(text)
    return float(text) if is_numeral(text) else text


def as_term(part):
    """If a part's value may come from a field, its `in_sum` calculates it as a term of SUM."""
    return getattr(part, "in_sum", lambda: counted(part()))


def with_term(part, in_sum):
    part.in_sum = in_sum
    return part


FUNCTIONS = {
    **LOGIC,
    "BLANK": lambda: LEFT_BLANK,
    "ROUND": lambda value, places: rounded(to_number(value()), int(to_number(places()))),
    "POWER": lambda base, exponent: finite(power(to_number(base()), to_number(exponent()))),
    "SUM": lambda *terms: total(as_term(term)() for term in terms),
}
TOKEN = r'\{(?:[^}]|\}\})*\}|"(?:[^"]|"")*"|#[A-Z0/!?]+|[\d.]+(?:e[-+]?\d+)?|\w+|[<>]=|<>|\S'


def calculate(formula, field_value):
    # Each part is parsed to a function, so that IF only calculates the branch that it takes.
    tokens = re.findall(TOKEN, formula) + [""]

    def operand():
        token = tokens.pop(0)
        if token == "-":
            inner = operand()
            return lambda: finite(-to_number(inner()))
        if token == "(":
            inner = expression()
            assert tokens.pop(0) == ")"
            return inner
        if token in FUNCTIONS:
            arguments = []
            while tokens.pop(0) != ")":
                if tokens[0] != ")":
                    arguments.append(expression())
            call = lambda: FUNCTIONS[token](*arguments)
            if token not in FIRST_BRANCH:
                return call
            first = FIRST_BRANCH[token]
            return with_term(call, lambda: FUNCTIONS[token](*arguments[:first], *map(as_term, arguments[first:])))
        if token[0] == "{":
            field = lambda: field_value(token[1:-1].replace("}}", "}"))
            return with_term(field, field)
        if token[0] == '"':
            return lambda: token[1:-1].replace('""', '"')
        return lambda: raised(read_value(token, "mixed"))

    def chain(symbols, part):
        def joined(symbol, a, b):
            if symbol in COMPARISONS:
                return lambda: compare(symbol, a(), b())
            return lambda: finite(OPERATORS[symbol](to_number(a()), to_number(b())))

        left = part()
        while tokens[0] in symbols:
            left = joined(tokens.pop(0), left, part())
        return left

    def expression():
        return chain(COMPARISONS, lambda: chain(("+", "-"), lambda: chain(("*", "/"), operand)))

    whole = expression()
    assert tokens == [""], formula
    return whole()


def read_csv(path, encoding="utf-8"):
    with open(path, newline="", encoding=encoding) as file:
        return list(csv.DictReader(file))


class Tool:
    def __init__(self, folder):
        with open(f"{folder}/schema.json", encoding="utf-8") as file:
            tables = json.load(file)["tables"]
        self.group_tables = {table["name"] for table in tables if "groups" in table}
        self.fields, self.written, self.stored = {}, {}, {}
        for table in tables:
            name, rows = table["name"], read_csv(f"{folder}/{table['file']}")
            self.fields[name] = {field["name"]: field for field in table["fields"]}
            self.written[name] = {row[table["fields"][0]["name"]]: row for row in rows}
            assert len(self.written[name]) == len(rows) == table["record_count"]
            self.stored[name] = {
                record: {field["name"]: read_value(row[field["name"]], field["holds"])
                         for field in table["fields"] if field["type"] == "stored"}
                for record, row in self.written[name].items()}
        self.known = {}  # The sheets' own columns, as far as they've been calculated.
        self.visits = []  # The records that the cell being calculated has looked up or summed.
        self.added_groups = 0

    def edit(self, table, record, name, value):
        assert self.fields[table][name]["type"] == "stored"
        self.stored[table][record][name] = value
        self.known.clear()

    def result(self, *place):
        """Returns the value in one of a sheet's own columns, and the records that its links led to."""
        if place not in self.known:
            outer, self.visits = self.visits, []
            self.known[place] = caught(self.work_out, *place), self.visits
            self.visits = outer
        return self.known[place]

    def value(self, table, record, name):
        if "column" in self.fields[table][name]:
            return raised(self.result(table, record, name)[0])
        return self.work_out(table, record, name)

    def evaluate(self, table, record, formula):
        return calculate(formula, lambda name: self.value(table, record, name))

    def work_out(self, table, record, name):
        field = self.fields[table][name]
        if field["type"] == "stored":
            return raised(self.stored[table][record][name])
        if field["type"] == "formula":
            result = self.evaluate(table, record, field["formula"])
            return None if result is LEFT_BLANK else or_zero(result)
        if field["type"] == "link":
            before = len(self.visits)
            linked = self.linked(table, record, name)
            if linked:  # The lookup that comes next works out the same key again.
                del self.visits[before:]
            return linked or None

        target = self.fields[table][field["link"]]["table"]
        linked = self.linked(table, record, field["link"])
        if field["type"] == "lookup":
            if not linked:
                raise CellError("#N/A")
            [one] = linked
            if target not in self.group_tables:
                self.visits.append((target, linked))
            found = self.value(target, one, field["field"])
            return or_zero(found) if "column" in field else found

        assert field["type"] == "rollup"
        kept = [each for each in linked
                if all(self.passes(target, each, test) for test in field["filters"])]
        self.visits.append((target, kept))
        return total(self.value(target, each, field["field"]) for each in kept)

    def linked(self, table, record, name):
        link = self.fields[table][name]
        target = link["table"]
        if "record" in link:
            return [str(link["record"])]

        is_for_sum = link["many"] or target in self.group_tables
        matches = sum_matches if is_for_sum else lookup_matches
        wanted = [(each["field"], caught(self.evaluate, table, record, each["value"]))
                  for each in link["matches"]]
        found = [other for other in self.stored[target]
                 if all(matches(key, caught(self.value, target, other, field)) for field, key in wanted)]
        if not found and target in self.group_tables:
            self.added_groups += 1
            found = [str(len(self.stored[target]) + 1)]
            self.stored[target][found[0]] = dict(wanted)
        return found if is_for_sum else found[:1]

    def passes(self, table, record, test):
        operand = caught(calculate, test["value"], None)
        held = caught(self.value, table, record, test["field"])
        return meets(test["operator"], None if operand is LEFT_BLANK else operand, held)

    def check_written(self):
        """Checks the ids, and the added fields' values, against what's been worked out here."""
        for table, fields in self.fields.items():
            for name, field in fields.items():
                if "inverse" in field:
                    assert self.fields[field["table"]][field["inverse"]]["inverse"] == name
                    back = self.pairs(field["table"], field["inverse"])
                    assert self.pairs(table, name) == {(b, a) for a, b in back}, (table, name)
                for record, row in self.written[table].items():
                    if field["type"] == "link":
                        assert row[name].split() == self.linked(table, record, name), (table, record, name)
                    elif field["type"] in ("lookup", "rollup") and "column" not in field:
                        value = as_exported(caught(self.value, table, record, name))
                        assert identity(read_value(row[name], field["holds"])) == identity(value), (
                            table, record, name)

    def pairs(self, table, link):
        return {(record, other) for record, row in self.written[table].items()
                for other in row[link].split()}
