"""A plain table tool, written from README.md. It loads the stored fields and the links from the
program's folder, and calculates everything else by itself."""
import csv
import decimal
import json
import operator
import re


class CellError(Exception):
    """An error value, such as #N/A."""


def rounded(number, places):
    exact = decimal.Decimal(f"{number:.15g}")
    return float(exact.quantize(decimal.Decimal(1).scaleb(-places), decimal.ROUND_HALF_UP))


def divide(a, b):
    if b == 0:
        raise CellError("#DIV/0!")
    return a / b


def to_number(value):
    if isinstance(value, str):
        raise CellError("#VALUE!")
    return value or 0.0


def total(values):
    result = 0.0
    for value in values:
        if isinstance(value, float):
            result += value
    return result


def read_value(text, holds):
    if text == "":
        return None
    if holds == "boolean":
        return text == "TRUE"
    if holds == "text":
        return text
    if text.startswith("'"):
        return text[1:]
    if text.startswith("#"):
        raise CellError(text)
    return float(text) if re.fullmatch(r"-?[\d.]+(e[-+]?\d+)?", text) else text


OPERATORS = {"+": operator.add, "-": operator.sub, "*": operator.mul, "/": divide}
COMPARISONS = {"=": operator.eq, "<>": operator.ne, ">": operator.gt, "<": operator.lt}
FUNCTIONS = {
    "IF": lambda test, yes, no: yes() if test() else no(),
    "ISBLANK": lambda value: value() is None,
    "BLANK": lambda: None,
    "ROUND": lambda value, places: rounded(to_number(value()), int(places())),
    "POWER": lambda base, exponent: to_number(base()) ** to_number(exponent()),
    "SUM": lambda *terms: total(term() for term in terms),
}


def calculate(formula, field_value):
    # Each part is parsed to a function, so that IF only calculates the branch that it takes.
    tokens = re.findall(r'\{[^}]*\}|"[^"]*"|[\d.]+|\w+|\S', formula) + [""]

    def operand():
        token = tokens.pop(0)
        if token == "-":
            inner = operand()
            return lambda: -to_number(inner())
        if token == "(":
            inner = expression()
            assert tokens.pop(0) == ")"
            return inner
        if token in FUNCTIONS:
            arguments = []
            while tokens.pop(0) != ")":
                if tokens[0] != ")":
                    arguments.append(expression())
            return lambda: FUNCTIONS[token](*arguments)
        if token[0] == "{":
            return lambda: field_value(token[1:-1])
        return lambda: token[1:-1] if token[0] == '"' else float(token)

    def chain(symbols, part):
        def joined(apply, a, b):
            return lambda: apply(to_number(a()), to_number(b()))

        left = part()
        while tokens[0] in symbols:
            left = joined(OPERATORS[tokens.pop(0)], left, part())
        return left

    def expression():
        return chain(("+", "-"), lambda: chain(("*", "/"), operand))

    whole = expression()
    assert tokens == [""], formula
    return whole()


def read_csv(path):
    with open(path, newline="", encoding="utf-8") as file:
        return list(csv.DictReader(file))


class Tool:
    def __init__(self, folder):
        with open(f"{folder}/schema.json", encoding="utf-8") as file:
            tables = json.load(file)["tables"]
        self.fields, self.records = {}, {}
        for table in tables:
            rows = read_csv(f"{folder}/{table['file']}")
            ids = table["fields"][0]["name"]
            self.fields[table["name"]] = {field["name"]: field for field in table["fields"]}
            self.records[table["name"]] = {row[ids]: row for row in rows}
            assert len(self.records[table["name"]]) == len(rows) == table["record_count"]

    def value(self, table, record, name):
        field = self.fields[table][name]
        if field["type"] == "stored":
            return read_value(self.records[table][record][name], field["holds"])
        if field["type"] == "formula":
            return calculate(field["formula"], lambda other: self.value(table, record, other))

        target = self.fields[table][field["link"]]["table"]
        linked = self.records[table][record][field["link"]].split()
        if field["type"] == "lookup":
            if not linked:
                raise CellError("#N/A")
            [one] = linked
            return self.value(target, one, field["field"]) or 0.0

        assert field["type"] == "rollup"
        kept = [each for each in linked
                if all(self.passes(target, each, test) for test in field["filters"])]
        return total(self.value(target, each, field["field"]) for each in kept)

    def passes(self, table, record, test):
        value = self.value(table, record, test["field"])
        return COMPARISONS[test["operator"]](value, calculate(test["value"], None))
