"""A spreadsheet's values and arithmetic, written from README.md and NOTES.md. A value is None, a
float, a bool or a str, and an error is raised."""
import decimal
import math
import operator
import re

decimal.getcontext().prec = 1000


class CellError(Exception):
    """An error value, such as #N/A."""


def caught(calculate, *arguments):
    """Returns an error as a value."""
    try:
        return calculate(*arguments)
    except CellError as error:
        return error


def raised(value):
    if isinstance(value, CellError):
        raise CellError(str(value))
    return value


def text_of(value):
    if isinstance(value, bool):
        return str(value).upper()
    return "" if value is None else str(value)


def identity(value):
    """Python takes True for 1.0, and no two errors for equal."""
    return type(value), str(value) if isinstance(value, CellError) else value


def or_zero(value):
    return 0.0 if value is None else value


def as_exported(value):
    return None if value == "" else value


def is_numeral(text):
    return re.fullmatch(r"[-+]?(\d+\.?\d*|\.\d+)([eE][-+]?\d+)?", text)


def to_number(value):
    if isinstance(value, str) and not is_numeral(value.strip()):
        raise CellError("#VALUE!")
    return float(or_zero(value))


def finite(number):
    if not math.isfinite(number):
        raise CellError("#NUM!")
    return number + 0.0  # There's no negative zero.


def rounded(number, places):
    def round_at(exact, exponent):
        return exact.quantize(decimal.Decimal(1).scaleb(exponent), decimal.ROUND_HALF_UP)

    exact = decimal.Decimal(repr(number))
    fifteenth = exact.adjusted() - 14
    if fifteenth < -places:
        exact = round_at(exact, fifteenth)
    return finite(float(round_at(exact, -places)))


def divide(a, b):
    if b == 0:
        raise CellError("#DIV/0!")
    return a / b


def power(a, b):
    if a == 0 and b <= 0:
        raise CellError("#NUM!" if b == 0 else "#DIV/0!")
    try:
        return math.pow(a, b)
    except (OverflowError, ValueError):
        raise CellError("#NUM!")


OPERATORS = {"+": operator.add, "-": operator.sub, "*": operator.mul, "/": divide, "^": power}
ORDERS = {">": operator.gt, "<": operator.lt, ">=": operator.ge, "<=": operator.le}
COMPARISONS = {**ORDERS, "=": operator.eq, "<>": operator.ne}


def compare(symbol, a, b):
    def rank(value, other):
        if value is None:
            value = 0.0 if other is None else type(other)()
        if isinstance(value, float):
            return 0, decimal.Context(15, decimal.ROUND_HALF_UP).create_decimal(repr(value))
        return (1, value.lower()) if isinstance(value, str) else (2, value)

    return COMPARISONS[symbol](rank(a, b), rank(b, a))


def is_true(value):
    if isinstance(value, str):
        raise CellError("#VALUE!")
    return bool(value)


def truths(arguments):
    values = [caught(argument) for argument in arguments]
    kept = [bool(value) for value in map(raised, values) if isinstance(value, (float, bool))]
    if not kept:
        raise CellError("#VALUE!")
    return kept


def is_error(value):
    return isinstance(value, CellError)


def is_na(value):
    return is_error(value) and str(value) == "#N/A"


def guarded(catches, tried, fallback):
    value = caught(tried)
    return fallback() if catches(value) else raised(value)


# Each argument is a function, so that a branch is calculated only if it's taken.
LOGIC = {
    "IF": lambda test, yes, no=lambda: False: yes() if is_true(test()) else no(),
    "IFERROR": lambda tried, fallback: guarded(is_error, tried, fallback),
    "IFNA": lambda tried, fallback: guarded(is_na, tried, fallback),
    "AND": lambda *arguments: all(truths(arguments)),
    "OR": lambda *arguments: any(truths(arguments)),
    "NOT": lambda test: not is_true(test()),
    "ISBLANK": lambda value: caught(value) is None,
    "ISNA": lambda value: is_na(caught(value)),
    "ISERROR": lambda value: is_error(caught(value)),
}


# The first argument that may be each function's result. So may any after it.
FIRST_BRANCH = {"IF": 1, "IFERROR": 0, "IFNA": 0}


def counted(value):
    """What SUM makes of a term that's written out or calculated."""
    is_number = isinstance(value, bool) or isinstance(value, str) and is_numeral(value.strip())
    return to_number(value) if is_number else value


def total(values):
    result = 0.0
    for value in values:
        if isinstance(value, float):
            result = finite(result + value)
    return result


def lookup_matches(wanted, held):
    if wanted is None or isinstance(wanted, CellError):
        return False
    if isinstance(wanted, str) and isinstance(held, str):
        return wanted.lower() == held.lower()
    return identity(wanted) == identity(held)


def sum_matches(wanted, held):
    return meets("=", or_zero(wanted), held)


def is_pattern(wanted):
    return isinstance(wanted, str) and ("*" in wanted or "?" in wanted)


def with_wildcards(matches):
    """A workbook has wildcards, except in XLOOKUP. The new tables have none."""
    def fits(wanted, held):
        if not is_pattern(wanted):
            return matches(wanted, held)
        pattern = "".join({"*": ".*", "?": "."}.get(c, re.escape(c)) for c in wanted.lower())
        return isinstance(held, str) and re.fullmatch(pattern, held.lower(), re.DOTALL)

    return fits


def meets(comparison, operand, held):
    def loosely(value):
        if isinstance(value, str) and value.endswith("%") and is_numeral(value[:-1]):
            value = float(decimal.Decimal(value[:-1]) / 100)
        elif isinstance(value, str):
            value = float(value) if is_numeral(value) else value.lower()
        return identity(value)

    if comparison in ORDERS:
        return isinstance(held, float) and ORDERS[comparison](held, operand)
    if comparison == "=":
        return loosely(held) == loosely(operand) or (operand == "" and held is None)
    if isinstance(operand, float):
        return identity(held) != identity(operand)
    return loosely(held) != loosely(operand)
