# columnize

Moves a workbook into a table tool in which a formula belongs to a whole column. Copied cell
formulas become column formulas, exact lookups become links, and conditional sums become rollups
over linked records. Every cell that has to become a fixed value is listed.

    stet build
    tmp/main example/cells.csv --out tmp/new --places 2

prints

    Orders: 3 records, headings from row 1
      Price looks up Price through Items
      Total = IF(ISBLANK({Total (fixed)}), {Count} * {Price}, {Total (fixed)})
      Items links to Items where Item is {Item}
      Total: 1 fixed cell
    Items: 2 records, headings from row 1
    Teams: 2 records, headings from row 1
      Spent totals Total over Orders
      Orders links to Orders where Team is {Team}
      Left: 2 fixed cells, as recalculating D3 gives "20", but the export has "16.00"
    3 fixed cells are listed in fixed-cells.csv.

- `--out FOLDER` is created whole or not at all. It mustn't exist yet, and its parent must.
- `--places N` states the precision, from 0 to 15. A recalculated number reproduces an exported one
  if they're equal once both are rounded to N decimal places.
- `--headings SHEET=ROW` or `SHEET=none` says where a sheet's headings are, and can be repeated.
  Otherwise they're in its first row, if more than half of that row's values are typed text.

**A list with no headings can lose its first row to the field names,** as one that begins with
`pen, Office, 3.50` would, unless you give `--headings SHEET=none`.

It exits with 0 if the tables were written, even with fixed cells, 1 for an invalid export, 2 for a
wrong option or a file that can't be read as UTF-8, and 3 if the output couldn't be written. If the
tables fail the checks below, which would be a bug, it writes nothing and exits with 101.

## The export
The export is a CSV with a line for each cell, in any order, as in
[example/cells.csv](example/cells.csv). Its columns are `sheet`, `cell`, `value` and `formula`, which
is empty for a typed value. Export numbers unformatted and in full, and dates as serial numbers if
formulas use them. An optional `type` column holds `number`, `text`, `boolean` or `error`. Without
it, the type is inferred, and codes such as 007 stay text.

| Formulas may use | Which becomes |
|-|-|
| `+ - * / ^ %`, `ROUND`, and `SUM` across the row, on cells in the same row | a formula |
| `= <> < <= > >=`, `IF`, `IFERROR`, `IFNA`, `AND`, `OR`, `NOT`, `ISBLANK`, `ISNA` and `ISERROR` | a formula, with every branch |
| `VLOOKUP(…, FALSE)`, `INDEX(…, MATCH(…, 0))`, and `XLOOKUP` with three arguments | a link and a lookup |
| `XLOOKUP`'s fourth argument | a test of the link: `IF(ISBLANK({Items}), 0, {Price (from Items)})` |
| an anchored cell, such as `Rates!$B$2` | a link to that record, and a lookup |
| `SUM` along one anchored row, such as `SUM(Rates!$B$2:$C$2)` | a `SUM` of those anchored cells |
| `SUMIF` and `SUMIFS` | a link and a rollup |

A column's prevailing formula is the one that more than half of its records have, in any of its
[spellings](#spellings). If recalculating it misses even one exported value, or matches a row outside
a cell's range, the whole column keeps its values and gets no formula. Otherwise the column's other
cells become exceptions: a typed value, or the value of a different formula, moves to a field named
`… (fixed)`, and a blank is kept by a checkbox named `… (blank)`.

A link has no wildcards, but `VLOOKUP`, `MATCH`, `SUMIF` and `SUMIFS` read `*` in a text key as any run
of characters, and `?` as any one. If that has even one copy of the formula match other records than
its link would, the column is fixed, whatever its values are. So a lookup for `M6*20` still links,
unless a name such as `M6x120` is listed above it. A key with a `~` always fixes the column, and so
does a sum's key that begins with `<`, `>` or `=`. `XLOOKUP` takes every key as it stands.

`SUMIF` and `SUMIFS` take the text "5" for 5 and "8.2%" for 0.082, in a key, in the column that they test,
and in a condition such as `">10%"`. Only they read "5%" as a number: `SUM` skips it, and `+` gives #VALUE!.
**They read no dates or amounts of money,** since what `"2027-01-31"` or `"$5"`
means depends on the spreadsheet's settings. So any other text with a digit that's written as a
condition fixes the column, whatever its values are, if the column that it tests holds a number and
lacks that text. Write the plain number to have it convert. Such text in a key, which comes from a cell
or a calculation, is matched only as text. A condition that puts text in order is never converted.

## Spellings
Formulas count as one if they differ, at any depth, only in the order or grouping of what's added or
multiplied, or in having `SUM` of two or more terms for `+`. So `(B2+C2)*D2` is `D2*SUM(B2:C2)`.
Nothing else is rearranged: `B2+C2-D2` is `C2+B2-D2` but not `B2-D2+C2`, and `B2*2` isn't `B2+B2`.
The column is written in the spelling that most of those cells have, or the first of any that tie.
An added cell whose column has no field is left out, as it is from a range, so `B2+C2+D2` converts over
an empty spacer. A `SUM` of a range over several rows doesn't convert.

Spellings can still differ in a record, as `SUM` skips text that `+` refuses. A cell becomes an
exception if only its own spelling gives its exported value, or if the written one would look up or
sum other records. It's listed as a formula that differs, and the column keeps its formula. A value
that neither spelling gives fixes the whole column.

**Other columns see the written spelling's value,** which can differ from a cell's own by noise that's
too small for `--places` to show, as floats round by their order. No cell is fixed for that alone,
unless its column is itself a key. Rarely, such noise can move another column's link or miss, or get
that column fixed.

## Conditions and fallbacks
- Only the branch that's taken gives the value. But a circle, a short range, a pattern or a condition
  that may be a number fixes the column in any branch, since an edit may take it tomorrow.
- `IFERROR` and `ISERROR` catch every error, and `IFNA` and `ISNA` only #N/A. An error isn't blank.
  Other tests pass on their first error.
- As a condition, 0 and a blank are false, other numbers are true, and text is #VALUE!. `AND` and `OR`
  calculate every argument, skip blanks and text, and give #VALUE! if nothing is left.
- Numbers are compared to fifteen significant digits, whatever `--places` is. Text ignores case, and
  has no wildcards. A blank counts as 0, `""` or FALSE, to suit the other side. Otherwise numbers come
  before text, and text before FALSE and TRUE.
- **Texts go in order of their characters' codes,** taken in lower case, so `é` comes after `z`. Where
  your spreadsheet's order gave another value, the column is fixed.
- `SUM` counts TRUE as 1 and "5" as 5 where a term is written out or calculated, as in `SUM(A2>0,B2>0)`,
  and skips other text. It skips all text and booleans that come from a cell, a lookup or a heading,
  even through `IF` or a fallback. In the new tables, those are the ones that come from a field.
- `""` is text: arithmetic on it gives #VALUE!, and sums skip it.

A fallback can hide a misspelled item, which arrives as an empty link. So the summary has a line for
each converted column and each table in which its lookups miss:

    Price: 2 records with no match in Items, first C3

That leaves out exceptions, sums, lookups in a branch that the record doesn't take, and keys that are
blank, `""` or an error. These records aren't fixed cells.

## What it writes
- **fixed-cells.csv** has each fixed cell's address, value, old formula and reason. It's meant to be
  opened in a spreadsheet, so formulas begin with `'`, and it alone starts with a UTF-8 byte-order mark.
- **tables/\*.csv** have the records. The sheet's own columns hold their values just as exported.
- **schema.json** lists the tables and their fields. A field from the sheet has its `column`.

| A field's `type` | What it is |
|-|-|
| `id` | The record's row in the sheet. |
| `stored` | Data. |
| `formula` | `formula` names fields in braces, and doubles any `}` in a name. It calculates as a spreadsheet does, so a result that's a blank field is 0, and only `BLANK()` leaves it blank. |
| `link` | Ids in `table`, with spaces between them if it's `many`. `matches` or `record` says how they were chosen. `inverse` names the same link from the other side. |
| `lookup` | `field` of the record that `link` leads to. It's #N/A if there's none, and if that's blank, it's 0 in a sheet's own column and blank in an extra field. |
| `rollup` | The total of `field`, over the records in `link` that pass all `filters`. |

`holds` says whether a field's values are `number`, `text`, `boolean` or `mixed`. In a mixed field,
text that could be taken for anything else has a `'` put before it. If several records sum the same
group, as when each order shows its region's total, the rollup goes in a new table that has a record
for each group, and is marked `groups`.

A link that's `many`, or that leads to `groups`, matches as a sum does: the text "5" is the number 5,
"5%" is 0.05, a blank key is 0, and the key `""` matches blanks too. Any other matches as a lookup does,
and takes the first record. Both ignore case. A group's key of `""` is written as a lone `'`.
A table of groups has only the keys that were in use, so add a record there for each new one, or its
total will be #N/A. The summary says so under each such table, unless it has no key.

## How sure it is
**Proved,** starting from the sheets as they were read, and stopping short of the files' text:
- Each row of a sheet, apart from the headings, becomes exactly one record, in order, with its row
  number and its values as exported. Only text may have a `'` put before it.
- The list of fixed cells has every exception in a formula column, every formula in any other column
  and every formula in a heading, and nothing else. Each has its place, value, formula and a reason.
  That it's the right reason is only tested.
- A recalculated number reproduces an exported one exactly when both round to the same value at
  `--places`. Digits past the fifteenth are dropped first as noise, unless `--places` reaches them. So
  with two places, they differ by at most 0.011. Other values have to be identical, except that `""`
  reproduces an empty value.
- No file is saved until it has passed the audit below, at the precision that you asked for.
- Files are written only by one library call, which creates a whole folder. That it never replaces a
  folder of yours is only tested.

**Proved for one step alone.** What each step is given, and what's done with its answer, aren't proved.
- A formula prevails exactly when more than half of the records have it, in any spelling. Just those
  cells are taken for its copies, so a typed value never is. Telling which formulas are spellings of
  one, which values were typed and which records are empty is only tested.
- The spelling that's chosen is the commonest among those copies, or the first of any that tie.
- A column passes the comparison with the export exactly when each of its cells, apart from the
  exceptions, reproduces its exported value. Exceptions keep their values. Which copies become
  exceptions for their spelling, and so whether respelling can cost a column its formula, is only tested.
- A typed number goes into the `(fixed)` field digit for digit. A cell that's calculated leaves that
  field empty, and only a blank exception checks the `(blank)` box.
- A lookup finds the first record with an equal key, and a sum finds each such record once. Calculating
  the keys, what counts as equal, the totals, and that an index is dropped when its column changes are
  only tested.
- A lookup that gets no link is noted as having no match, unless its key is blank, `""` or an error.
  Finding which records reach that lookup, and counting them, are only tested.

**Checked on every run,** before anything is written:
- Each column formula is recalculated from the final values and compared with the export, and each
  other cell has to have its exported value.
- The audit then reads back the exact text of every file. Each row has to be one record, in order,
  with its exported values. Each formula's text, followed through its lookups, rollups and links, has
  to be the formula that was recalculated, in every branch. The `(fixed)` and `(blank)` fields have to
  hold the exceptions and nothing else, each link's ids have to be those that its `matches` or `record`
  picks, and fixed-cells.csv has to have each fixed cell once.

These checks use the converter's own translation, arithmetic and matching, so they can't see a
mistake there that still gives the exported values, such as a link to the wrong record with the right
price.

**Only tested:** reading the export, choosing its headings and passing each sheet on; parsing and
translating formulas; the arithmetic, comparisons and conditions; finding circles; keeping links
inside their ranges; finding keys that a spreadsheet reads as patterns, and conditions that it may read
as numbers; the checks themselves; the summary; `inverse`; and the values written in the lookups and
rollups that are added as extra fields. Saving is tested under simulated kills, power cuts and disk faults.

test/round_trip.py converts workbooks with random formulas and keys of every kind, and loads the
files into a separate table tool, which chooses the links by their `matches`. It then edits both
sides alike, and each cell has to get the same value from the same records. The summary's counts of
records with no match have to be those of a spreadsheet that works a cell at a time. Workbooks with
wildcards in their keys are compared only before any edit. That tool and its spreadsheet follow this
page and NOTES.md: the rules weren't compared with a real spreadsheet, nor the files loaded into a real
table tool.

Columns with random spellings go through that round trip too, without the edits. Which formulas count
as one is also compared with respelling a step at a time, for all formulas of `+`, `-`, `*` and a
two-term `SUM` that use two fields up to four times in all.

The workbook is held in memory, with a cell for each column of each record, even where it's empty. A
million rows, with six million cells, took 11 seconds and 1.8 GB, and 300,000 rows with two guarded
columns took 2 seconds and 0.4 GB. A budget of 100 sheets, with 1,200 columns of sums over a ledger of
100,000 rows, took a second.
