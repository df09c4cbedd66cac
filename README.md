# columnize

columnize is a command that helps you move a workbook into a table tool, where a formula belongs to a
whole column and not to a cell. It reads an export of the workbook's cells, and writes a table for
each sheet. A formula that was copied down a column becomes that column's formula, an exact lookup
becomes a link between tables, and a conditional sum becomes a rollup, which is a total over linked
records.

A column *converts*, or gets a formula, only if recalculating it gives the values that you exported.
Otherwise it keeps those values as plain data. A *fixed cell* is one that had to keep its value
without a formula, such as a number that was typed over one. Every fixed cell is listed, with the reason.

## An example
[example/cells.csv](example/cells.csv) has these three sheets. Where a cell has a formula, its
exported value follows the arrow.

| Orders | A | B | C | D | E |
|-|-|-|-|-|-|
| 1 | Team | Item | Count | Price | Total |
| 2 | Design | Pen | 10 | `=VLOOKUP(B2,Items!$A:$B,2,FALSE)` → 1.15 | `=C2*D2` → 11.50 |
| 3 | Sales | Toner | 2 | `=VLOOKUP(B3,Items!$A:$B,2,FALSE)` → 42.00 | 80.00 |
| 4 | Design | Toner | 1 | `=VLOOKUP(B4,Items!$A:$B,2,FALSE)` → 42.00 | `=C4*D4` → 42.00 |

| Items | A | B |
|-|-|-|
| 1 | Item | Price |
| 2 | Pen | 1.15 |
| 3 | Toner | 42.00 |

| Teams | A | B | C | D |
|-|-|-|-|-|
| 1 | Team | Budget | Spent | Left |
| 2 | Design | 100 | `=SUMIF(Orders!$A:$A,A2,Orders!$E:$E)` → 53.50 | `=B2-C2` → 46.50 |
| 3 | Sales | 100 | `=SUMIF(Orders!$A:$A,A3,Orders!$E:$E)` → 80.00 | `=B3-C3` → 16.00 |

Someone typed 80.00 over the formula in E3 of Orders, and the value in D3 of Teams is out of date.
To build the program and convert this workbook, run these commands from the project's top folder:

    stet build
    tmp/main example/cells.csv --out tmp/new --places 2

The second one creates the folder tmp/new, and prints this summary:

    Orders: 3 records, headings from row 1
      Price looks up Price through Items
      Total = IF(ISBLANK({Total (fixed)}), {Count} * {Price}, {Total (fixed)})
      Items links to Items where Item is {Item}
      Total: 1 fixed cell
    Items: 2 records, headings from row 1
    Teams: 2 records, headings from row 1
      Spent totals Total over Orders
      Orders links to Orders where Team is {Team}
      Left: 2 fixed cells, as recalculating D3 gives "20", but the export has "16.00"
    3 fixed cells are listed in fixed-cells.csv.

The new table of orders is in tmp/new/tables/Orders.csv:

    Row,Team,Item,Count,Price,Total,Items,Total (fixed)
    2,Design,Pen,10,1.15,11.50,2,
    3,Sales,Toner,2,42.00,80.00,3,80.00
    4,Design,Toner,1,42.00,42.00,3,

`Items` is the link, and holds the row of each order's item. The typed 80.00 is kept in `Total (fixed)`,
which the formula for `Total` looks at first. `Left` didn't convert, so both of its cells keep their
exported values. The formulas and links are described in tmp/new/schema.json.

## Options and exit codes
- `--out FOLDER` is created whole or not at all. It mustn't exist yet, and its parent must.
- `--places N` is required, and states the precision, from 0 to 15. A recalculated number reproduces an
  exported one if they're equal once both are rounded to N decimal places.
- `--headings SHEET=ROW` or `SHEET=none` says where a sheet's headings are, and can be repeated.
  Otherwise they're in its first row, if more than half of that row's values are typed text.

**A list with no headings can lose its first row to the field names,** as one that begins with
`pen, Office, 3.50` would, unless you give `--headings SHEET=none`.

The command exits with 0 if the tables were written, even with fixed cells, 1 for an invalid export, 2
for a wrong option or a file that can't be read as UTF-8, and 3 if the output couldn't be written. If
the tables fail the checks below, which would be a bug, it writes nothing and exits with 101.

## The export
The export is a CSV with a line for each cell, in any order. The program doesn't read .xlsx files.
These are a few lines of the example:

    sheet,cell,value,formula
    Orders,C2,10,
    Orders,E2,11.50,=C2*D2

A typed value has an empty `formula`. Export numbers unformatted and in full, and dates as serial
numbers if formulas use them. An optional `type` column holds `number`, `text`, `boolean` or `error`.
Without it, the type is inferred: codes such as 007 stay text, but 1.10 and 1.1 are one number.

## What converts
| Formulas may use | Which becomes |
|-|-|
| `+ - * / ^ %`, `ROUND`, and `SUM` across the row, on cells in the same row | a formula |
| `= <> < <= > >=`, `IF`, `IFERROR`, `IFNA`, `AND`, `OR`, `NOT`, `ISBLANK`, `ISNA` and `ISERROR` | a formula, with every branch |
| `VLOOKUP(…, FALSE)`, `INDEX(…, MATCH(…, 0))`, and `XLOOKUP` with three arguments | a link and a lookup |
| `XLOOKUP`'s fourth argument | a test of the link: `IF(ISBLANK({Items}), 0, {Price (from Items)})` |
| an anchored cell, such as `Rates!$B$2` | a link to that record, and a lookup |
| `SUM` along one anchored row, such as `SUM(Rates!$B$2:$C$2)` | a `SUM` of those anchored cells |
| `SUMIF` and `SUMIFS` | a link and a rollup |

On this page, "a sum" means `SUMIF` or `SUMIFS`, and never `SUM`.

A column's prevailing formula is the one that more than half of its records have, in any of its
[spellings](#spellings). If recalculating it misses even one exported value, or matches a row outside a
cell's range, the column doesn't convert. Otherwise the column's other cells become exceptions: a typed
value, or the value of a different formula, moves to a field named `… (fixed)`, and a blank is kept by
a checkbox named `… (blank)`.

A link has no wildcards, but `VLOOKUP`, `MATCH`, `SUMIF` and `SUMIFS` read `*` in a text key as any run
of characters, and `?` as any one. If that has even one copy of the formula match other records than
its link would, the column doesn't convert, whatever its values are. So a lookup for `M6*20` still
links, unless a name such as `M6x120` is listed above it. A column never converts if one of those keys
has a `~`, or if a sum's key begins with `<`, `>` or `=`. `XLOOKUP` takes every key as it stands.

`SUMIF` and `SUMIFS` take the text "5" for 5 and "8.2%" for 0.082, in a key, in the column that they
test, and in a condition such as `">10%"`. Only they read "5%" as a number: `SUM` skips it, and `+`
gives #VALUE!. **They read no dates or amounts of money,** since what `"2027-01-31"` or `"$5"` means
depends on the spreadsheet's settings. So if any other text with a digit is written as a condition, and
the column that it tests holds a number and lacks that text, the sum's column doesn't convert, whatever
its values are. Write the plain number to have it convert. Such text in a key, which comes from a cell
or a calculation, is matched only as text. A condition that puts text in order is never converted.

## Spellings
Formulas count as one if they differ, at any depth, only in the order or grouping of what's added or
multiplied, or in having `SUM` of two or more terms for `+`. So `(B2+C2)*D2` is `D2*SUM(B2:C2)`.
Nothing else is rearranged: `B2+C2-D2` is `C2+B2-D2` but not `B2-D2+C2`, and `B2*2` isn't `B2+B2`.
The column is written in the spelling that most of those cells have, or the first of any that tie.
An added cell whose column has no field is left out, as it is from a range, so `B2+C2+D2` converts over
an empty spacer. A `SUM` of a range over several rows doesn't convert.

Spellings can still differ in a record, as `SUM` skips text that `+` refuses. A cell becomes an
exception if only its own spelling gives its exported value, or if the written one would look up or
sum other records. It's listed as a formula that differs, and the column keeps its formula. If
neither spelling gives its value, the column doesn't convert.

**Other columns see the written spelling's value,** which can differ from a cell's own by noise that's
too small for `--places` to show, as floats round by their order. No cell is fixed for that alone,
unless its column is itself a key. Rarely, such noise can move another column's link or miss, or keep
that column from converting.

## Conditions and fallbacks
- Only the branch that's taken gives the value. But a circle, a short range, a pattern or a condition
  that may be a number keeps the column from converting in any branch, since an edit may take that
  branch tomorrow.
- `IFERROR` and `ISERROR` catch every error, and `IFNA` and `ISNA` only #N/A. An error isn't blank.
  Other tests pass on their first error.
- As a condition, 0 and a blank are false, other numbers are true, and text is #VALUE!. `AND` and `OR`
  calculate every argument, skip blanks and text, and give #VALUE! if nothing is left.
- Numbers are compared to fifteen significant digits, whatever `--places` is. Text ignores case, and
  has no wildcards. A blank counts as 0, `""` or FALSE, to suit the other side. Otherwise numbers come
  before text, and text before FALSE and TRUE.
- **Texts go in order of their characters' codes,** taken in lower case, so `é` comes after `z`. Where
  your spreadsheet's order gave another value, the column doesn't convert.
- `SUM` counts TRUE as 1 and "5" as 5 where a term is written out or calculated, as in `SUM(A2>0,B2>0)`,
  and skips other text. It skips all text and booleans that come from a cell, a lookup or a heading,
  even through `IF` or a fallback. In the new tables, those are the ones that come from a field.
- `""` is text: arithmetic on it gives #VALUE!, and sums skip it.

A fallback can hide a misspelled item, which arrives as an empty link. So the summary has a line for
each converted column and each table in which its lookups miss:

    Price: 2 records with no match in Items, first C3

A line counts each record once. It leaves out exceptions, sums, lookups in a branch that the record
doesn't take, and keys that are blank, `""` or an error. These records aren't fixed cells.

## What it writes
The files are plain CSV and JSON, and aren't made for any one table tool.
- **fixed-cells.csv** has each fixed cell's address, value, old formula and reason. It's meant to be
  opened in a spreadsheet, so formulas begin with `'`, and it alone starts with a UTF-8 byte-order mark.
- **tables/\*.csv** have the records. The sheet's own columns hold their values just as exported.
- **schema.json** lists the tables and their fields. A field from the sheet has its `column`.

| A field's `type` | What it is |
|-|-|
| `id` | The record's row in the sheet. |
| `stored` | Data. |
| `formula` | `formula` names fields in braces, and doubles any `}` in a name. It calculates as a spreadsheet does, so a result that's a blank field is 0, and only `BLANK()` leaves it blank. |
| `link` | Ids in `table`, with spaces between them if it's `many`. `matches` or `record` says how they were chosen. `inverse` names the same link from the other side. |
| `lookup` | `field` of the record that `link` leads to. It's #N/A if there's none, and if that's blank, it's 0 in a sheet's own column and blank in an extra field. |
| `rollup` | The total of `field`, over the records in `link` that pass all `filters`. |

`holds` says whether a field's values are `number`, `text`, `boolean` or `mixed`. In a mixed field,
text that could be taken for anything else has a `'` put before it. If several records sum the same
group, as when each order shows its region's total, the rollup goes in a new table that has a record
for each group, and is marked `groups`.

A link that's `many`, or that leads to `groups`, matches as a sum does: the text "5" is the number 5,
"5%" is 0.05, a blank key is 0, and the key `""` matches blanks too. Any other matches as a lookup does,
and takes the first record. Both ignore case. A group's key of `""` is written as a lone `'`.
A table of groups has only the keys that were in use, so add a record there for each new one, or its
total will be #N/A. The summary says so under each such table, unless it has no key.

## How sure it is
Some things are proved for every input, some are checked on every run, and the rest are only tested.

### Proved
These proofs start from the sheets as they were read, and stop short of the files' text.
- Each row of a sheet, apart from the headings, becomes exactly one record, in order, with its row
  number and its values as exported. Only text may have a `'` put before it.
- The list of fixed cells has every exception in a column that converts, every formula in any other
  column and every formula in a heading, and nothing else. Each has its place, its value, its formula
  and some reason.
- A recalculated number reproduces an exported one exactly when both round to the same value at
  `--places`. Digits past the fifteenth are dropped first as noise, unless `--places` reaches them. So
  with two places, they differ by at most 0.011. Other values have to be identical, except that `""`
  reproduces an empty value.
- No file is saved until it has passed the audit below, at the precision that you asked for.
- Files are written only by one call to a library function, which is asked to create the whole folder.

Each of these proofs covers one step alone. It says nothing of what the step is given, or of what's
done with its answer.
- Given which formulas are spellings of one, and how many records aren't empty, a formula prevails
  exactly when more than half of that number have it. Just those cells are taken for its copies, so a
  cell that was read as typed never is.
- The spelling that's chosen is the commonest among those copies, or the first of any that tie.
- Given a column's recalculated values and its exceptions, it passes the comparison with the export
  exactly when each of its other cells reproduces its exported value. The exceptions keep their values.
- A typed number goes into the `(fixed)` field digit for digit. A cell that's calculated leaves that
  field empty, and only a blank exception checks the `(blank)` box.
- Given the keys in the form in which they're compared, a new index leads a lookup to the first record
  with an equal key, and a sum to each such record once.
- Given the records that reach a lookup and get no link, each is noted as having no match, unless its
  key is blank, `""` or an error.

### Checked on every run
These checks are made before anything is written.
- Each column formula is recalculated from the final values and compared with the export, and each
  other cell has to have its exported value.
- The audit then reads back the exact text of every file. Each row has to be one record, in order,
  with its exported values. Each formula's text, followed through its lookups, rollups and links, has
  to be the formula that was recalculated, in every branch. The `(fixed)` and `(blank)` fields have to
  hold the exceptions and nothing else, each link's ids have to be those that its `matches` or `record`
  picks, and fixed-cells.csv has to have each fixed cell once.

These checks use the converter's own translation, arithmetic and matching, so they can't see a
mistake there that still gives the exported values, such as a link to the wrong record with the right
price.

### Only tested
- Reading the export is only tested. That includes telling which values were typed and which records
  are empty, choosing each sheet's headings, and passing each sheet on.
- Parsing and translating formulas is only tested, and so is telling which are spellings of one.
- It's only tested which copies become exceptions for their spelling, and so whether respelling can
  cost a column its formula.
- The arithmetic, the comparisons, the conditions and the totals of sums are only tested.
- Calculating the keys of lookups and sums is only tested. So are what counts as an equal key, and
  that an index is dropped when its column changes.
- Finding circles, keeping links inside their ranges, and finding the keys that a spreadsheet reads as
  patterns and the conditions that it may read as numbers are only tested.
- Finding which records reach a lookup, and counting those that have no match, are only tested.
- It's only tested that a fixed cell is given the right reason.
- The summary, `inverse`, and the values written in the lookups and rollups that are added as extra
  fields are only tested.
- The checks that are made on every run are themselves only tested.
- It's only tested that saving never replaces a folder of yours, and that it leaves a whole folder or
  none. Those tests simulate kills, power cuts and disk faults.

test/round_trip.py converts workbooks with random formulas and keys of every kind, and loads the
files into a separate table tool, which chooses the links by their `matches`. It then edits both
sides alike, and each cell has to get the same value from the same records. The summary's counts of
records with no match have to be those of a spreadsheet that works a cell at a time. Workbooks with
wildcards in their keys are compared only before any edit. That tool and its spreadsheet follow this
page and NOTES.md: the rules weren't compared with a real spreadsheet, nor the files loaded into a real
table tool.

Columns with random spellings go through that round trip too, without the edits. Which formulas count
as one is also compared with respelling a step at a time, for all formulas of `+`, `-`, `*` and a
two-term `SUM` that use two fields up to four times in all.

## Speed and memory
The workbook is held in memory, with a cell for each column of each record, even where it's empty. A
million rows, with six million cells, took 11 seconds and 1.8 GB, and 300,000 rows with two guarded
columns took 2 seconds and 0.4 GB. A budget of 100 sheets, with 1,200 columns of sums over a ledger of
100,000 rows, took a second.

Keys with wildcards can be slow if thousands of them look alike, as sizes such as `10*24*36` or web
addresses with a `?` do. The time then grows with the square of their number.
