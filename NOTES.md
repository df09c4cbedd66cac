# Notes

## Rules that must always hold
1. A column becomes a formula only if recalculating it gives every value that I exported, at the
   precision that I stated.
2. A number that I typed over a formula is never lost, even if the formula gives the same number.
3. Each of my rows becomes exactly one record, in its original order.
4. Every cell that had to become a fixed value is on the list, with the reason.
5. A link or a rollup reaches the records that my lookup or my sum would have matched, or else its
   column doesn't convert. There's no exception for wildcards, but only for two limits in README.md: the
   noise from a respelling, and a date or an amount of money in a sum's key, which is matched only as text.
6. The new tables are written whole or not at all, and never over something that I already have.
7. No fallback hides a missing record: the summary counts each record whose lookup finds no match,
   and no other, however I spelled its condition.
8. The written formula keeps every branch, even one that no record takes today.
9. Formulas are spellings of one only if they differ just in the order or grouping of what's added or
   multiplied, or in `SUM` of two or more terms for `+`. No others are, even where their values agree.
10. Respelling a cell in these ways never costs its column the formula.
11. The written formula is one that I wrote in that column, with its terms in my order.

## Other rules
These are the ones that neither SPEC.md nor README.md gives.

### Sheets and names
- A row is a record if the export lists any cell in it, even an empty one, so titles and totals are
  records too. Rows that it doesn't list leave a gap in the ids. Records with nothing in them don't count
  when the prevailing formula is chosen.
- Columns to the right of a sheet's last heading, value or formula get no field, even if the export
  lists their empty cells.
- A blank heading becomes the column's letters, and a name that's taken gets a number after it.
- Sheet names ignore case. A cell that's listed twice makes the export invalid.
- A `formula` that only repeats the value, with no `=`, means that the value was typed. It may be
  spelled differently, as 1 is for 1.0, or be rounded to fifteen digits.

### Formulas
- Formulas are read in English, with commas. One isn't converted if it uses a function that README.md
  doesn't list, a name, `&`, another row, or a column with no field that it does more than add. Nor is
  one with a range that's anchored at only one end, as in a running total, one with an `AND` or `OR` of
  any range, or one over 8,192 characters or about 500 levels deep.
- A formula is recalculated from the recalculated values of the columns that it uses, in binary floats.
  Rounding takes halves away from zero, after dropping noise past the fifteenth digit if that's beyond
  the places being kept. So with 10 places, 1234567.1 * 3 isn't 3703701.3.
- If columns depend on each other in a circle, one of them doesn't convert. A column that looks up, sums
  or anchors its own values is such a circle.
- A fixed cell whose value is empty is a blank, even to the formulas that use it.
- An anchored cell or a lookup's result that's blank stays blank inside a formula, even as a key.
- An anchored cell among the headings is copied into the formula, and the summary says so. If it
  holds an error that isn't a standard one, the formula isn't converted. A blank one is written as
  `BLANK()` where it's compared, tested or looked up, and otherwise as 0. One such as TRUE or "5" is
  written as 0 where it's a term of `SUM`, which would count that constant.

### Spellings
- A difference or a quotient is one term, so `B2+(C2-D2)` is `C2-D2+B2`, but not `B2+C2-D2`. `5%` is
  the quotient `5/100`.
- An added cell with no field still makes a `+` or a `SUM` one of two terms. So where C has none, `B2+C2`
  is `SUM(B2:C2)` and `SUM(B2)`, but not `B2`. It's written as B's field alone, or with `+ 0` if some record
  has a value there that adding would change, such as the text "5", or a blank that's then looked up.
- A cell's spelling makes it an exception in any branch, taken or not, where it changes the records that
  are matched, whether a lookup has a key to miss with, or a condition that leads to a lookup or a sum.
  In a column that's itself a key, so does being the only spelling that gives the exported value to the
  last digit. Such a cell still counts toward the majority and the choice of spelling, and the rules on
  ranges and patterns still apply to it.

### Lookups and sums
- A link searches its whole table, even if the range stopped short, and the summary says so. It mustn't
  leave a range of results or amounts either, except `SUMIF`'s, which a spreadsheet stretches to fit.
- A lookup tells 5 from the text "5", and its key of `""` matches only `""`. If its key is an error, its
  link is empty, so it gives #N/A or `XLOOKUP`'s fourth argument. If the workbook passed the error on
  instead, the column doesn't convert.
- A condition that's written in a sum can't have wildcards. There `""` matches both `""` and blanks,
  `"="` only blanks, and `"<>"` all else.
- A condition that may be a number has a digit of any script. An error such as `"<>#DIV/0!"` isn't one.
  The whole of the tested column counts, without its heading, and case is ignored.
- A pattern has to fit the whole of a text, ignoring case, and fits no number, boolean, error or blank.
  It's tried on the rows in its cell's own range.
- A heading isn't a record, so no link leads to it and no sum takes account of it. But if the first
  match of a lookup's pattern is the heading, the column doesn't convert.

### Reasons
- A column that doesn't convert is given the first reason that applies: a circle, a pattern, a condition
  that may be a number, a value that differs, and then a link that leaves its range.
- For a pattern, it names the first cell at fault, and that cell's first key that is, taking a lookup
  that gives a key before the one that uses it. For a condition, it names the formula's first copy, and
  the condition as written.
