# Notes

## Rules that must always hold
1. A column becomes a formula only if recalculating it gives every value that I exported, at the
   precision that I stated.
2. A number that I typed over a formula is never lost, even if the formula gives the same number.
3. Each of my rows becomes exactly one record, in its original order.
4. Every cell that had to become a fixed value is on the list, with the reason.
5. A link or a rollup reaches the records that my lookup or my sum would have matched, or else its
   column is fixed. There's no exception for wildcards. The only two are limits that README.md gives:
   the noise from a respelling, and a date or an amount of money in a sum's key, which is matched as text.
6. The new tables are written whole or not at all, and never over something that I already have.
7. No fallback hides a missing record: the summary counts each record whose lookup finds no match,
   and no other, however I spelled its condition.
8. The written formula keeps every branch, even one that no record takes today.
9. Formulas are spellings of one only if they differ just in the order or grouping of what's added or
   multiplied, or in `SUM` of two or more terms for `+`. No others are, even where their values agree.
10. Respelling a cell in these ways never costs its column the formula.
11. The written formula is one that I wrote in that column, with its terms in my order.

## Other rules
- The export is always a CSV of cells, and never an .xlsx file. The output is for no one table tool.
- `--places` is required, since a guess would decide which columns become formulas. It may reach past
  the fifteenth digit: with 10 places, 1234567.1 * 3 isn't 3703701.3, and the column is fixed.
- A sheet is one table. A row is a record if the export lists any cell in it, even an empty one, so
  titles and totals are records too. Rows that it doesn't list leave a gap in the ids.
- Columns to the right of a sheet's last heading, value or formula get no field, even if the export
  lists their empty cells. A formula that needs a column with no field is fixed, unless it only adds it.
- Records with nothing in them don't count when the prevailing formula is chosen.
- A difference or a quotient is one term, so `B2+(C2-D2)` is `C2-D2+B2`, but not `B2+C2-D2`. `5%` is
  the quotient `5/100`.
- An added cell with no field still makes a `+` or a `SUM` one of two terms. So where C has none, `B2+C2`
  is `SUM(B2:C2)` and `SUM(B2)`, but not `B2`. It's written as B's field alone, or with `+ 0` if some record
  has a value there that adding would change, such as the text "5", or a blank that's then looked up.
- A cell whose spelling makes it an exception still counts toward the majority and the choice of
  spelling, and the rules on ranges and patterns still apply to it.
- A cell is such an exception if, in any branch, its spelling changes the records that a lookup or a sum
  matches, whether a lookup has a key to miss with, or a condition that leads to a lookup or a sum.
- In a column that's itself a key of some link, a cell is also an exception if only its own spelling
  gives its exported value to the last digit, whatever `--places` is.
- A formula is recalculated from the recalculated values of the columns that it uses, in binary
  floats. Rounding takes halves away from zero, after dropping noise past the fifteenth digit if
  that's beyond the places being kept.
- If columns depend on each other in a circle, one of them stays fixed. A column that looks up, sums
  or anchors its own values is such a circle.
- Formulas are read in English, with commas. One that uses another function, a name, `&` or
  another row is fixed, as is one over 8,192 characters or about 500 levels deep.
- Beyond the brief's limits, comparisons, `IF`, `IFERROR`, `IFNA`, `AND`, `OR`, `NOT`, `ISBLANK`, `ISNA`,
  `ISERROR` and `XLOOKUP`'s fourth argument convert. Only the branch that's taken gives the value, but
  the rules on circles, ranges and patterns apply in every branch.
- `""` is text. It reproduces an empty exported value, and never a 0. A fixed cell whose value is empty
  is a blank, even to the formulas that use it.
- A record with no match is counted once for each column and table. Exceptions, branches that aren't
  taken, sums, and keys that are blank, `""` or an error are left out.
- A link searches its whole table, even if the range stopped short, and the summary says so. If it
  would match a record that a cell's range leaves out, the column is fixed, whatever the values are.
  That goes for a range of results or amounts too, except `SUMIF`'s, which a spreadsheet stretches to fit.
- A range that's anchored at only one end, as in a running total, isn't converted. Nor is an `AND`
  or `OR` of any range.
- Lookups and sums ignore case. A lookup takes the first match, and tells 5 from the text "5". A sum
  doesn't, and takes a blank key for 0.
- A sum's key or written condition of `""` matches both `""` and blanks, while `"="` matches only
  blanks, and `"<>"` all else. A lookup's key of `""` matches only `""`.
- A condition that's written in a sum may compare numbers, but can't have wildcards.
- A condition that may be a number has a digit of any script. An error such as `"<>#DIV/0!"` isn't one.
  The whole of the tested column counts, without its heading, and case is ignored. It's given as the
  reason after a circle or a pattern, and names the formula's first copy, and the condition as written.
- A pattern has to fit the whole of a text, ignoring case, and fits no number, boolean, error or blank.
  It's tried on the rows in its cell's own range. If a lookup's first match there is the heading, the
  column is fixed. A sum takes no account of the heading, which isn't a record.
- A pattern is given as the reason in place of a value that differs or a link that leaves its range,
  but not of a circle. It names the first cell at fault, and that cell's first key that is, taking a
  lookup that gives a key before the one that uses it.
- A lookup whose key is an error gives #N/A, or `XLOOKUP`'s fourth argument, since its link is empty. If
  the workbook passed the error on instead, the column is fixed.
- An anchored cell or a lookup's result that's blank stays blank inside a formula, even as a key. A
  column whose whole result is such a blank shows 0.
- An anchored cell among the headings is copied into the formula, and the summary says so. If it
  holds an error that isn't a standard one, the formula isn't converted. A blank one is written as
  `BLANK()` where it's compared, tested or looked up, and otherwise as 0. One such as TRUE or "5" is
  written as 0 where it's a term of `SUM`, which would count that constant.
- A blank heading becomes the column's letters, and a name that's taken gets a number after it.
- Sheet names ignore case. A cell that's listed twice makes the export invalid.
- A `formula` that only repeats the value, with no `=`, means that the value was typed. It may be
  spelled differently, as 1 is for 1.0, or be rounded to fifteen digits.
