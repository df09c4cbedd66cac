# Notes

## Open questions about the spec
- **Which export?** The spec names no format. The command reads a CSV with a line for each cell,
  and doesn't open .xlsx files.
- **Which table tool?** The spec names none. The command writes a CSV for each table, and a
  schema.json that says what each field is.
- **Who states the precision?** The user does, with `--places`. It has no default, since a guess
  would decide which columns become formulas.
- **Does one typed number stop a column from becoming a formula?** No. The number moves to a field
  beside the column, and the column's formula uses it in that record. But if a cell has the
  prevailing formula and doesn't recalculate to its exported value, the whole column is fixed.

## Rules that must always hold
1. A column becomes a formula only if recalculating it gives every value that I exported, at the
   precision that I stated.
2. A number that I typed over a formula is never lost, even if the formula gives the same number.
3. Each of my rows becomes exactly one record, in its original order.
4. Every cell that had to become a fixed value is on the list, with the reason.
5. A link leads to the records that my lookup or my sum would have matched.
6. The new tables are written whole or not at all, and never over something that I already have.
