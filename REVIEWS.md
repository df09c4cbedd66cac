# Reviews

## 2027-01-06, at f4ffd71
One bug. Each case has headings in row 1 and was run with `--places 2`. There's no real spreadsheet
here, so the right answers come from Excel's rules as the reviewer knows them.

### Bug: `SUM` leaves out a comparison that's written as one of its terms
A spreadsheet's `SUM` skips TRUE only in a cell that it refers to. One that's written or calculated as
an argument counts as 1, so `SUM(A2>0,B2>0)` equals `(A2>0)+(B2>0)`. The ticket makes those one formula,
too. The program calculates that `SUM` as 0, which shows in three ways, worst first.

**A link leads to the wrong record, with no warning (rule 5).** Fees has the records `0, 5`, `1, 5` and
`2, 9`. S has `0, 0` and `7, 0` in columns A and B. Column C has
`=VLOOKUP(SUM(A2>0,B2>0),Fees!$A:$B,2,FALSE)` copied down, with the value 5 in both rows.
- Right: the key in row 3 is 1, so it links to row 3 of Fees. It does when it's spelled with `+`.
- Seen: exit 0, no fixed cells, and tables/S.csv links it to row 2.

**A fallback hides a missing record (rule 7).** Items has `pen, 5`. S has `1, 1, pne` in A2:C2, and D2 is
`=IF(SUM(A2>0,B2>0),IFERROR(VLOOKUP(C2,Items!$A:$B,2,FALSE),0),0)`, with the value 0.
- Right: `1 record with no match in Items, first D2`, which is printed when it's spelled with `+`.
- Seen: the column converts, and the summary has no such line.

**Respelling a cell costs its column the formula (rule 10, and the ticket's "Must hold").**

| Row | A | B | C | C's formula |
|-|-|-|-|-|
| 2 | 1 | 1 | 2 | `=SUM(A2>0,B2>0)` |
| 3 | 1 | 0 | 1 | `=SUM(A3>0,B3>0)` |
| 4 | 0 | 1 | 1 | `=(A4>0)+(B4>0)` |

- Right: a formula and no fixed cells, as there is when C2 is `=(A2>0)+(B2>0)`.
- Seen: `3 fixed cells, as recalculating C2 gives "0", but the export has "2"`.

Likewise, with 1 in A2, `SUM(A2,TRUE)` should be 2 and `SUM(A2,"5")` should be 6. Both recalculate as 1.

### Known gaps, for the owner to decide
README.md or NOTES.md names each of these. All were tried, and could hurt a user.
- **Respelling can break another column's link, with no fixed cell.** D is mostly `A2+B2+C2`, but D4 is
  `C4+B4+A4` on 0.1, 0.2 and 0.3, which gives 0.6. E is `IFERROR(VLOOKUP(D2*10,Items!$A:$B,2,FALSE),0)`,
  and Items has `6, 0`. E4's link is written empty, and it's reported as having no match, though the
  workbook found one. That breaks rules 5 and 7.
- **It can also cost another column its formula.** With that same D, a column of `SUMIF(D:D,"<=0.6",A:A)`
  or of `IF(D2-0.6>0,"over","ok")` is wholly fixed. The reason doesn't point to D4's spelling.
- **Two respellings get no vote, against the ticket's "Must hold".** A column is wholly fixed if half is
  `SUM(B2:D2)` and half `B2+C2+D2`, where C is an empty spacer. So is one where half is
  `A2*(R!$A$2+R!$B$2)` and half `A2*SUM(R!$A$2:$B$2)`.
- **A cell can still be fixed for its spelling.** `SUM(A4:B4)` with `n/a` in B4, among `A2+B2`, keeps
  its value. But its reason, "the formula differs from the column's", doesn't mention the text.
- **A list with no headings loses its first record.** `pen, Office, 3.5` becomes the field names, and
  the only sign in the summary is "headings from row 1".
- **With no `type` column, the codes `1.10` and `1.1` are one number.** If both have the same price, a
  lookup of `1.10` links to the `1.1` above it, with no warning.

One more isn't named there. **Keys with a `*` every third character take quadratic time.** Looking up
10,000 different sizes such as `10*24*36` in a list of them took 4 s, and 40,000 took 64 s. That's an
unlikely workbook, so it isn't counted as a bug. 58,320 such as `Panel 1200*600*18` took 8 s.

### Tried, and found nothing
- 4,000 random columns in three spellings each, with lookups, sums, conditions, fallbacks, text and
  blanks, but no comparison as a term, at 0, 2 and 15 places. Each kept its formula.
- About 70 odd texts, each as a value, a key, a condition, a heading and a sheet's name, and formulas of
  4,000 terms or 500 levels. Every run exited with 0.
- 16,384 columns (0.5 s), 10,000 rows of 365-term sums (3 s), and 720 spellings of one key into 100,000
  records (6 s).
- The example cut short at each byte, given twice over, piped in and reached through a link, and
  fixed-cells.csv as an export. None panicked. An `--out` that's a full folder, an empty one or a
  dangling link is refused.
