# Reviews

## 2027-01-06, at f4ffd71
One bug. Each case has headings in row 1 and was run with `--places 2`. There's no real spreadsheet
here, so the right answers come from Excel's rules as the reviewer knows them.

### Bug: `SUM` leaves out a comparison that's written as one of its terms
A spreadsheet's `SUM` skips TRUE only in a cell that it refers to. One that's written or calculated as
an argument counts as 1, so `SUM(A2>0,B2>0)` equals `(A2>0)+(B2>0)`. The ticket makes those one formula,
too. The program calculates that `SUM` as 0, which shows in three ways, worst first.

**A link leads to the wrong record, with no warning (rule 5).** Fees has the records `0, 5`, `1, 5` and
`2, 9`. S has `0, 0` and `7, 0` in columns A and B. Column C has
`=VLOOKUP(SUM(A2>0,B2>0),Fees!$A:$B,2,FALSE)` copied down, with the value 5 in both rows.
- Right: the key in row 3 is 1, so it links to row 3 of Fees. It does when it's spelled with `+`.
- Seen: exit 0, no fixed cells, and tables/S.csv links it to row 2.

**A fallback hides a missing record (rule 7).** Items has `pen, 5`. S has `1, 1, pne` in A2:C2, and D2 is
`=IF(SUM(A2>0,B2>0),IFERROR(VLOOKUP(C2,Items!$A:$B,2,FALSE),0),0)`, with the value 0.
- Right: `1 record with no match in Items, first D2`, which is printed when it's spelled with `+`.
- Seen: the column converts, and the summary has no such line.

**Respelling a cell costs its column the formula (rule 10, and the ticket's "Must hold").**

| Row | A | B | C | C's formula |
|-|-|-|-|-|
| 2 | 1 | 1 | 2 | `=SUM(A2>0,B2>0)` |
| 3 | 1 | 0 | 1 | `=SUM(A3>0,B3>0)` |
| 4 | 0 | 1 | 1 | `=(A4>0)+(B4>0)` |

- Right: a formula and no fixed cells, as there is when C2 is `=(A2>0)+(B2>0)`.
- Seen: `3 fixed cells, as recalculating C2 gives "0", but the export has "2"`.

Likewise, with 1 in A2, `SUM(A2,TRUE)` should be 2 and `SUM(A2,"5")` should be 6. Both recalculate as 1.

### Known gaps, for the owner to decide
README.md or NOTES.md names each of these. All were tried, and could hurt a user.
- **Respelling can break another column's link, with no fixed cell.** D is mostly `A2+B2+C2`, but D4 is
  `C4+B4+A4` on 0.1, 0.2 and 0.3, which gives 0.6. E is `IFERROR(VLOOKUP(D2*10,Items!$A:$B,2,FALSE),0)`,
  and Items has `6, 0`. E4's link is written empty, and it's reported as having no match, though the
  workbook found one. That breaks rules 5 and 7.
- **It can also cost another column its formula.** With that same D, a column of `SUMIF(D:D,"<=0.6",A:A)`
  or of `IF(D2-0.6>0,"over","ok")` is wholly fixed. The reason doesn't point to D4's spelling.
- **Two respellings get no vote, against the ticket's "Must hold".** A column is wholly fixed if half is
  `SUM(B2:D2)` and half `B2+C2+D2`, where C is an empty spacer. So is one where half is
  `A2*(R!$A$2+R!$B$2)` and half `A2*SUM(R!$A$2:$B$2)`.
- **A cell can still be fixed for its spelling.** `SUM(A4:B4)` with `n/a` in B4, among `A2+B2`, keeps
  its value. But its reason, "the formula differs from the column's", doesn't mention the text.
- **A list with no headings loses its first record.** `pen, Office, 3.5` becomes the field names, and
  the only sign in the summary is "headings from row 1".
- **With no `type` column, the codes `1.10` and `1.1` are one number.** If both have the same price, a
  lookup of `1.10` links to the `1.1` above it, with no warning.

One more isn't named there. **Keys with a `*` every third character take quadratic time.** Looking up
10,000 different sizes such as `10*24*36` in a list of them took 4 s, and 40,000 took 64 s. That's an
unlikely workbook, so it isn't counted as a bug. 58,320 such as `Panel 1200*600*18` took 8 s.

### Tried, and found nothing
- 4,000 random columns in three spellings each, with lookups, sums, conditions, fallbacks, text and
  blanks, but no comparison as a term, at 0, 2 and 15 places. Each kept its formula.
- About 70 odd texts, each as a value, a key, a condition, a heading and a sheet's name, and formulas of
  4,000 terms or 500 levels. Every run exited with 0.
- 16,384 columns (0.5 s), 10,000 rows of 365-term sums (3 s), and 720 spellings of one key into 100,000
  records (6 s).
- The example cut short at each byte, given twice over, piped in and reached through a link, and
  fixed-cells.csv as an export. None panicked. An `--out` that's a full folder, an empty one or a
  dangling link is refused.

## 2027-01-07, at 931e0d7
Three more bugs. The code hasn't changed since the review above, so its bug is still open too. As
there, each case has headings in row 1 and `--places 2`, and Excel's rules are as the reviewer knows them.

### Bug 1: a sum's condition such as `"5%"` is taken for text, so its rollup misses those records
A spreadsheet reads the condition `"5%"` as the number 0.05. Sales has the headings `Customer, Rate, Net`,
and the records `Ann, 0.2, 100` and `Bob, 0.2, 50`. Another sheet has `Ann` in A2, and B2 is
`=SUMIFS(Sales!$C:$C,Sales!$A:$A,A2,Sales!$B:$B,"5%")`, with the value 0.
- Right: a rollup `where Rate = 0.05`, as there is for `"0.05"`. Failing that, a fixed cell.
- Seen: no fixed cell and no warning, and a rollup `where Rate = "5%"`, which no number passes. So the
  total will stay 0 after the first sale at that rate, which the workbook would have summed (rule 5).
  With `Ann, 0.05, 30` added to the export, the program itself recalculates B2 as 0, and not 30.

`"<>0%"` likewise becomes a filter that every number passes, and the date `"2027-01-31"` one that no
serial number does. Where the values show it, the column is fixed for a misleading reason: `"20%"` gets
`recalculating C2 gives "0", but the export has "100"`, and `">10%"` "has a condition that puts text in order".

### Bug 2: a budget with a sheet for each cost centre takes minutes
Ledger has 100,000 random rows of `Centre, Account, Month, Amount`. Each centre's sheet has its name in
A1, the months in B1:M1 and 20 accounts in A2:A21. B2 is copied across and down:

    =SUMIFS(Ledger!$D$2:$D$100001,Ledger!$A$2:$A$100001,$A$1,Ledger!$B$2:$B$100001,$A2,Ledger!$C$2:$C$100001,B$1)

| Centres | Export | Time |
|-|-|-|
| 1 | 8.8 MB | 2 s |
| 10 | 9.1 MB | 14 s |
| 100 | 12.1 MB | 234 s |

- Right: seconds. There are 24,000 totals, and each row of the ledger belongs to just one. README.md
  gives 11 seconds for a workbook with fourteen times as many cells.
- Seen: the times above, with every column converted. One sheet with a column for each of 365 days,
  over 100,000 rows, took 47 s.

### Bug 3: a link may lead outside `INDEX`'s range, and the column still converts
Items has `pen, 1`, `ink, 2` and `pad, 9`. S has `pen, 1` and `pad, 0` in columns A and B. Column C has
`=IF(B2>0,INDEX(Items!$B$2:$B$3,MATCH(A2,Items!$A$2:$A$4,0)),0)` copied down, with the values 1 and 0.
So `pad` is in `MATCH`'s range but beyond `INDEX`'s, where the workbook would give #REF!.
- Right: the column is fixed. NOTES.md says so of a link that "would match a record that a cell's range
  leaves out", "whatever the values are", and README.md of a short range "in any branch". With the two
  ranges' ends swapped, it is: `a link from C3 would lead to row 4 of Items, outside its range`.
- Seen: no fixed cells, and row 3 links to row 4 of Items. The summary has only the line that any short
  range gets. It's the same under `IFERROR(…,0)`, when the price that's left out is 0.

### For the owner to decide
- **Empty formatted rows can swamp the result.** NOTES.md makes a record of any row that's listed. With
  200 rows of 20 columns, 5 of them formulas, and column A's empty cells listed to the sheet's bottom,
  there were 1,048,575 records and 5,241,875 fixed cells. It took 15 s and 5.2 GB.
- **A lookup that stops at the heading is linked to a record.** Items is headed `Service, Price`, and has
  the record `Service, 40`. `IF(ISNA(VLOOKUP(A2,Items!$A:$B,2,FALSE)),"new","known")` on `Service` links
  to that record, with no warning. That's likely what was meant, but rule 5 says otherwise, and a
  pattern that stops at the heading fixes its column.
- **A copied heading can change what `SUM` means.** `SUM(A2,C$1)` under the heading `Rate` is written
  `SUM({a}, "Rate")`. A spreadsheet skips the text in the first, but gives #VALUE! for the second.
  Whoever mends the `SUM` bug above should keep this column converting.
- **Web addresses as keys are slow,** since `?` is a wildcard. Looking up 50,000 such as
  `https://example.com/item?id=100000` took 2 s, and 200,000 took 27 s, against 1.4 s with no `?`.

### Tried, and found nothing
- 12,000 random workbooks of four sheets that search one another, with anchored cells and headings, sums
  through groups, short ranges, extreme numbers, errors, and names that clash with the added fields and
  tables. Every run passed its audit and exited with 0. Their values weren't checked any other way.
- 300,000 rows each of group totals, lookups in the same sheet, sliding ranges, running totals and
  formulas that all differ (under 3 s each), and 3,000 sheets.
- Sheets named `Maße` and `Masse`, `CON`, `..` or a space, or with only headings or empty cells. Keys such
  as `Nan`, `inf` and `12E456`. Exports with a byte-order mark, blank lines, bare CRs, UTF-16, a repeated
  column or a stray quote were read, or refused with a clear message.
- Four runs at once to one `--out`, a limit on file size, kills during a run, and emptying the export
  during one. Each left a whole folder or none.
