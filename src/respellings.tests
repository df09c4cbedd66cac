import server/scenarios
import ./command_fixtures { summary_of }
import ./fixtures { fixed_cells_of }

// Returns each fixed cell's address and reason.
fn fixed_in(grids: Str) -> List<Text> {
  fixed_cells_of(grids).map(each => "{each.address}: {each.reason}")
}

const sizes = """
  # Sizes
  Size | Price
  6    | 0
  4    | 0
  0.6  | 0
  """

// Rows 2 and 3 have 1, 2 and 3 beside the `usual` cell, and row 4 has `inputs` beside the `other`.
fn fixed_beside(usual: Str, inputs: Str, other: Str) -> List<Text> {
  fixed_in("""
    # S
    A | B | C | D
    1 | 2 | 3 | {usual.replace("@", "2")}
    1 | 2 | 3 | {usual.replace("@", "3")}
    {inputs}  | {other.replace("@", "4")}
    {sizes}
    """)
}

const only_the_other: List<Text> = ["D4: the formula differs from the column's"]

test "a cell whose spelling gives another value is an exception, and the column keeps its formula" {
  (plus, sum) = ("=A@+B@+C@", "=SUM(A@:C@)")
  (odd, added) = each(("n/a", "#VALUE!"), ("TRUE", "5"), ("007", "11"))
  expect fixed_beside("{plus} -> 6", "1 | {odd} | 3", "{sum} -> 4") == only_the_other
  expect fixed_beside("{sum} -> 6", "1 | {odd} | 3", "{plus} -> {added}") == only_the_other
}

test "the order of terms can choose an error, or lose a small number" {
  expect fixed_beside("=A@*B@ -> 2", "#N/A | #REF! | 3", "=B@*A@ -> #REF!") == only_the_other
  expect fixed_beside("=A@+B@+C@ -> 6", "1e20 | 1 | -1e20", "=A@+C@+B@ -> 1") == only_the_other
}

test "a difference that doesn't show makes no exception" {
  expect fixed_beside("=A@+B@+C@ -> 6", "0.1 | 0.2 | 0.3", "=C@+B@+A@ -> 0.6") == []
  expect fixed_beside(`=IF(B@="x",0,A@+B@) -> 3`, "1 | x | 3", `=IF(B@="x",0,SUM(A@:B@)) -> 0`)
    == []
}

test "a stale value fixes the column in any spelling" {
  reason = `recalculating D4 gives "3", but the export has "9"`
  expect fixed_beside("=A@+B@ -> 3", "1 | 2 | 3", "={each("A@+B@", "B@+A@", "SUM(A@:B@)")} -> 9")
    == ["D2: {reason}", "D3: {reason}", "D4: {reason}"]
}

test "a cell that its spelling makes an exception still votes" {
  expect fixed_in("""
    # S
    A | B | C | D
    1 | 2 | 3 | =A2+B2 -> 3
    1 | x | 3 | =SUM(A3:B3) -> 1
    """)
    == ["D3: the formula differs from the column's"]
}

// Every price is 0, so no value shows which record was used.
test "a cell whose key leads elsewhere in its own spelling is an exception" {
  around = each(
    "=IFERROR(VLOOKUP(KEY,Sizes!A:B,2,0),0) -> 0",
    "=XLOOKUP(KEY,Sizes!A:A,Sizes!B:B,0) -> 0",
    "=SUMIF(Sizes!A:A,KEY,Sizes!B:B) -> 0",
    "=IF(TRUE,0,VLOOKUP(KEY,Sizes!A:B,2,0)) -> 0",
  )
  (usual, other) = (around.replace("KEY", "A@+B@+C@"), around.replace("KEY", "SUM(C@,B@,A@)"))
  expect fixed_beside(usual, each("1 | x | 3", "0.1 | 0.2 | 0.3"), other) == only_the_other
  expect fixed_beside(usual, each("1 | | 3", "0.1 | 0.1 | 1"), other) == []
}

test "the written spelling neither hides a miss nor makes one up" {
  around = each(
    "=IFERROR(VLOOKUP(KEY,Sizes!A:B,2,0),0) -> 0",
    "=IFERROR(IF(KEY,VLOOKUP(C@,Sizes!A:B,2,0),0),0) -> 0",
    "=IFNA(IFERROR(0*(KEY),VLOOKUP(C@,Sizes!A:B,2,0)),0) -> 0",
  )
  (plus, sum) = (around.replace("KEY", "A@+B@"), around.replace("KEY", "SUM(A@:B@)"))
  expect fixed_beside(plus, "1 | x | 3", sum) == only_the_other
  expect fixed_beside(sum, "1 | x | 3", plus) == only_the_other
  expect fixed_beside(plus, "1 | 8 | 3", sum) == []
}

test "each search is compared with its counterpart, wherever that has moved" {
  expect fixed_beside(
    "=VLOOKUP(A@+C@,Sizes!A:B,2,0)+VLOOKUP(B@*C@,Sizes!A:B,2,0) -> 0",
    "1 | 2 | 3",
    "=SUM(VLOOKUP(C@*B@,Sizes!A:B,2,0),VLOOKUP(C@+A@,Sizes!A:B,2,0)) -> 0",
  ) == []
}

test "a condition that leads to no search matters only for the value" {
  around = each("=IFERROR(0*(KEY),0) -> 0", "=IF(ISERROR(KEY),0,0) -> 0")
  expect fixed_beside(
    around.replace("KEY", "A@+B@"),
    "1 | x | 3",
    around.replace("KEY", "SUM(A@:B@)"),
  ) == []
}

test "a respelled key keeps its exact value, so that another column's link stays where it was" {
  (user, expected) = each(
    ("=XLOOKUP(D@,Sizes!A:A,Sizes!B:B,0)", only_the_other),
    ("=0*SUMIF(D:D,Sizes!$A$4,A:A)", only_the_other),
    ("=XLOOKUP(ROUND(D@,1),Sizes!A:A,Sizes!B:B,0)", List<Text>()),
    ("=0*SUMIF(A:A,A@,D:D)", List<Text>()),
  )
  expect fixed_in("""
    # S
    A   | B   | C   | D                | E
    1   | 2   | 3   | =A2+B2+C2 -> 6   | {user.replace("@", "2")} -> 0
    1   | 2   | 3   | =B3+A3+C3 -> 6   | {user.replace("@", "3")} -> 0
    0.1 | 0.2 | 0.3 | =C4+B4+A4 -> 0.6 | {user.replace("@", "4")} -> 0
    {sizes}
    """)
    == expected
}

test "noise makes an exception in a key, and none in the same column elsewhere" with scenarios {
  grids = """
    # Costs
    Rent | Power | Total
    1    | 2     | =A2+B2 -> 3
    3    | 4     | =A3+B3 -> 7
    5    | n/a   | =SUM(A4:B4) -> 5
    # Parts
    Top | Middle | Base | Height           | Price                                       | Again
    1   | 2      | 3    | =A2+B2+C2 -> 6   | =XLOOKUP(D2,Sizes!$A:$A,Sizes!$B:$B,0) -> 9 | =A2+B2+C2 -> 6
    1   | 1      | 4    | =A3+B3+C3 -> 6   | =XLOOKUP(D3,Sizes!$A:$A,Sizes!$B:$B,0) -> 9 | =A3+B3+C3 -> 6
    0.1 | 0.2    | 0.3  | =C4+B4+A4 -> 0.6 | =XLOOKUP(D4,Sizes!$A:$A,Sizes!$B:$B,0) -> 2 | =C4+B4+A4 -> 0.6
    # Sizes
    Size | Price
    6    | 9
    0.6  | 2
    """
  expect summary_of(grids) == [
    "Costs: 3 records, headings from row 1",
    `  Total = IF(ISBLANK({Total (fixed)}), {Rent} + {Power}, {Total (fixed)})`,
    "  Total: 1 fixed cell",
    "Parts: 3 records, headings from row 1",
    `  Height = IF(ISBLANK({Height (fixed)}), {Top} + {Middle} + {Base}, {Height (fixed)})`,
    `  Price = IF(ISBLANK({Sizes}), 0, {Price (from Sizes)})`,
    `  Again = {Top} + {Middle} + {Base}`,
    `  Sizes links to Sizes where Size is {Height}`,
    "  Price (from Sizes) looks up Price through Sizes",
    "  Height: 1 fixed cell",
    "Sizes: 2 records, headings from row 1",
    "2 fixed cells are listed in fixed-cells.csv.",
  ]
}
