fn fits(pattern: Str, text: Str) -> Bool { Pattern.new(pattern).fits(:text(text)) }

test "a pattern has to fit the whole text, whatever its case" {
  expect fits("M6*20", each("m6x120", "M620", "M6*20", "M6\n20"))
  expect not fits("M6*20", each("M6x1200", "xM620", "M60"))
  expect fits("?CRU", "Écru") and fits("é*", "Écru")
  expect not fits("?cru", each("cru", "eecru"))
}

test "nothing else in a pattern is special" {
  expect fits(`[a]\?`, `[a]\b`)
  expect not fits(`[a]\?`, each("[a]?", `a\b`))
}

table Symbol | text: Str {
  small      | "a"
  capital    | "A"
  accented   | "é"
  backslash  | `\`
  run        | "*"
  one        | "?"
}

type Symbols = List<Symbol> where it.size <= 6

fn spelled(symbols: Symbols) -> Text { symbols.map(symbol => symbol.text).join("") }

test "the index finds what trying every record would" (rows: List<Symbols>, filler: Symbols) {
  // Each text is tried as a pattern, and is also there with its wildcards filled in.
  written = rows.map(spelled)
  texts = written + written.map(text => text.replace("*", spelled(filler)).replace("?", "É"))
  column = texts.map(text => value.infer(text))
  var index = TextIndex.new(column)
  for text in written {
    pattern = Pattern.new(text)
    expected = List
      .filled_by(column.size, at => at)
      .filter(at => pattern.fits(column[at]) and fold_case(texts[at]) != fold_case(text))
    expect index.others_that_fit(pattern).sorted() == expected
  }
}
