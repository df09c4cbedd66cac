test "operators group as a spreadsheet's do" {
  expect parse("=1+2*3") == parse("1+(2*3)")
  expect parse("=1-2-3") == parse("=(1-2)-3")
  expect parse("=2^3^2") == parse("=(2^3)^2")
  expect parse("=-2^2") == parse("=(-2)^2")
  expect parse("=2^-1*3") == parse("=(2^(-1))*3")
  expect parse("=2^50%") == parse("=2^(50/100)")
  expect parse("=+ 1.50 * .5e+1 ") == parse("=1.5*5")
}

test "a comparison binds more loosely than arithmetic, and groups from the left" {
  symbol = each(Comparison.all).symbol
  expect parse("=1+2{symbol}-3*4") == parse("=(1+2) {symbol} (-3*4)")
  expect parse("=1=2{symbol}3") == parse("=(1=2){symbol}3")
  expect parse("=1{symbol}2") is :compare(comparison, _, _) and comparison.symbol == symbol
  expect parse("=1=>2") fails Unsupported { why: "has an unsupported >" }
}

test "references keep their sheet and their anchor" {
  expect parse("=$b2") == :cell(Reference { sheet: none, column: 2, row: 2, is_anchored: false })
  expect parse("='Bob''s list'!AA$7")
    == :cell(Reference { sheet: "Bob's list", column: 27, row: 7, is_anchored: true })
  expect parse("=Données!A:C") == :range(Range {
    sheet: "Données",
    first_column: 1,
    last_column: 3,
    first_row: 1,
    last_row: none,
    when_copied: :stays,
  })

  expect parse("=$B$2:B9")
    is :range(Range { first_row: 2, last_row: some(9), when_copied: :stretches, .. })
}

test "a call has a name and arguments" {
  expect parse(`=_xlfn.f( "a ""b""" , false )`)
    == :call("F", [:literal(:text(`a "b"`)), :literal(:boolean(false))])
}

test "a boolean means the same with or without parentheses, wherever it stands" {
  word = each("TRUE", "FALSE", "false")
  shape = each("=_", "=-_*2", "=VLOOKUP(A2,A:B,2,_)", "=MATCH(A2,A:A,_)", "=SUMIF(A:A,_,B:B)")
  expect parse(shape.replace("_", word + each("()", "( )"))) == parse(shape.replace("_", word))
  expect parse("={word}(1)") is :call(_, _)
}

test "what can't be parsed is refused with a reason" {
  expect parse("=A1&B1") fails Unsupported { why: "has an unsupported &" }
  expect parse("=#REF!*2") fails Unsupported { why: "has an unsupported #" }
  expect parse("=F(1;2)") fails Unsupported { why: "has an unsupported ;" }
  expect parse("=Tax_rate*2") fails Unsupported { why: "uses the name Tax_rate" }
  expect parse("=VAT*2") fails Unsupported { why: "uses the name VAT" }
  expect parse("=1e999") fails Unsupported { why: "has the bad number 1e999" }
  expect parse("=C1:A1") fails Unsupported { why: "has the backward range C1:A1" }
  expect parse(each("=", "=(1", "=1+", "=F(1,", `="a`)) fails Unsupported { why: "ends too soon" }
  expect parse("(".repeat(5000)) fails Unsupported { why: "is nested too deeply" }
  expect parse("1+".repeat(5000)) fails Unsupported { why: "is longer than a spreadsheet allows" }
}

test "a damaged formula never panics" (position: u8, inserted: Char, is_cut: Bool) {
  formula = `=-ROUND('a''b'!$A$1^2%,1e1)+SUMIF(S!A:A,"x""",$B$2:B9)/(.5-TRUE)`
  at = Int(position) % formula.size
  _ = parse("{formula[..at]}{inserted}{if is_cut { "" } else { formula[at..] }}") catch _ {}
}
