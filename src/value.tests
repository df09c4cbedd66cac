test "a value's type is inferred from its text" {
  expect infer("") == :blank
  expect infer("12.50") == of_float(12.5)
  expect infer("-1.5E-3") == of_float(-0.0015)
  expect infer("-0") == infer("0")
  expect infer("0.5") == of_float(0.5)
  expect infer("true") == :boolean(true)
  expect infer("#N/A") == :error("#N/A")
  expect infer("100000000000000000000") == of_float(1e20)
}

test "codes and formatted numbers stay text" {
  text = each("007", "+4420", "12345678901234567891", "1,234.50", " 5", "#5", "1e999", "NaN")
  expect infer(text) == :text(text)
}

test "rounding is decimal, and halves go away from zero" {
  expect rounded(2.675, 2) == 2.68
  expect rounded(-2.5, 0) == -3.0
  expect rounded(0.57499999999999996, 2) == 0.58
  expect rounded(1.0049999999999997, 2) == 1.01
  expect rounded(1.00499999999999, 2) == 1.0
  expect rounded(1250.0, -2) == 1300.0
  expect rounded(1e-300, 2) == 0.0
  expect rounded(1e300, 2) == 1e300
}

test "numbers agree only if they show the same" {
  expect agrees(of_float(0.1 + 0.2), infer("0.3"), 15)
  expect agrees(of_float(10.0 / 3.0), infer("3.33"), 2)
  expect agrees(of_float(-0.001), infer("0"), 2)
  expect not agrees(of_float(10.0 / 3.0), infer("3.33"), 3)
  expect not agrees(infer("1.004"), infer("1.006"), 2)
  expect not agrees(infer("1234567890123456"), infer("1234567890123457"), 0)
  expect not agrees(infer("0"), :blank, 2)
  expect not agrees(infer("5"), :text("5"), 2)
}

test "empty text reproduces an empty value, and nothing else does" {
  expect agrees(:text(""), :blank, 2)
  expect not agrees(:text(""), infer(each("0", "FALSE", " ")), 2)
  expect not agrees(infer(each("0", "FALSE", " ")), :blank, 2)
}

test "thousandths agree when whole-number rounding says so" (thousandths: i32, gap: i8) {
  a = Int(thousandths)
  b = a + gap
  cents = [a, b].map(n => n.sign() * ((n.abs() + 5) / 10))
  expect agrees(of_float(F64(a) / 1000.0), of_float(F64(b) / 1000.0), 2) == (cents[0] == cents[1])
}

test "numbers of very different sizes, or with many digits, are compared exactly" {
  expect not agrees(infer("64.00000000000001"), infer("64.00000000000003"), 14)
  expect not agrees(infer("1e300"), infer("1"), 0)
  expect not agrees(infer("1e300"), infer("0"), 0)
  expect agrees(infer("1e-300"), infer("0"), 15)
  expect agrees(infer("99.996"), infer("100"), 2)
}
