fn number(text: Str) -> Literal { :number(text) }

test "an integer is decimal or hexadecimal, and may have a sign" {
  expect number(each("25", "+25", "0025", "0x19", "+0X19")).integer() == 25
  expect number(each("-171", "-0xab", "-0xAB")).integer() == -171
  expect number("0xFFFFFFFFFFFFFFFF").integer() == 18_446_744_073_709_551_615
}

test "a float, a huge number or a literal that's no number isn't an integer" {
  expect number(each("1.0", "1e3", "0x1p1", "-inf", "9".repeat(100))).integer() is none
  expect each(Literal.word("true"), :string("1"), :empty_vector).integer() is none
}

test "any integer is read back" (value: Int) {
  sign = if value < 0 { "-" } else { "" }
  expect number("{value}").integer() == value
  expect number("{sign}0x{u64(i128(value).abs()).hex(1)}").integer() == value
}

test "a float may be written as any number" {
  twelve = number(each("12", "+12.", "1.2e1", ".12E+2", "0xc", "0x1.8p3", "0X.CP+4"))
  expect twelve.f64() == 12.0 and twelve.f32() == 12.0
  expect number("0.1").f32().map(tenth => tenth.bits()) == 0x3DCCCCCD
}

test "a zero keeps its sign" {
  zero = number(each("-0", "-0.0", "-0x0", "-1e-999"))
  expect zero.f64().map(value => value.bits()) == 1 << 63
  expect zero.f32().map(value => value.bits()) == 1 << 31
}

test "infinity and NaN have to be asked for by name" {
  expect each(Literal.word("inf"), :word("infinity"), :number("+inf")).f64() == F64.infinity()
  expect number("-inf").f32() == -F32.infinity()
  expect (try Literal.word("nan").f32()).is_nan() and (try number("-nan").f64()).is_nan()
  expect number(each("1e309", "0x1p1024", "1e99999999999999999999")).f64() is none
  expect number(each("1e39", "0x1p128", "0x1p99999999999999999999")).f32() is none
  expect each(Literal.word("e"), :string("1"), :empty_vector).f64() is none
}

test "an f32 is rounded once" {
  // 1 + 2^-24 is halfway between two F32s, and an F64 can't hold what these add to it.
  just_over = each("1.00000005960464477539062500001", "0x1.00000100000000000001p0")
  expect number(just_over).f32().map(value => value.bits()) == 0x3f800001
  expect number(each("1.000000059604644775390625", "0x001.00000100000000000000")).f32() == 1.0
  expect number("0x1.000000ffffffffffffff").f32() == 1.0
  expect number("0x1000001000000000001p-72").f32().map(value => value.bits()) == 0x3f800001
}
