test "an integer default has to fit its kind" {
  expect Absence.of(:i8, :int(-128)) == :content([128])
  expect Absence.of(:u16, :int(0x1234)) == :content([0x34, 0x12])
  expect Absence.of(:u64, :int(18_446_744_073_709_551_615)) == :content(List.filled(8, u8(255)))
  expect Absence.of(:i64, :int(-1)) == :content(List.filled(8, u8(255)))
  expect Absence.of(:i8, :int(each(-129, 128))) is none
  expect Absence.of(:i64, :int(9_223_372_036_854_775_808)) is none
  expect Absence.of(each(Kind.u8, :u16, :u32, :u64), :int(-1)) is none
}

test "an f32 default is rounded, but not to infinity" {
  expect Absence.of(:f32, :float(0.1)) == :content([0xcd, 0xcc, 0xcc, 0x3d])
  expect Absence.of(:f32, :float(F64.infinity())) == :content([0, 0, 0x80, 0x7f])
  expect Absence.of(:f32, :float(1e39)) is none
}

test "any NaN as a default stands for the standard one" {
  nan = F64.from_bits(each(0x7ff8_0000_0000_0000, 0xfff8_0000_0000_0000, 0x7ffc_0000_0000_0001))
  expect Absence.of(:f64, :float(nan)) == :content([0, 0, 0, 0, 0, 0, 0xf8, 0x7f])
  expect Absence.of(:f32, :float(nan)) == :content([0, 0, 0xc0, 0x7f])
}

test "a default of another kind is refused" {
  expect Absence.of(:u8, each(IfAbsent.empty, :bool(true), :float(0.0), :text(""))) is none
  expect Absence.of(each(Kind.bool, :f64, :text, :list(:u8), :table("A")), :int(0)) is none
}
