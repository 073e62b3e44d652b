// A schema's structs and fixed arrays.

import onespelling { Field, Kind, Schema }
import random
import ./model { size_of }
import ./samples { pick }
import ./schema_helpers { expect_refusal, fields_of }

test "a fixed array is that many members, and a nested struct is one" {
  declarations = `
    table T { a:Outer; b:[Inner] (set); }
    struct Outer { flag:bool = 0; pair:[Inner:2]; uses:[Use:0x3] (id: 7, deprecated); }
    struct Inner { x:double; }
    enum Use:short { Farm }
    `

  inner = Kind.struct([:f64])
  expect fields_of(declarations) == [
    Field { name: "a", kind: :struct([:bool, inner, inner, :i16, :i16, :i16]) },
    Field { name: "b", kind: :set(inner) },
  ]
}

test "a faulty struct is refused, even if nothing uses it" {
  (declarations, problem) = each(
    (`struct S (force_align: 16) { a:int; }`, "force_align isn't supported"),
    (`struct S { s:S; }`, "the struct S contains itself"),
    (`struct S { r:[R:2]; } struct R { a:int; s:S; }`, "the struct S contains itself"),
    (`struct S {}`, "the struct S is empty"),
    (`struct S { a:int; a:int; }`, "S.a is declared twice"),
    (`struct S { a:int = 1; }`, "a is in a struct, so it can't have a default"),
    (`struct S { a:[int:0]; }`, "an array can't have 0 items"),
    (`struct S { a:[int:n]; }`, "an array can't have n items"),
    (`struct S { a:[int:0xFFFFFFFFFFFFFFFF]; }`, "the struct S exceeds 65,535 bytes"),
  )

  expect_refusal("table T \{ {each("", "s:S;")} } {declarations}", problem)
}

test "a member's default of zero may be a word" {
  rest = `table T { s:S; } enum E:byte { A, B }`
  expect fields_of("struct S \{ b:bool = false; e:E = A; } {rest}")
    == fields_of("struct S \{ b:bool; e:E; } {rest}")
}

test "a word that isn't zero can't be a member's default" {
  (members, fields, name) = each(
    ("A, B", "b:bool = true; e:E = A;", "b"),
    ("A, B", "b:bool = false; e:E = B;", "e"),
    ("A = 1, B", "b:bool = false; e:E = A;", "e"),
  )

  expect_refusal(
    "enum E:byte \{ {members} } struct S \{ {fields} } table T \{ s:S; }",
    "{name} is in a struct, so it can't have a default",
  )
}

test "a struct's member is refused for an unknown type before it is for its default" {
  expect_refusal(`table T { s:S; } struct S { a:Money = 1; }`, "there's no type named Money")
}

test "a struct's member may have a default of -0.0" {
  expect fields_of(`table T { s:S; } struct S { a:float = -0.0; }`)
    == fields_of(`table T { s:S; } struct S { a:float; }`)
}

const types = `
  struct Inner { a:bool; }
  enum Use:byte { Farm = -1, Home, Shop, inf = 0, null = 0 }
  enum Stage:uint { Home = 1, false = 0 }
  enum Right:ubyte (bit_flags) { Home, Shop }
  `

const zeros: List<Text> = ["0", "-0x0", "0.0"]

const other_defaults: List<Text> = [
  "1",
  "[]",
  "false",
  "true",
  "null",
  "inf",
  "Farm",
  "Home",
  "Shop",
  `""`,
  `"Home"`,
  `"false"`,
]

test "a member's default is a number that's zero, or whatever means zero in a table" {
  base = each("bool", "byte", "ulong", "float", "double", "Use", "Stage", "Right", "Inner")
  default = each(zeros + other_defaults)
  in_table = fields_of("table T \{ a:{base} = {default}; } {types}")[0].if_absent catch _ { :unset }

  member: Text = each("{base}", "[{base}:2]")
  rest = "table T \{ s:S; } {types}"
  if zeros.has(default) or in_table is :bool(false) | :int(0) {
    expect fields_of("struct S \{ a:{member} = {default}; } {rest}")
      == fields_of("struct S \{ a:{member}; } {rest}")
  } else {
    expect_refusal(
      "struct S \{ a:{member} = {default}; } {rest}",
      "a is in a struct, so it can't have a default",
    )
  }
}

test "a struct's members are stored in place" {
  expect_refusal(
    "table T \{} union U \{} struct S \{ a:{each("string", "[int]", "[S]", "T", "U", "[T:1]")}; }",
    "a has to be a number, a bool, an enum or a struct",
  )
}

test "a struct isn't a root or a choice, and has no default" {
  (declarations, problem) = each(
    (`table T {} root_type S;`, "S isn't a table"),
    (`table T {} union U { S }`, "S isn't a table"),
    (`table T { s:S = 0; }`, "the default 0 doesn't fit s"),
  )

  expect_refusal("{declarations} struct S \{ a:int; }", problem)
}

test "a struct may have 65,535 bytes with its padding, and no more" (seed: u64) {
  var rng = random.new(seed)
  numbers = [("byte", Kind.i8), ("short", Kind.i16), ("float", Kind.f32), ("long", Kind.i64)]
  (a, b, c) = (pick(edit rng, numbers), pick(edit rng, numbers), pick(edit rng, numbers))
  inner = Kind.struct([b.1, c.1])
  padding = 65_535 - size_of(:struct([a.1, inner, inner])) + rng.between(-8, 8)

  // The model is slow, so whole groups of eight bytes are added afterward.
  size = size_of(:struct([a.1, inner, inner] + List.filled(padding % 8, Kind.i8))) + padding / 8 * 8
  text = "root_type T; table T \{} struct I \{ b:{b.0}; c:{c.0}; }"
    + "struct S \{ a:{a.0}; i:[I:2]; rest:[byte:{padding}]; }"
  if size <= 65_535 {
    expect Schema.parse(text) succeeds
  } else {
    expect Schema.parse(text) fails _
  }
}

test "the largest struct fits in a vector, but not in a table" {
  largest = `struct S { a:[byte:65535]; }`
  expect fields_of("table T \{ a:[S]; } {largest}")[0].kind
    == :list(:struct(List.filled(65_535, Kind.i8)))
  expect_refusal(
    "table T \{ a:S; } {largest}",
    "T or its vtable could exceed the format's 65,535 bytes",
  )
}

// Each of the structs holds the next, and the last holds one byte.
fn chain(count: Size) -> List<Text> {
  List.filled_by(count, level => {
    "struct S{level} \{ a:{if level == count - 1 { "byte" } else { "S{level + 1}" }}; }"
  })
}

test "a struct may have 64 levels, in whatever order they're declared" {
  is_reversed = each(false, true)
  (fitting, deep) = (chain(64), chain(65))
  text = (if is_reversed { fitting.reversed() } else { fitting }).join(" ")
  expect fields_of("table T \{ a:S0; } {text}") succeeds
  expect_refusal("table T \{ a:[S0]; } {text}", "T.a has over 64 levels of structs and collections")

  expect_refusal(
    "table T \{} {(if is_reversed { deep.reversed() } else { deep }).join(" ")}",
    "the struct S0 has over 64 levels",
  )
}

test "a struct that doubles sixty times is refused without being written out" {
  doubling = List.filled_by(60, level => "struct S{level} \{ a:S{level + 1}; b:S{level + 1}; }")
  expect_refusal(
    "table T \{ a:[S0]; } struct S60 \{ a:byte; } {doubling.join(" ")}",
    "the struct S44 exceeds 65,535 bytes",
  )
}
