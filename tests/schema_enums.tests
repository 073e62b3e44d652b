// A schema's enums, and the defaults that name their members.

import onespelling { Field, IfAbsent, Layout }
import ../core/hex { hex }
import ./example { empty_root }
import ./schema_helpers { expect_refusal, fields_of }

const enums = `
  enum Use:ubyte { Farm = 3, Home, Shop, }
  enum Right:ushort (bit_flags) { Way, Water, Mine = 8 }
  `

test "defaults may be members, flags, fractions or hexadecimal" {
  text = enums + `
    table T {
      use:Use = Home; rights:Right = "Way Mine"; share:float = 0.1; code:ulong = 0xFFFFFFFFFFFFFFFF;
    }
    `

  expect fields_of(text) == [
    Field { name: "use", kind: :u8, if_absent: :int(4) },
    Field { name: "rights", kind: :u16, if_absent: :int(257) },
    Field { name: "share", kind: :f32, if_absent: :float(F64(F32.from_bits(0x3DCCCCCD))) },
    Field { name: "code", kind: :u64, if_absent: :int(18_446_744_073_709_551_615) },
  ]

  stores_all_four = hex("""
    10000000  0c00 1300 0400 0500 0700 0b00
    0c000000 04 0101 cdcccc3d ffffffffffffffff
    """)

  expect Layout.from_schema("{text} root_type T;").rewrite(stores_all_four) == empty_root
}

test "an absent enum means its default, or else 0 and not its first member" {
  (field, if_absent) = each(
    (`Use`, IfAbsent.int(0)),
    (`Use = null`, IfAbsent.unset),
    (`Use = "Shop"`, IfAbsent.int(5)),
    (`Use = 200`, IfAbsent.int(200)),
    (`Right = Water`, IfAbsent.int(2)),
    (`Right = 8`, IfAbsent.int(8)),
    (`Right = " Water  Way Water "`, IfAbsent.int(3)),
    (`Right = ""`, IfAbsent.int(0)),
    (`[Use]`, IfAbsent.unset),
    (`[Use] = []`, IfAbsent.empty),
  )

  expect fields_of("table T \{ a:{field}; } {enums}")[0].if_absent == if_absent
}

test "values count up from 0, or from the last one given" {
  (declaration, value) = each(
    (`byte { A, B, nan }`, i128(2)),
    (`byte { A = 9, B = -128, nan }`, i128(-127)),
    (`byte { A = 1, B = 0, nan }`, i128(1)),
    (`ulong { A = 0xFFFFFFFFFFFFFFFE, nan }`, i128(u64.max_value())),
    (`ulong (bit_flags) { A = 62, nan }`, i128(9_223_372_036_854_775_808)),
  )

  expect fields_of("table T \{ a:E = nan; } enum E:{declaration}")[0].if_absent == :int(value)
}

test "a member's value has to fit, even if nothing uses the enum" {
  declaration = each(
    `ubyte { A = 255, B }`,
    `ubyte { B = -1 }`,
    `int { B = 1.5 }`,
    `int { A, B = A }`,
    `ulong { A = 0xFFFFFFFFFFFFFFFF, B }`,
    `long { B = 0x7FFFFFFFFFFFFFFFFFFFFFFFFFFFFFFF }`,
    `ubyte (bit_flags) { A = 7, B }`,
    `byte (bit_flags) { B = 7 }`,
    `ulong (bit_flags) { B = 64 }`,
    `long (bit_flags) { B = -1 }`,
  )

  expect_refusal("table T \{} enum E:{declaration}", "the value of B doesn't fit its enum")
}

test "an enum needs an integer type, and members with different names" {
  name = each("bool", "float", "string", "T", "E")
  expect_refusal("table T \{} enum E:{name} \{}", "an enum's type has to be an integer, not {name}")
  expect_refusal(`table T {} enum E:int { A, A }`, "E.A is declared twice")
  expect_refusal(`table T {} enum E:int { A } root_type E;`, "E isn't a table")
}

test "a default has to be of its own enum" {
  (kind, default) = each(
    ("Use", "Way"),
    ("Use", "256"),
    ("Use", `"Farm Home"`),
    ("Right", `"Way Home"`),
    ("[Use]", "Home"),
    ("ubyte", "Home"),
  )

  expect_refusal(
    "table T \{ a:{kind} = {default}; }\n{enums}",
    "the default {default} doesn't fit a",
  )
}
