// A schema's tables, defaults, namespaces and root.

import onespelling { Field, IfAbsent, Kind, Layout, Schema, SchemaError }
import ../core/hex { hex }
import ./example { deed_schema, deed_table, empty_root, explicit, implicit }
import ./schema_helpers { expect_refusal, fields_of }

test "a schema gives the layout that would be made by hand" {
  expect Schema.parse(deed_schema)
    == Schema { root: "Deed", tables: [deed_table], identifier: none }
  expect Layout.from_schema(deed_schema).rewrite(each(explicit, implicit)) == empty_root
}

test "a plain zero is dropped, but not an optional one or an empty string" {
  layout = Layout.from_schema(`table T { a:int; b:int32 = null; s:string; } root_type T;`)
  expect layout.rewrite([
    4, 0, 0, 0, 232, 255, 255, 255, 12, 0, 0, 0, 0, 0, 0, 0, 0, 0, 0, 0, 0, 0, 0, 0, 0, 0, 0, 0,
    10, 0, 16, 0, 8, 0, 12, 0, 4, 0, 0, 0,
  ])
    == [
      8, 0, 0, 0, 0, 0, 0, 0, 236, 255, 255, 255, 8, 0, 0, 0, 0, 0, 0, 0, 0, 0, 0, 0, 0, 0, 0, 0,
      10, 0, 12, 0, 0, 0, 8, 0, 4, 0, 0, 0,
    ]
}

test "a number has two spellings" {
  (first, second, kind) = each(
    ("byte", "int8", Kind.i8),
    ("ubyte", "uint8", Kind.u8),
    ("short", "int16", Kind.i16),
    ("ushort", "uint16", Kind.u16),
    ("int", "int32", Kind.i32),
    ("uint", "uint32", Kind.u32),
    ("long", "int64", Kind.i64),
    ("ulong", "uint64", Kind.u64),
    ("float", "float32", Kind.f32),
    ("double", "float64", Kind.f64),
  )

  expect fields_of("table T \{ a:{first}; b:{second}; }").map(field => field.kind) == [kind, kind]
}

test "a vector is a list, unless it's marked" {
  expect fields_of(`table T { a:[T]; b:[bool] (bag); c:[[string]] (set); }`).map(each => each.kind)
    == [:list(:table("T")), :bag(:bool), :set(:list(:text))]
}

test "a mark that has a value is refused, since it may say no" {
  (name, value) = each(("set", "false"), ("set", "true"), ("set", `"no"`), ("bag", "0"))
  expect_refusal("table T \{ a:[ubyte] ({name}: {value}); }", "{name} can't have a value")
}

test "other attributes don't change a vector's kind" {
  expect fields_of(`table T { a:[ubyte] (set, priority: 1); b:[ubyte] (Set); }`)
      .map(each => each.kind)
    == [:set(:u8), :list(:u8)]
}

test "absence means what the field's declaration says" {
  (field, if_absent) = each(
    (`ulong`, IfAbsent.int(0)),
    (`double`, IfAbsent.float(0.0)),
    (`bool`, IfAbsent.bool(false)),
    (`byte = -0x80`, IfAbsent.int(-128)),
    (`double = +2`, IfAbsent.float(2.0)),
    (`float = -inf`, IfAbsent.float(-F64.infinity())),
    (`bool = true`, IfAbsent.bool(true)),
    (`bool = 1`, IfAbsent.bool(true)),
    (`bool = false`, IfAbsent.bool(false)),
    (`bool = 0`, IfAbsent.bool(false)),
    (`bool = null`, IfAbsent.unset),
    (`string`, IfAbsent.unset),
    (`string = null`, IfAbsent.unset),
    (`string = "null"`, IfAbsent.text("null")),
    (`string = ""`, IfAbsent.text("")),
    (`[int]`, IfAbsent.unset),
    (`[int] = []`, IfAbsent.empty),
    (`T`, IfAbsent.unset),
    (`[int] (required)`, IfAbsent.refuse),
    (`int (required)`, IfAbsent.refuse),
    (`string (key)`, IfAbsent.refuse),
    (`int = 3 (key)`, IfAbsent.int(3)),
    (`int = 3 (deprecated)`, IfAbsent.int(3)),
    (`string (required, deprecated)`, IfAbsent.unset),
    (`string = "a" (deprecated, key)`, IfAbsent.text("a")),
  )

  expect fields_of("table T \{ a:{field}; }")[0].if_absent == if_absent
}

test "a default has to fit its field" {
  (kind, default) = each(
    ("byte", "128"),
    ("byte", "0xFF"),
    ("uint", "-1"),
    ("ulong", "0x10000000000000000"),
    ("int", "1.5"),
    ("int", "nan"),
    ("int", "true"),
    ("int", `"1"`),
    ("bool", "2"),
    ("float", "1e39"),
    ("string", "1"),
    ("string", "[]"),
    ("[int]", "0"),
    ("T", "[]"),
  )

  expect_refusal("table T \{ a:{kind} = {default}; }", "the default {default} doesn't fit a")
}

test "a required field can't have a default" {
  field = each(`string = "x" (required)`, `string = "x" (key)`, `int = null (required)`)
  expect_refusal("table T \{ a:{field}; }", "a is required, so it can't have a default")
}

test "a string that's a key has to be present" {
  layout = Layout.from_schema(`
    table Person { name:string (key); } table Deed { owners:[Person]; } root_type Deed;
    `)

  nameless_owner = hex("""
    0c000000  0600 0800 0400 0000  08000000 04000000  01000000 04000000  fcffffff 0400 0400
    """)

  expect layout.rewrite(nameless_owner) fails :missing_field("Person.name")
}

test "a vector that readers search by a key can't be a bag or a set" {
  person = each(
    `table Person { name:string (key); }`,
    `table Person { a:int; b:int (key, deprecated); }`,
    `struct Person { id:int (key); }`,
  )

  collection = each("bag", "set")
  expect_refusal(
    "table T \{ owners:[Person] ({collection}); } {person}",
    "owners has to keep its order, since Person has a key",
  )

  // Here the keyed items are still in lists.
  expect fields_of(
    "table T \{ a:[[Person]] ({collection}); b:[T] ({collection}); } {person}"
  ) succeeds
}

test "a name is looked up in its own namespace, and then outward" {
  schema = Schema.parse(`
    namespace A.B;
    table T { own:X; outer:Y; top:Z; dotted:C.X; full:A.X; }
    root_type T;
    table X {}
    namespace A; table X {} table Y {}
    namespace A.C; table X {} table Z {}
    namespace C; table X {}
    namespace; table X {} table Y {} table Z {}
    `)

  expect schema.root == "A.B.T"
  expect schema.tables[0].fields.map(field => field.kind)
    == ["A.B.X", "A.Y", "Z", "A.C.X", "A.X"].map(name => Kind.table(name))
}

test "the nearest namespace around a name wins" {
  (middle, found) = each(("namespace A.B; table T \{}", "A.B.T"), ("", "A.T"))
  schema = Schema.parse("""
    table T \{} namespace A; table T \{} {middle}
    namespace A.B.C; table R \{ t:T; } root_type R;
    """)

  expect schema.tables.last()?.fields == [Field { name: "t", kind: :table(found) }]
}

test "native_include, a quoted number and a member with its enum's name are refused" {
  (declarations, problem) = each(
    (`native_include "x.h"; table T {}`, "expected a declaration, but found 'native_include'"),
    (`table T { a:int = "5"; }`, `the default "5" doesn't fit a`),
    (`table T { a:int (id: "0"); }`, "id needs a whole number"),
    (`enum E:byte { A, B } table T { a:E = "E.B"; }`, `the default "E.B" doesn't fit a`),
  )

  expect_refusal(declarations, problem)
}

test "a faulty table is refused" {
  (declarations, problem) = each(
    (`table T { a:X; } namespace A; table X {}`, "there's no type named X"),
    (`table T {} table T {}`, "the type T is declared twice"),
    (`table T { a:int; a:int; }`, "T.a is declared twice"),
    (`table T { a:[int:2]; }`, "only a struct can hold a fixed array"),
    (`table T { a:int (set); }`, "set is only for a vector"),
    (`table T { a:int; } /* never closed`, "a comment is never closed"),
  )

  expect_refusal(declarations, problem)
}

test "the root has to be a table" {
  expect Schema.parse(each("", "\ntable T \{}")) fails SchemaError {
    file: none,
    line: 1,
    problem: "there's no root_type",
  }

  expect_refusal(`table T {} root_type int;`, "int isn't a table")
  expect_refusal(`table T {} root_type U;`, "there's no type named U")
}

test "the root and the identifier may be repeated, but not changed" {
  twice = `root_type T; file_identifier "DEED";`.repeat(2)
  expect Schema.parse("table T \{} {twice}").identifier == "DEED"
  expect Layout.from_schema("table T \{} {twice}").rewrite(empty_root) fails :wrong_identifier
  expect_refusal(`table T {} table U {} root_type U;`, "the root is already T")
  expect_refusal("table T \{} {twice} file_identifier 'LIEN';", "the identifier is already DEED")
}

test "what a hand-made layout is refused for is refused at its line" {
  expect_refusal(
    `table T {} file_identifier "DEEDS";`,
    "the identifier DEEDS isn't four bytes long",
  )

  longs = List.filled_by(8192, index => "a{index}:long;").join(" ")
  expect_refusal("table T \{\n{longs} }", "T or its vtable could exceed the format's 65,535 bytes")

  deep = "[".repeat(65) + "int" + "]".repeat(65)
  expect Schema.parse(
    "namespace A; root_type T; table T \{\na:int;\nb:{deep}; }"
  ) fails SchemaError {
    file: none,
    line: 3,
    problem: "A.T.b has over 64 levels of structs and collections",
  }
}
