// The limit on what a schema expands to.

import onespelling { Layout, Schema, SchemaError }

test "a schema is accepted up to its limit, as NOTES.md counts it" {
  // Declaring T and finding it as the root count for one byte each, and the field T.a for three.
  (declarations, kinds, name_bytes) = each(
    (`table T { a:int; }`, 1, 5),
    (`table T { a:[string]; }`, 2, 5),
    (`table T { a:[[[T]]]; }`, 3 * 4, 5 + 1 + 3 * 1),
    (`table T { a:E; } enum E:int { A, B }`, 1, 5 + 2),
    (`table T { a:U; } union U { T, B: T }`, 3, 5 + 2 + 2 + 2),
    (`table T { a:S; } struct S { r:[R:10]; b:bool; } struct R { x:[int:3]; }`, 42, 5 + 4),
    (`table T {} namespace A.B; table X { a:T; }`, 1, 2 + 5 + 7 + (5 + 3 + 1) + 1),
  )

  text = "root_type T; {declarations}"
  least = 32 * kinds + 4 * name_bytes
  expect Layout.from_schema(text, limit: least) succeeds
  expect Schema.parse(text, limit: least) succeeds

  problem = "the schema expands to more than its limit of {(least - 1).with_commas()}"
  expect Layout.from_schema(text, limit: least - 1) fails SchemaError {
    file: none,
    line: 1,
    problem,
  }

  expect Schema.parse(text, limit: least - 1) fails SchemaError { file: none, line: 1, problem }
}
