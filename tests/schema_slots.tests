// A schema's unions, and the ids that put its fields in slots.

import onespelling { Field, Layout, Schema, SchemaError }
import ./schema_helpers { expect_refusal, fields_of }

fn deed(fee_id: Int, kind_id: Int) -> Text {
  """
    table Deed \{ fee:int = 25 (id: {fee_id}); kind:Kind (id: {kind_id}); tax:int (id: 0, deprecated); }
    union Kind \{ Sale, Present: Gift }
    table Sale \{} table Gift \{} root_type Deed;
    """
}

test "ids decide the slots, so a tax of 25 stays and a fee of 25 is dropped" {
  expect Layout.from_schema(deed(3, 2)).rewrite([
    8, 0, 0, 0, 0, 0, 0, 0, 232, 255, 255, 255, 16, 0, 0, 0, 25, 0, 0, 0, 25, 0, 0, 0, 2, 0, 0, 0,
    240, 255, 255, 255, 12, 0, 17, 0, 8, 0, 16, 0, 4, 0, 12, 0, 4, 0, 4, 0,
  ])
    == [
      4, 0, 0, 0, 236, 255, 255, 255, 12, 0, 0, 0, 25, 0, 0, 0, 2, 0, 0, 0, 240, 255, 255, 255,
      10, 0, 13, 0, 8, 0, 12, 0, 4, 0, 0, 0, 4, 0, 4, 0,
    ]
}

test "a union's id is its second slot" {
  expect Schema.parse(deed(2, 1)) fails SchemaError {
    file: none,
    line: 1,
    problem: "slot 0 is taken twice",
  }
}

test "ids have to fill the slots from 0 up, once each" {
  (fields, problem) = each(
    (`a:int (id: 0); b:int;`, "b needs an id, since another field has one"),
    (`a:int; b:int (id: 1);`, "a needs an id, since another field has one"),
    (`a:int (id: 1);`, "no field takes slot 0"),
    (`a:int (id: 0); b:int (id: 2);`, "no field takes slot 1"),
    (`a:int (id: 0); b:int (id: 0x7FFFFFFFFFFFFFFFFFFFFFFFFFFFFFFF);`, "no field takes slot 1"),
    (`a:int (id: 0); b:int (id: 0);`, "slot 0 is taken twice"),
    (`a:int (id: -1); b:int (id: 0);`, "a would begin before slot 0"),
    (`a:U (id: 0); b:int (id: 1);`, "a would begin before slot 0"),
    (`a:U (id: 1); b:U (id: 2);`, "slot 1 is taken twice"),
  )

  expect_refusal("table T \{ {fields} } union U \{ T }", problem)
}

test "a union's choices are looked up from its own namespace" {
  declarations = `
    table T { u:N.U (required); v:N.Empty; }
    table A {}
    namespace N; union U { A, T = 2, Again: A, M.B = 0x4, } union Empty {} table A {}
    namespace M; table B {}
    `

  expect fields_of(declarations) == [
    Field { name: "u", kind: :union(["N.A", "T", "N.A", "M.B"]), if_absent: :refuse },
    Field { name: "v", kind: :union([]) },
  ]
}

test "a faulty union is refused" {
  (declarations, problem) = each(
    (`table T { u:U; } union U { T = 2 }`, "the tag of T has to be 1"),
    (`table T {} union U { A: T, B: T = 1 }`, "the tag of B has to be 2"),
    (`table T {} union U { T, T }`, "U.T is declared twice"),
    (`table T {} union U { A: string }`, "string isn't a table"),
    (`table T {} union U { U }`, "U isn't a table"),
    (`table T {} union U { X }`, "there's no type named X"),
    (`table T { u:U = 0; } union U { T }`, "the default 0 doesn't fit u"),
    (
      `table T { a:[U]; } union U { T }`,
      "a union in T.a is inside a collection, or has over 255 choices",
    ),
  )

  expect_refusal(declarations, problem)
}

test "a union has at most 255 choices" {
  choices = List.filled_by(255, index => "A{index}: T,").join("")
  expect fields_of("table T \{ u:U; } union U \{ {choices} }")[0].kind
    == :union(List<Text>.filled(255, "T"))
  expect_refusal("table T \{} union U \{ {choices} T }", "a union can't have over 255 choices")
}
