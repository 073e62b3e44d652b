fn only_field(text: Str) -> Field {
  :table([field]) = parse(none, text).declarations[0].body else panic("there's one field")
  field
}

test "each declaration is in the namespace before it" {
  file = parse(none, `table A {} namespace X . Y; struct B {} root_type Z.B; namespace; union C {}`)
  expect file.declarations.map(each => "{each.namespace}/{each.name}") == ["/A", "X.Y/B", "/C"]
  expect file.roots.map(root => "{root.namespace}/{root.name}") == ["X.Y/Z.B"]
}

test "includes and identifiers are kept, and the other statements are skipped" {
  file = parse(none, `
    include "a\x2efbs"; attribute "a"; attribute b; file_extension "c";
    rpc_service S (set) { Get(A.B):C (streaming: "}"); Put(A):C; } file_identifier 'DEED';
    `)

  expect file.includes.map(each => each.text) == ["a.fbs"]
  expect file.identifiers.map(each => each.text) == ["DEED"] and file.declarations.is_empty()
}

test "a field's type may be in vectors or a fixed array" {
  nested = only_field(`table T { table:[[A.B]] = [ ]; }`)
  expect nested.name == "table" and nested.base.name == "A.B" and nested.vectors == 2
  expect nested.length is none and nested.default == :empty_vector

  array = only_field(`table T { a:[int:3] = - inf; }`)
  expect array.vectors == 0 and array.length == :number("3") and array.default == :number("-inf")
}

test "the attributes that matter are kept" {
  field = only_field(`table T { a:[int] (id: 0x2, other: -1.5, "set", hash: "x", key,); }`)
  expect field.attributes == Attributes { id: 2, collection: :set, is_key: true }
  expect only_field(`table T { a:int (required, deprecated: 0); }`).attributes
    == Attributes { is_required: true, is_deprecated: true }
}

test "an enum's members and a union's choices may have values, attributes and a last comma" {
  file = parse(none, `enum E:int (bit_flags) { A = 1 (x), B, } union U { A.B, C: D = 2 (x) }`)
  :enum(flags) = file.declarations[0].body else panic("the first is an enum")
  expect flags.is_flags and flags.members.map(each => each.value) == [:number("1"), none]

  :union(choices) = file.declarations[1].body else panic("the second is a union")
  expect choices.map(each => "{each.name}:{each.target.name}") == ["A.B:A.B", "C:D"]
}

test "bad syntax is refused with its file and line" {
  (text, problem) = each(
    (`tabel T {}`, "expected a declaration, but found 'tabel'"),
    (`{ a: 1 }`, "expected a declaration, but found '\{'"),
    (`table A.B {}`, "expected '\{', but found '.'"),
    (`table T { a:int }`, "expected ';', but found '}'"),
    (`table T { a:int;`, "expected a field, but found the end of the text"),
    (`table T { a:[int; }`, "expected ']', but found ';'"),
    (`struct S { a:[[int:2]:2]; }`, "expected ']', but found ':'"),
    (`table T { a:[int] = [1]; }`, "expected ']', but found '1'"),
    (`table T { a:E = -A; }`, "expected a value, but found 'A'"),
    (`table T { a:int (key id: 0); }`, "expected ',', but found 'id'"),
    (`enum E { A }`, "expected ':', but found '\{'"),
    (`union U:int { A }`, "expected '\{', but found ':'"),
    (`include a;`, "expected a string, but found 'a'"),
    (`include "\q";`, "a string has a bad escape"),
    (`root_type "T";`, "expected a name, but found a string"),
    (`rpc_service S { Get(A); }`, "expected ':', but found ';'"),
  )

  expect parse("a.fbs", "\n{text}\n") fails SchemaError { file: "a.fbs", line: 2, problem }
}

test "an attribute that can't be honored is refused" {
  (text, problem) = each(
    (`table T { a:[int] (bag, set); }`, "a vector can't be both a bag and a set"),
    (`table T { a:string (bag); }`, "bag is only for a vector"),
    (`struct S { a:[int:2] (set); }`, "set is only for a vector"),
    (`table T (set) {}`, "set is only for a vector"),
    (`table T { a:[int] (force_align: 8); }`, "force_align isn't supported"),
    (`table T { a:string (offset64); }`, "offset64 isn't supported"),
    (`table T { a:[int] (vector64); }`, "vector64 isn't supported"),
    (`table T { a:int (id: 0, id: 1); }`, "id is given twice"),
    (`table T { a:int (id); }`, "id needs a whole number"),
    (`table T { a:int (id: 0.5); }`, "id needs a whole number"),
  )

  expect parse(none, text) fails SchemaError { file: none, line: 1, problem }
}
