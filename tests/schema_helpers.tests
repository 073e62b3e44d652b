import onespelling { Field, Layout, Schema, SchemaError }

// Returns the fields of the root, which is the table T.
pub fn fields_of(declarations: Str) -> List<Field> {
  schema = Schema.parse("root_type T; {declarations}")
  (schema.tables.first_where(each => each.name == "T") else panic("the root is a table")).fields
}

// The declarations are on line 2, after a line that makes T the root.
pub fn expect_refusal(declarations: Str, problem: Str) {
  text = "root_type T;\n{declarations}"
  expect Layout.from_schema(text) fails SchemaError { file: none, line: 2, problem }
  expect Schema.parse(text) fails SchemaError { file: none, line: 2, problem }
}
