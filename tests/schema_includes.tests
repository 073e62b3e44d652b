// A schema of several files.

import onespelling { Field, Layout, Schema, SchemaError }

const deeds = `
  include "geo.fbs"; include "geo.fbs";
  namespace Land.Deeds;
  table Note { text:string (required); }  // Not geo.fbs's Note.
  table Deed { corners:[Point] (bag); near:Note; far:Land.Note; }
  root_type Deed; file_identifier "DEED";
  `

const geo = `
  include "geo.fbs";
  namespace Land;
  struct Point { tag:byte; xy:[double:2]; } /* 24 bytes */
  table Note { a:int; } root_type Note; file_identifier "NOTE";
  `

fn files(pairs: [(Str, Str)]) -> Map<Text, Text> {
  var texts = Map<Text, Text>()
  for (name, text) in pairs { texts[name] = text }
  texts
}

test "a file is read once, and only the main text's root and identifier count" {
  schema = Schema.parse(deeds, files([("geo.fbs", geo), ("unused.fbs", "not a schema")]))
  expect schema.root == "Land.Deeds.Deed" and schema.identifier == "DEED"
  expect schema.tables.map(each => each.name) == ["Land.Deeds.Note", "Land.Deeds.Deed", "Land.Note"]
  expect schema.tables[1].fields == [
    Field { name: "corners", kind: :bag(:struct([:i8, :f64, :f64])) },
    Field { name: "near", kind: :table("Land.Deeds.Note") },
    Field { name: "far", kind: :table("Land.Note") },
  ]
}

test "an error gives the file that it's in" {
  misspelled = files([("geo.fbs", geo.replace("double", "dobule"))])
  expect Layout.from_schema(deeds, misspelled) fails SchemaError {
    file: "geo.fbs",
    line: 3,
    problem: "there's no type named dobule",
  }

  with_union_list = files([("geo.fbs", "{geo}\nunion U \{} table V \{\na:[U]; }")])
  expect Layout.from_schema(deeds, with_union_list) fails SchemaError {
    file: "geo.fbs",
    line: 6,
    ..,
  }
}

test "a missing file is reported where it's included" {
  expect Layout.from_schema(deeds) fails SchemaError {
    file: none,
    line: 1,
    problem: "there's no file named geo.fbs",
  }

  expect Layout.from_schema(deeds, files([("geo.fbs", "{geo}\ninclude 'a';")])) fails SchemaError {
    file: "geo.fbs",
    line: 5,
    problem: "there's no file named a",
  }
}

test "an included file's root and identifier aren't used, or checked" {
  includes = files([("a", `table T {} root_type T; root_type X; file_identifier "long one";`)])
  expect Schema.parse(`include "a"; root_type T;`, includes).identifier is none
  expect Schema.parse(`include "a";`, includes) fails SchemaError {
    file: none,
    line: 1,
    problem: "there's no root_type",
  }
}

test "each file begins in no namespace, and keeps its own" {
  main = `namespace M; include "a"; include "b"; table T {} root_type T;`
  schema =
    Schema.parse(main, files([("a", `table A {} namespace N;`), ("b", `table B {} namespace O;`)]))
  expect schema.tables.map(each => each.name).sorted() == ["A", "B", "M.T"]
}

test "files may include each other, and the main text" {
  main = `include "a"; include "b"; table T { a:A; } root_type T;`
  includes = files([
    ("main", main),
    ("a", `include "b"; include "main"; table A { b:B; }`),
    ("b", `include "a"; table B { t:T; }`),
  ])

  expect Schema.parse(main, includes).tables.size == 3
}

test "two files can't declare the same type" {
  includes = files([("a", `table T {}`), ("b", `table T {}`)])
  expect Schema.parse(`include "a"; include "b"; root_type T;`, includes) fails SchemaError {
    problem: "the type T is declared twice",
    ..,
  }
}
