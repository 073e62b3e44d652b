// A schema of several files.

import onespelling { Field, Layout, Schema, SchemaError }
import ../core/hex { hex }
import ./helpers { paths_of }

const deeds = `
  include "geo.fbs"; include "geo.fbs";
  namespace Land.Deeds;
  table Note { text:string (required); }  // Not geo.fbs's Note.
  table Deed { corners:[Point] (bag); near:Note; far:Land.Note; }
  root_type Deed; file_identifier "DEED";
  `

const geo = `
  include "geo.fbs";
  namespace Land;
  struct Point { tag:byte; xy:[double:2]; } /* 24 bytes */
  table Note { a:int; } root_type Note; file_identifier "NOTE";
  `

test "a file is read once, and only the main text's root and identifier count" {
  schema = Schema.parse(deeds, Map.of_pairs([("geo.fbs", geo), ("unused.fbs", "not a schema")]))
  expect schema.root == "Land.Deeds.Deed" and schema.identifier == "DEED"
  expect schema.tables.map(each => each.name) == ["Land.Deeds.Note", "Land.Deeds.Deed", "Land.Note"]
  expect schema.tables[1].fields == [
    Field { name: "corners", kind: :bag(:struct([:i8, :f64, :f64])) },
    Field { name: "near", kind: :table("Land.Deeds.Note") },
    Field { name: "far", kind: :table("Land.Note") },
  ]
}

test "an error gives the file that it's in" {
  misspelled: Map<Text, Text> = Map.of_pairs([("geo.fbs", geo.replace("double", "dobule"))])
  expect Layout.from_schema(deeds, misspelled) fails SchemaError {
    file: "geo.fbs",
    line: 3,
    problem: "there's no type named dobule",
  }

  with_union_list: Map<Text, Text> =
    Map.of_pairs([("geo.fbs", "{geo}\nunion U \{} table V \{\na:[U]; }")])
  expect Layout.from_schema(deeds, with_union_list) fails SchemaError {
    file: "geo.fbs",
    line: 6,
    ..,
  }
}

test "a missing file is reported where it's included" {
  expect Layout.from_schema(deeds) fails SchemaError {
    file: none,
    line: 1,
    problem: "there's no file named geo.fbs",
  }

  includes: Map<Text, Text> = Map.of_pairs([("geo.fbs", "{geo}\ninclude 'a';")])
  expect Layout.from_schema(deeds, includes) fails SchemaError {
    file: "geo.fbs",
    line: 5,
    problem: "there's no file named a",
  }
}

test "an included file's root and identifier aren't used, or checked" {
  includes: Map<Text, Text> =
    Map.of_pairs([("a", `table T {} root_type T; root_type X; file_identifier "long one";`)])
  expect Schema.parse(`include "a"; root_type T;`, includes).identifier is none
  expect Schema.parse(`include "a";`, includes) fails SchemaError {
    file: none,
    line: 1,
    problem: "there's no root_type",
  }
}

test "each file begins in no namespace, and keeps its own" {
  main = `namespace M; include "a"; include "b"; table T {} root_type T;`
  includes: Map<Text, Text> =
    Map.of_pairs([("a", `table A {} namespace N;`), ("b", `table B {} namespace O;`)])
  schema = Schema.parse(main, includes)
  expect schema.tables.map(each => each.name).sorted() == ["A", "B", "M.T"]
}

test "files may include each other, and the main text" {
  main = `include "a"; include "b"; table T { a:A; } root_type T;`
  includes: Map<Text, Text> = Map.of_pairs([
    ("main", main),
    ("a", `include "b"; include "main"; table A { b:B; }`),
    ("b", `include "a"; table B { t:T; }`),
  ])

  expect Schema.parse(main, includes).tables.size == 3
}

test "two files can't declare the same type" {
  includes: Map<Text, Text> = Map.of_pairs([("a", `table T {}`), ("b", `table T {}`)])
  expect Schema.parse(`include "a"; include "b"; root_type T;`, includes) fails SchemaError {
    problem: "the type T is declared twice",
    ..,
  }
}

const fees: List<(Text, Text)> = [
  ("types.fbs", `table Fee { amount:int = 25; }`),
  ("land/deed.fbs", `include "types.fbs"; namespace Land; table Deed { fee:Fee; }`),
  ("land/types.fbs", `namespace Land; table Fee { amount:int; }`),
]

test "a file gets the one beside it, and another of that name only if that's left out" {
  main = `include "types.fbs"; include "land/deed.fbs"; root_type Land.Deed;`
  paid = hex("0c000000 0600 0800 0400 0000 08000000 04000000 10000000 19000000")
  free = hex("10000000 0600 0800 0400 0000 0400 0400 0c000000 04000000 0c000000")
  with_amount = hex("08000000 00000000 f0ffffff 04000000 f8ffffff 19000000 0600 0800 0400 0000")
  without = hex("08000000 00000000 f4ffffff 04000000 f4ffffff 0600 0800 0400 0000 0400 0400")

  layout = Layout.from_schema(main, Map.of_pairs(fees))
  expect layout.rewrite(paid) == with_amount and layout.rewrite(free) == without
  expect paths_of(layout.differences(paid, free)) == ["Land.Deed.fee.amount"]

  mistaken = Layout.from_schema(main, Map.of_pairs(fees[..2]))
  expect mistaken.rewrite(paid) == without and mistaken.rewrite(free) == without
  expect mistaken.differences(paid, free) == []
}

test "a file that's included from two folders is read once" {
  main = `
    include "common/geo.fbs"; include "common/parcel.fbs";
    table Deed { at:Geo.Point; parcel:Geo.Parcel; } root_type Deed;
    `

  point = `namespace Geo; struct Point { x:int; y:int; }`
  var includes: Map<Text, Text> = Map.of_pairs([
    ("common/geo.fbs", point),
    ("common/parcel.fbs", `include "geo.fbs"; namespace Geo; table Parcel { corner:Point; }`),
  ])

  if each(false, true) { includes["geo.fbs"] = point }
  expect Schema.parse(main, includes).tables.map(each => each.name) == ["Deed", "Geo.Parcel"]
}

// Passes a deed that includes "../geo.fbs", and the geometry under each of these names.
fn deed_and_geometry(names: [Str]) -> Map<Text, Text> {
  var includes: Map<Text, Text> =
    Map.of_pairs([("land/deed.fbs", `include "../geo.fbs"; table Deed { at:Point; }`)])
  for name in names { includes[name] = `struct Point { x:int; }` }
  includes
}

test "a path may have . and .. in it" {
  main = `include "geo.fbs"; include "./geo.fbs"; include "land/deed.fbs"; root_type Deed;`
  expect Schema.parse(main, deed_and_geometry(["geo.fbs"])) succeeds
  expect Schema.parse(main, deed_and_geometry(["geo.fbs", "./geo.fbs", "../geo.fbs"])) succeeds
}

test "a file that isn't at its path is looked for as written" {
  main = `include "land/deed.fbs"; root_type Deed;`
  expect Schema.parse(main, deed_and_geometry(["../geo.fbs"])) succeeds
  expect Schema.parse(main, deed_and_geometry([])) fails SchemaError {
    file: "land/deed.fbs",
    line: 1,
    problem: "there's no file named ../geo.fbs",
  }
}

fn with_second_types(text: Str) -> Schema {
  main = `include "a/all.fbs"; include "b/all.fbs"; table T { a:A; b:B; } root_type T;`
  Schema.parse(main, Map.of_pairs([
    ("a/all.fbs", `include "types.fbs";`),
    ("b/all.fbs", `include "types.fbs";`),
    ("a/types.fbs", `table A {}`),
    ("b/types.fbs", text),
  ]))
}

test "files with the same text in two folders are different files" {
  expect with_second_types(`table B {}`) succeeds
  expect with_second_types(`table B { x:dobule; }`) fails SchemaError {
    file: "b/types.fbs",
    line: 1,
    problem: "there's no type named dobule",
  }

  expect with_second_types(`table B {} table A { x:int; }`) fails SchemaError {
    problem: "the type A is declared twice",
    ..,
  }
}
