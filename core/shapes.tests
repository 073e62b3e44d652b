import random
import ../bench/layouts { table_with }
import ./description { IfAbsent }
import ./shape_helpers { shapes_with }

test "fields are stored by falling alignment, with the links together" {
  shapes = shapes_with([:u8, :text, :i32, :f64, :u16, :list(:u8), :bool, :i64])
  :table(root) = shapes.all[shapes.root] else panic("the root is a table")
  expect root.members.map(member => member.slot) == [3, 7, 1, 5, 2, 4, 0, 6]
}

test "each slot has its member and its field's name, which a union's two slots share" {
  fields: List<Field> = [
    Field { name: "paid", kind: :bool },
    Field { name: "kind", kind: :union(["A"]) },
    Field { name: "price", kind: :i64 },
  ]

  shapes = compile("A", [Table { name: "A", fields }])
  :table(root) = shapes.all[shapes.root] else panic("the root is a table")
  expect root.slots.map(index => root.members[index].slot) == [0, 1, 2, 3]
  expect root.slots.map(index => root.members[index].name) == ["paid", "kind", "kind", "price"]
}

test "each type gets one shape, in the order of the types' names" {
  shapes = shapes_with([:text, :list(:text), :text, :list(:table("A"))])
  expect shapes.all is [:vtable, :links(:list, 3), :links(:list, 4), :table(_), :text]
  expect shapes.root == 3
}

test "tables have to be declared exactly once" {
  expect compile("B", [table_with("A", [])]) fails :unknown_table("B")
  expect shapes_with([:list(:table("C"))]) fails :unknown_table("C")
  expect compile("A", [table_with("A", []), table_with("A", [:u8])]) fails :duplicate_table("A")
}

test "a table and its vtable have to fit their 16-bit sizes" {
  expect shapes_with(List.filled(8191, Kind.u64)) succeeds
  expect shapes_with(List.filled(8192, Kind.u64)) fails :table_too_large("A")
  expect shapes_with(List.filled(32_765, Kind.u8)) succeeds
  expect shapes_with(List.filled(32_766, Kind.u8)) fails :table_too_large("A")
}

test "a default has to be a value that the field can hold" {
  too_large = Field { name: "x", kind: :u8, if_absent: :int(256) }
  expect compile("A", [Table { name: "A", fields: [too_large] }]) fails :bad_default("A.x")

  inner = Field { name: "inner", kind: :table("A"), if_absent: :empty }
  required = Field { name: "id", kind: :u8, if_absent: :refuse }
  expect compile("A", [Table { name: "A", fields: [inner] }]) succeeds
  expect compile("A", [Table { name: "A", fields: [inner, required] }]) fails :bad_default(
    "A.inner"
  )
}

test "a struct needs members that are stored in place" {
  bad = each(Kind.struct([]), :struct([:text]), :struct([:u8, :struct([])]), :set(:struct([])))
  expect shapes_with([bad]) fails :bad_struct("A.x")
}

test "a union is a field with at most 255 choices" {
  expect shapes_with([:union(List<Text>.filled(255, "A"))]) succeeds
  expect shapes_with([:union(List<Text>.filled(256, "A"))]) fails :bad_union("A.x")
  expect shapes_with([:list(:union(["A"]))]) fails :bad_union("A.x")
  expect shapes_with([:union(["B"])]) fails :unknown_table("B")
}

// Generated names are most often empty, so that's the one table that there is.
test "any field is refused or gets its slots, and never trips the test of a layout's links" (
  kind: Kind,
  if_absent: IfAbsent,
) {
  fields: List<Field> = [Field { name: "x", kind, if_absent }]
  compiled = compile("", [Table { name: "", fields }]) catch _ { return }
  :table(root) = compiled.all[compiled.root] else panic("the root is a table")
  expect root.members.size == if kind is :union(_) { 2 } else { 1 }
}

test "a kind that's nested a million deep is refused" {
  is_struct = each(true, false)
  var kind = Kind.u8
  for _ in 0..1_000_000 {
    kind = if is_struct { :struct([kind]) } else { :list(kind) }
  }

  expect shapes_with([kind]) fails :too_deep("A.x")
}

// Returns a kind with `depth` levels of structs and collections around its innermost number.
fn nested_kind(edit rng: random.Rng, depth: Size) -> Kind {
  struct_levels = rng.between(0, depth)
  var kind = Kind.u8
  for level in 0..depth {
    kind = match if level < struct_levels { rng.below(2) } else { 2 + rng.below(3) } {
      0 => :struct([:u8, kind])
      1 => :struct([kind, :u8])
      2 => :list(kind)
      3 => :bag(kind)
      else => :set(kind)
    }
  }

  kind
}

test "a layout is accepted exactly when no kind in it has over 64 levels" (seed: u64) {
  var rng = random.new(seed)
  depth = each(rng.below(64), 64, 65, rng.between(66, 200))

  // Nothing links to B, but it's compiled all the same.
  var tables = [table_with("A", [:u8, :text]), table_with("B", [:text, :u8])]
  edit chosen = tables[rng.below(2)]
  chosen.fields[rng.below(2)].kind = nested_kind(edit rng, depth)
  if depth <= 64 {
    expect compile("A", tables) succeeds
  } else {
    expect compile("A", tables) fails :too_deep(_)
  }
}
