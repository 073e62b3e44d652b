// Compiles a caller's tables into shapes. A shape says how one type of object is stored.

import ./absence { Absence }
import ./inline_type { InlineType }
import ./schema { Field, Kind, LayoutError, Table, type_name }
import ./unordered { Collection }

// Shapes are numbered in the order of their types' names. So adding a field or a table to a layout
// doesn't change how the existing shapes compare, and stored messages stay canonical.
pub type ShapeId = u32

pub const vtable_shape: ShapeId = 0

pub type Shape =
  | vtable
  | text
  | values(Collection, InlineType)  // The items are stored in place.
  | links(Collection, ShapeId)      // The items are objects.
  | table(TableShape)

// `members` are in the order that a canonical table stores them, and there's one for each slot.
pub data TableShape { name: Text, members: List<Member> }

pub data Member { name: Text, slot: Size, size: Size, storage: Storage, absence: Absence }
pub type Storage = value(InlineType) | link(ShapeId)

pub data Shapes { all: List<Shape>, root: ShapeId }

const max_table_size = 65_535

pub fn compile(root: Str, tables: [Table]) -> Shapes fails LayoutError {
  var tables_by_name = Map<Text, Table>(), kinds = Map<Text, Kind>()
  for each in tables {
    if tables_by_name.has(each.name) { fail :duplicate_table(each.name) }
    tables_by_name[each.name] = each
    collect_objects(:table(each.name), edit kinds)
    for field in each.fields {
      if has_bad_struct(field.kind) { fail :bad_struct("{each.name}.{field.name}") }
      collect_objects(field.kind, edit kinds)
    }
  }

  if not tables_by_name.has(root) { fail :unknown_table(root) }

  var compiler = Compiler { tables: tables_by_name, ids: Map() }
  names = kinds.keys().sorted()
  for index, name in names { compiler.ids[name] = u32(index + 1) }

  var all: List<Shape> = [:vtable]
  for name in names { all.push(compiler.shape(kinds[name])) }
  Shapes { all, root: compiler.id(:table(root)) }
}

fn has_bad_struct(kind: Kind) -> Bool {
  match kind {
    :struct(_) => InlineType.of(kind) is none
    :list(item) | :bag(item) | :set(item) => has_bad_struct(item)
    else => false
  }
}

// Adds each type of object that `kind` mentions, under its name.
fn collect_objects(kind: Kind, edit kinds: Map<Text, Kind>) {
  if InlineType.of(kind) is none { kinds[type_name(kind)] = kind }
  if kind is :list(item) | :bag(item) | :set(item) { collect_objects(item, edit kinds) }
}

type Compiler { tables: Map<Text, Table>, ids: Map<Text, ShapeId> }

fn Compiler.id(self, kind: Kind) -> ShapeId { @ids[type_name(kind)] }

fn Compiler.storage(self, kind: Kind) -> Storage {
  if InlineType.of(kind) is some(value) { :value(value) } else { :link(@id(kind)) }
}

fn Compiler.shape(self, kind: Kind) -> Shape fails LayoutError {
  match kind {
    :text => :text
    :table(name) => :table(@table_shape(@tables.get(name) else fail :unknown_table(name)))
    :list(item) => @collection_shape(:list, item)
    :bag(item) => @collection_shape(:bag, item)
    :set(item) => @collection_shape(:set, item)
    else => panic("only the kinds that are objects get a shape")
  }
}

fn Compiler.collection_shape(self, collection: Collection, item: Kind) -> Shape {
  if InlineType.of(item) is some(value) {
    :values(collection, value)
  } else {
    :links(collection, @id(item))
  }
}

fn Compiler.table_shape(self, source: Table) -> TableShape fails LayoutError {
  var members = List<Member>()
  for field in source.fields {
    name = "{source.name}.{field.name}"
    storage = @storage(field.kind)
    members.push(Member {
      name,
      slot: members.size,
      size: if storage is :value(value) { value.size } else { 4 },
      storage,
      absence: @absence(field) else fail :bad_default(name),
    })
  }

  table_size = 4 + members.sum(member => member.size)
  vtable_size = 4 + 2 * members.size
  if max(table_size, vtable_size) > max_table_size { fail :table_too_large(source.name) }

  members.sort_by(member => member.storage.group())
  TableShape { name: source.name, members }
}

fn Compiler.absence(self, field: Field) -> Absence? {
  // A table with a required field can't be empty.
  if field.if_absent is :empty
      and field.kind is :table(name)
      and @tables.get(name) is some(target) {
    if target.fields.any(each => each.if_absent is :refuse) { return none }
  }

  Absence.of(field.kind, field.if_absent)
}

// Storing the groups in this order leaves no gaps, and keeps a table's links together.
fn Storage.group(self) -> Int {
  :value(value) = self else return 1
  match value.alignment {
    8 => 0
    4 => 2
    2 => 3
    else => 4
  }
}
