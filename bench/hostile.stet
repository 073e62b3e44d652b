// Small messages that are crafted to take much memory, each with its layout.

import onespelling { Field, Kind, Layout, Table }
import ../demo/builder { Address, Builder, Cell }
import ./layouts { table_with }
import ./workloads { Workload }

// Adds tables with these bodies, and one vtable that puts their fields at these offsets.
fn add_tables(edit message: Builder, offsets: [Int], bodies: [List<u8>]) -> List<Cell> {
  var slots = List<u8>()
  for number in [4 + 2 * offsets.size, 4 + bodies[0].size].list() + offsets {
    slots.put_le16(u16(number))
  }

  vtable = message.raw(slots)
  bodies.map(body => {
    address = message.raw(body) + 4
    Cell.link(message.raw(u32.wrap(vtable - address).le_bytes()))
  })
}

// The root has a field for each of the tables T0, T1 and so on, which hold one u32. `kind_for`
// gives that field's kind, and all the fields link to `target`.
fn as_each_type(
  name: Text,
  take message: Builder,
  target: Address,
  type_count: Size,
  kind_for: fn(Kind) -> Kind,
) -> Workload {
  var tables = List.filled_by(type_count, index => table_with("T{index}", [:u32]))
  tables.push(table_with("Root", tables.map(each => kind_for(:table(each.name)))))
  root = message.table(List.filled(type_count, Cell.link(target)))
  Workload { name, layout: Layout.new("Root", tables), message: message.finish(root) }
}

// One collection of tables that hold these numbers, which is read as many types.
pub fn shared_tables(type_count: Size, numbers: [u32], is_set: Bool = false) -> Workload {
  var message = Builder.new()
  items = add_tables(edit message, [4], numbers.map(number => number.le_bytes().list()))
  target = message.collection(items)
  as_each_type("shared tables", message, target, type_count, item => {
    if is_set { :set(item) } else { :list(item) }
  })
}

// Each table stores the bits of its own number in the last `bit_count` of its bools. They share a
// vtable, but each needs its own once the false ones are dropped.
pub fn flags(field_count: Size, bit_count: Size, table_count: Size) -> Workload {
  fields = List.filled(field_count, Field { name: "x", kind: :bool, if_absent: :bool(false) })
  tables: List<Table> = [
    table_with("Root", [:set(:table("Flags"))]),
    Table { name: "Flags", fields },
  ]

  var message = Builder.new()
  offsets = List.filled(field_count - bit_count, 0) + List.filled_by(bit_count, bit => 4 + bit)
  bodies = List.filled_by(table_count, number => {
    List.filled_by(bit_count, bit => u8((number >> bit) & 1))
  })

  items = add_tables(edit message, offsets, bodies)
  root = message.table([:link(message.collection(items))])
  Workload { name: "flags", layout: Layout.new("Root", tables), message: message.finish(root) }
}

// One list of links to empty lists, which begin a byte apart, and are read as many types. An empty
// list counts for nothing, so no message has more objects for what it counts.
pub fn empty_lists(type_count: Size, list_count: Size) -> Workload {
  var message = Builder.new()
  _ = message.raw([0, 0, 0])
  target = message.collection(List.filled_by(list_count, _ => Cell.link(message.raw([0]))))
  as_each_type("empty lists", message, target, type_count, item => :list(:list(item)))
}

// One list of bytes, which is read as a set of bytes, as a set of structs of one byte, and so on.
pub fn shared_bytes(type_count: Size, size: Size) -> Workload {
  var message = Builder.new(), kind = Kind.u8
  _ = message.raw(List.filled_by(size, at => u8.wrap(at * 7)))
  target = message.raw(u32(size).le_bytes())
  kinds = List.filled_by(type_count, _ => Kind.set(replace(edit kind, :struct([copy kind]))))
  root = message.table(List.filled(type_count, Cell.link(target)))
  layout = Layout.new("Root", [table_with("Root", kinds)])
  Workload { name: "shared bytes", layout, message: message.finish(root) }
}

// One table, whose fields are structs that all have the same bytes.
pub fn stacked_fields(field_count: Size, field_size: Size) -> Workload {
  kinds = List.filled(field_count, Kind.struct(List.filled(field_size, Kind.u8)))
  var message = Builder.new()
  offsets = List.filled(field_count, 4)
  [:link(root)] = add_tables(edit message, offsets, [List.filled(field_size, u8(1))]) else never
  layout = Layout.new("Root", [table_with("Root", kinds)])
  Workload { name: "stacked fields", layout, message: message.finish(root) }
}

// An empty root, under a layout with many types that it never uses.
pub fn unused_types(type_count: Size) -> Workload {
  var message = Builder.new()
  root = message.table([])
  layout = Layout.new("T0", List.filled_by(type_count, index => table_with("T{index}", [])))
  Workload { name: "unused types", layout, message: message.finish(root) }
}

// A chain of tables, of eight bytes each, whose link has a long name. The last has 1,000 pages.
pub fn long_paths(name_size: Size, depth: Size, page: u8 = 0) -> Workload {
  fields: List<Field> = [
    Field { name: "x".repeat(name_size), kind: :table("A") },
    Field { name: "pages", kind: :list(:u8) },
  ]

  var message = Builder.new()
  _ = message.raw(List.filled(1000, page))
  var level = message.table([:absent, :link(message.raw(u32(1000).le_bytes()))])
  for _ in 0..depth { level = message.table([:link(level)]) }
  layout = Layout.new("A", [Table { name: "A", fields }])
  Workload { name: "long paths", layout, message: message.finish(level) }
}
