// A slow and obvious writer of the canonical form. It follows FORMAT.md, and calls nothing of the
// package's.

import onespelling { Field, Kind }
import ./model { Blueprint, Value, alignment_of, is_link, item_of, slots_for }

// One way to depart from the canonical form, while keeping the message valid and its value the
// same.
pub type Flaw =
  | unshared
  | out_of_order
  | unused_object
  | explicit_default
  | unsorted
  | repeat_in_set
  | extra_padding
  | misaligned
  | long_vtable
  | fields_out_of_order

// `value` is a meaning, as Blueprint.meaning returns. A flaw is made at most once, and `chance`
// says at which of its chances.
pub fn encode_plainly(
  blueprint: Blueprint,
  value: Value,
  flaw: Flaw? = none,
  chance: Size = 0,
) -> List<u8> {
  var writer = PlainWriter { blueprint, flaw, chance }
  writer.encode(value)
}

// Returns how many chances there are to make this flaw.
pub fn count_chances(blueprint: Blueprint, value: Value, flaw: Flaw) -> Size {
  var writer = PlainWriter { blueprint, flaw, chance: none }
  _ = writer.encode(value)
  writer.chances_passed
}

// A link holds an index into `objects`.
type Cell = raw(List<u8>) | link(Int)

// A vtable has no kind.
type Object { kind: Kind?, cells: List<Cell>, is_wide: Bool = false, is_reversed: Bool = false }

type PlainWriter {
  blueprint: read Blueprint,
  flaw: Flaw?,
  chance: Size?,
  chances_passed: Size = 0,
  objects: List<Object> = [],
  addresses: Map<Int, Int> = Map(),
  message: List<u8> = [],
}

fn le32(number: Int) -> List<u8> { u32.wrap(number).le_bytes().list() }

pub fn name_of(kind: Kind) -> Text {
  match kind {
    :struct(members) => "struct({members.map(member => name_of(member)).join(",")})"
    :table(name) => "table({name})"
    :list(item) => "list({name_of(item)})"
    :bag(item) => "bag({name_of(item)})"
    :set(item) => "set({name_of(item)})"
    else => "{kind}".trim_prefix(":")
  }
}

fn PlainWriter.encode(edit self, value: Value) -> List<u8> {
  if @makes(:unused_object) { _ = @cell(:text, :bytes(['?'])) }
  :link(root) = @cell(@blueprint.root(), value) else panic("the root is a table")
  while @next_object() is some(index) { @write(index) }

  identifier = (@blueprint.identifier else "").bytes
  size = (4 + identifier.size + @message.size).round_up(8)
  var header = le32(size - @addresses[root]) + identifier
  header.grow_to(size - @message.size, 0)
  header + @message
}

// Returns whether to make this flaw here.
fn PlainWriter.makes(edit self, flaw: Flaw) -> Bool {
  if @flaw != flaw { return false }
  @chances_passed += 1
  @chance == @chances_passed - 1
}

fn PlainWriter.link_to(edit self, object: Object) -> Cell {
  if @objects.find(object) is some(index) and not @makes(:unshared) { return :link(index) }
  @objects.push(object)
  :link(@objects.size - 1)
}

fn PlainWriter.cell(edit self, kind: Kind, value: Value) -> Cell {
  match (kind, value) {
    (:text, :bytes(text)) => @link_to(Object { kind, cells: [:raw(text)] })
    (_, :bytes(bytes)) => :raw(bytes)
    (:table(name), :fields(values)) =>
      @link_to(@table_object(kind, @blueprint.fields(name), values))
    (_, :items(items)) => {
      item = item_of(kind) else panic("only a collection has items")
      var cells = items.map(each => @cell(item, each))
      if kind is :set(_) and cells.size > 0 and @makes(:repeat_in_set) { cells.push(cells[0]) }
      is_reversed = cells.size > 1 and @makes(:unsorted)
      @link_to(Object { kind, cells, is_wide: alignment_of(item) == 8, is_reversed })
    }
    else => panic("the value isn't of its kind")
  }
}

type Slot { number: Int, kind: Kind, cell: Cell }

fn PlainWriter.table_object(edit self, kind: Kind, fields: [Field], values: [Value?]) -> Object {
  var slots = List<Slot>()
  for index, field in fields {
    default = if values[index] is none and @makes(:explicit_default) {
      @blueprint.default_of(field)
    } else {
      none
    }

    value = values[index] else default else continue
    for (number, slot_kind, held) in slots_for(fields, index, value) {
      slots.push(Slot { number, kind: slot_kind, cell: @cell(slot_kind, held) })
    }
  }

  slots.sort_by(slot => (-alignment_of(slot.kind), not is_link(slot.kind), slot.number))
  if slots.size > 1 and @makes(:fields_out_of_order) { slots.swap(0, slots.size - 1) }

  slot_count = (slots.map(slot => slot.number + 1).max() else 0) + Int(@makes(:long_vtable))
  var vtable = List.filled(4 + 2 * slot_count, u8(0))
  var size = 4
  for slot in slots {
    vtable.store_le16(4 + 2 * slot.number, u16(size))
    size += if slot.cell is :raw(raw) { raw.size } else { 4 }
  }

  vtable.store_le16(0, u16(vtable.size))
  vtable.store_le16(2, u16(size))
  var cells: List<Cell> = [@link_to(Object { kind: none, cells: [:raw(vtable)] })]
  for slot in slots { cells.push(slot.cell) }
  Object { kind, cells, is_wide: slots.any(slot => alignment_of(slot.kind) == 8) }
}

// Returns the unwritten object with the least key, among those whose targets are all written.
fn PlainWriter.next_object(edit self) -> Int? {
  ready = List.filled_by(@objects.size, index => index).filter(index => {
    not @addresses.has(index)
      and @objects[index].cells.all(cell => cell is not :link(target) or @addresses.has(target))
  })

  by_key = ready.sorted_by(index => @key(@objects[index]))
  by_key.get(Int(by_key.size > 1 and @makes(:out_of_order)))
}

fn PlainWriter.ordered_cells(self, object: Object) -> List<Cell> {
  if object.kind is not some(:bag(_) | :set(_)) { return object.cells }
  sorted = object.cells.sorted_by(cell => match cell {
    :raw(raw) => raw.reversed()
    :link(target) => u32(@addresses[target]).be_bytes().list()
  })

  if object.is_reversed { sorted.reversed() } else { sorted }
}

fn PlainWriter.key(self, object: Object) -> (Int, Text, List<u8>) {
  var greatest = 0, content = List<u8>()
  for cell in @ordered_cells(object) {
    match cell {
      :raw(raw) => content.extend(raw)
      :link(target) => {
        greatest = max(greatest, @addresses[target])
        content.put_be32(u32(@addresses[target]))
      }
    }
  }

  (greatest, object.kind.map(kind => name_of(kind)) else "", content)
}

fn PlainWriter.write(edit self, index: Int) {
  object = @objects[index]
  var address = @message.size + @bytes_at(object, 0).size + 4 * Int(@makes(:extra_padding))
  remainder = if object.is_wide and @makes(:misaligned) { 0 } else { 4 }
  while if object.is_wide { address % 8 != remainder } else { address % 4 != 0 } { address += 1 }

  var bytes = @bytes_at(object, address)
  bytes.grow_to(address - @message.size, 0)
  @message = bytes + @message
  @addresses[index] = address
}

fn PlainWriter.bytes_at(self, object: Object, address: Int) -> List<u8> {
  if object.kind is some(:text) and object.cells[0] is :raw(text) {
    return le32(text.size) + text + [0]
  }

  var bytes = List<u8>()
  if object.kind is some(kind) and kind is not :table(_) { bytes = le32(object.cells.size) }
  for cell in @ordered_cells(object) {
    bytes.extend(match cell {
      :raw(raw) => raw
      :link(target) if bytes.is_empty() => le32(@addresses[target] - address)  // To the vtable.
      :link(target) => le32(address - bytes.size - @addresses[target])
    })
  }

  bytes
}
