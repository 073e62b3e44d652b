// Encodes a value as some other program might, with a random choice wherever the format leaves one.

import onespelling { Field, Kind }
import random { Rng }
import ./model { Blueprint, Value, is_link, item_of, scalars_of, size_of, slot_of, slots_for }

pub fn encode_freely(blueprint: Blueprint, value: Value, seed: u64) -> List<u8> {
  var writer = FreeWriter { blueprint, rng: random.new(seed) }
  root = writer.cell(blueprint.root(), value)
  _ = writer.add([root, :raw(copy (blueprint.identifier else "").bytes)])
  writer.message
}

// A link is to an address, which is a distance from the end of the message.
type Cell = raw(List<u8>) | link(Int)

type FreeWriter {
  blueprint: read Blueprint,
  rng: Rng,
  message: List<u8> = [],
  written: List<(Kind, Value, Int)> = [],
  spare_defaults: Int = 50,  // An empty table can hold another, so there has to be a limit.
}

fn FreeWriter.junk(edit self) -> List<u8> {
  size = if @rng.chance(0.5) { 0 } else { @rng.below(9) }
  @rng.bytes(size)
}

// Returns the numbers below `count`, in any order.
fn FreeWriter.any_order(edit self, count: Size) -> List<Int> {
  var order = List.filled_by(count, index => index)
  @rng.shuffle(edit order)
  order
}

// Puts the cells at the front of the message, and returns their address.
fn FreeWriter.add(edit self, cells: [Cell]) -> Int {
  @message = @junk() + @message
  for cell in reverse cells {
    bytes: List<u8> = match cell {
      :raw(raw) => raw
      :link(target) => le32(@message.size + 4 - target)
    }

    @message = bytes + @message
  }

  @message.size
}

fn le32(number: Int) -> List<u8> { u32.wrap(number).le_bytes().list() }

fn FreeWriter.cell(edit self, kind: Kind, value: Value) -> Cell {
  if not is_link(kind) {
    :bytes(bytes) = value else panic("a value in place is bytes")
    return :raw(@respell(kind, bytes))
  }

  earlier = @written.last_where(each => each.0 == kind and each.1 == value).map(each => each.2)
  if earlier is some(address) and @rng.chance(0.5) { return :link(address) }

  address = match (kind, value) {
    (:table(name), :fields(values)) => @add_table(@blueprint.fields(name), values)
    (_, :items(items)) => @add_collection(kind, items)
    (_, :bytes(text)) => @add([:raw(le32(text.size) + text + [0])])
    else => panic("the value isn't of its kind")
  }

  @written.push((kind, value, address))
  :link(address)
}

// Fills a value's padding with junk, and writes a true bool as any byte but 0.
fn FreeWriter.respell(edit self, kind: Kind, plain: [u8]) -> List<u8> {
  var bytes = @rng.bytes(plain.size)
  for (at, scalar) in scalars_of(kind) {
    for index in at..at + size_of(scalar) { bytes[index] = plain[index] }
    if scalar is :bool and plain[at] == 1 { bytes[at] = u8(@rng.between(1, 255)) }
  }

  bytes
}

fn FreeWriter.add_collection(edit self, kind: Kind, given: [Value]) -> Int {
  item = item_of(kind) else panic("only a collection has items")
  var items = given.list()
  if kind is :set(_) and @rng.choice(given) is some(repeat) and @rng.chance(0.3) {
    items.push(repeat)
  }

  if kind is not :list(_) { @rng.shuffle(edit items) }

  var cells = List.filled(items.size + 1, Cell.raw(le32(items.size)))
  for index in @any_order(items.size) { cells[index + 1] = @cell(item, items[index]) }
  @add(cells)
}

fn FreeWriter.add_table(edit self, fields: [Field], values: [Value?]) -> Int {
  var slots = List<(Int, Cell)>()
  for index in @any_order(fields.size) {
    if (values[index] else @explicit_default(fields[index])) is some(value) {
      for (slot, kind, held) in slots_for(fields, index, value) {
        slots.push((slot, @cell(kind, held)))
      }
    } else if fields[index].kind is :union(_) and @rng.chance(0.5) {
      slots.push((slot_of(fields, index) - 1, :raw([0])))
    }
  }

  @add_slots(slots)
}

fn FreeWriter.explicit_default(edit self, field: Field) -> Value? {
  if @spare_defaults == 0 or @rng.chance(0.7) { return none }
  @spare_defaults -= 1
  @blueprint.default_of(field)
}

fn FreeWriter.add_slots(edit self, slots: [(Int, Cell)]) -> Int {
  slot_count = (slots.map(((slot, _)) => slot + 1).max() else 0) + @rng.below(3)
  var vtable = List.filled(4 + 2 * slot_count, u8(0)), body = List<Cell>(), size = 4
  for index in @any_order(slots.size) {
    (slot, cell) = slots[index]
    gap = @junk()
    vtable.store_le16(4 + 2 * slot, u16(size + gap.size))
    size += gap.size + if cell is :raw(raw) { raw.size } else { 4 }
    body.extend([:raw(gap), cell])
  }

  vtable.store_le16(0, u16(vtable.size))
  vtable.store_le16(2, u16(size))

  // The vtable goes just before the table or just after it.
  if @rng.chance(0.5) {
    @add(List<Cell>.filled(1, :raw(vtable + le32(vtable.size))) + body) - vtable.size
  } else {
    @add(List<Cell>.filled(1, :raw(le32(-size))) + body + [:raw(vtable)])
  }
}
