// What value a message holds, by FORMAT.md's "Any message". Only claims use this, and it calls none
// of the code that they judge.
//
// A value is spelled as a string of bytes, so that two values of one type are equal exactly when
// those strings are. It's none where the message is damaged or has something that the layout lacks.

part proofs/meaning

import ./absence { Absence }
import ./inline_type { InlineType }
import ./shapes { Member, Shapes, TableShape }
import ./unordered { Collection }
import ./wire

pub spec fn message_value(shapes: Shapes, message: [u8]) -> [u8]? {
  if message.size >= 1 << 31 or not appears_at(message, shapes.identifier, 4) { return none }
  linked_value(shapes, shapes.root, message, 0)
}

// The value of the object that the link at `at` leads to.
pub spec fn linked_value(shapes: Shapes, shape: Int, message: [u8], at: Int) -> [u8]? {
  decreases (max(message.size - at, 0), 0, 0)

  distance = try message.le32(at)
  if distance == 0 or at + distance + 4 > message.size { return none }
  object_value(shapes, shape, message, at + distance)
}

pub spec fn object_value(shapes: Shapes, shape: Int, message: [u8], at: Int) -> [u8]? {
  opaque

  decreases (max(message.size - at, 0), 2, 0)

  found = try shapes.all.get(shape)
  match found {
    :vtable => vtable_at(message, at)
    :text => {
      text = try items_at(message, at, 1)
      if message.get(at + 4 + text.size) == 0 { text } else { none }
    }
    :values(collection, item) => {
      values = try items_at(message, at, item.size)
      collection_value(collection, plain_items(item, values))
    }
    :links(collection, item) => {
      links = try items_at(message, at, 4)
      collection_value(collection, linked_items(shapes, item, message, at, links.size / 4))
    }
    :table(source) => {
      if not 0 <= at <= message.size - 4 { return none }
      slots = try slots_at(message, wire.vtable_of(message, at))
      table_value(
        source,
        slots,
        message[at..],
        linked_fields(shapes, source.members, slots, message, at),
      )
    }
  }
}

pub spec fn items_at(message: [u8], at: Int, item_size: Int) -> [u8]? {
  count = try message.le32(at)
  message.slice(at + 4, at + 4 + count * item_size)
}

pub spec fn vtable_at(message: [u8], at: Int) -> [u8]? {
  size = try message.le16(at)
  if size < 4 or size % 2 != 0 { none } else { message.slice(at, at + size) }
}

pub spec fn slots_at(message: [u8], at: Int) -> [u8]? {
  vtable = try vtable_at(message, at)
  slots_in(vtable)
}

pub spec fn slots_in(vtable: [u8]) -> [u8] { vtable.slice(4, vtable.size) else [] }

pub spec fn plain_items(item: InlineType, values: [u8]) -> [[u8]?] {
  range_list(0, values.size / item.size).map(i => {
    some(item.plain_form(values.slice(i * item.size, i * item.size + item.size) else []))
  })
}

pub spec fn linked_items(shapes: Shapes, item: Int, message: [u8], at: Int, count: Int) -> [[u8]?] {
  decreases (max(message.size - at, 0), 1, max(count, 0))
  claim result.size == max(count, 0)
  claim every i in 0..count {
    result[i] == linked_value(shapes, item, message, at + 4 + 4 * i)
  }

  if count <= 0 { return [] }
  last = linked_value(shapes, item, message, at + 4 * count)
  linked_items(shapes, item, message, at, count - 1) + [last]
}

// For each member, what it leads to if it's a link that's present.
pub spec fn linked_fields(
  shapes: Shapes,
  members: [Member],
  slots: [u8],
  message: [u8],
  at: Int,
) -> [[u8]?] {
  require 0 <= at <= message.size
  decreases (max(message.size - at, 0), 1, members.size)
  claim result.size == members.size
  claim every i, member in members {
    result[i] == linked_value(
      shapes,
      target_of(member, slots, message[at..]),
      message,
      at + offset_of(slots, member.slot),
    )
  }

  member = members.last() else return []
  target = target_of(member, slots, message[at..])
  last = linked_value(shapes, target, message, at + offset_of(slots, member.slot))
  linked_fields(shapes, members[..members.size - 1], slots, message, at) + [last]
}

pub spec fn collection_value(collection: Collection, items: [[u8]?]) -> [u8]? {
  opaque

  if items.any(item => item is none) { return none }
  values = items.map(item => item else [])
  match collection {
    :list => joined(values)
    :bag => joined(in_order(values))
    :set => joined(in_order(values).deduped())
  }
}

// `body` begins with the table's first byte.
pub spec fn table_value(source: TableShape, slots: [u8], body: [u8], linked: [[u8]?]) -> [u8]? {
  opaque

  fields = field_values(source, slots, body, linked)
  if not has_only_known_slots(source, slots) or fields.any(field => field is none) { return none }
  values = fields.map(field => field else [])
  if values.all(value => value.size == 0) { some([]) } else { joined(values) }
}

pub spec fn has_only_known_slots(source: TableShape, slots: [u8]) -> Bool {
  every i in 2 * source.members.size..slots.size { slots[i] == 0 }
}

pub spec fn field_values(source: TableShape, slots: [u8], body: [u8], linked: [[u8]?]) -> [[u8]?] {
  claim result.size == source.members.size
  claim every i, member in source.members {
    result[i] == field_value(member, slots, body, linked.get(i) else none)
  }

  range_list(0, source.members.size).map(i => {
    field_value(source.members[i], slots, body, linked.get(i) else none)
  })
}

// This is empty if the field is absent or holds what absence means, and otherwise a 1 and its
// value.
pub spec fn field_value(member: Member, slots: [u8], body: [u8], linked: [u8]?) -> [u8]? {
  offset = offset_of(slots, member.slot)
  if member.storage is :link(:by_tag(choices)) {
    tag = try tag_of(member, slots, body)
    if tag > choices.size or (tag == 0) != (offset == 0) { return none }
  }

  if offset == 0 {
    return if member.absence is :refused { none } else { some([]) }
  }

  value = try held_value(member, offset, body, linked)
  if is_default(member.absence, value) { some([]) } else { some([1] + value) }
}

pub spec fn held_value(member: Member, offset: Int, body: [u8], linked: [u8]?) -> [u8]? {
  :value(kind) = member.storage else return linked
  bytes = try body.slice(offset, offset + kind.size)
  kind.plain_form(bytes)
}

pub spec fn is_default(absence: Absence, value: [u8]) -> Bool {
  match absence {
    :unset | :refused => false
    :content(default) => value == default
    :empty_table => value.size == 0
  }
}

pub spec fn offset_of(slots: [u8], slot: Int) -> Int { Int(slots.le16(2 * slot) else 0) }

pub spec fn tag_of(member: Member, slots: [u8], body: [u8]) -> u8? {
  offset = offset_of(slots, member.slot - 1)
  if offset == 0 { 0 } else { body.get(offset) }
}

// The shape that a member links to, or -1.
pub spec fn target_of(member: Member, slots: [u8], body: [u8]) -> Int {
  match member.storage {
    :value(_) => -1
    :link(:always(shape)) => Int(shape)
    :link(:by_tag(choices)) => {
      tag = Int(tag_of(member, slots, body) else 0)
      if 1 <= tag <= choices.size { Int(choices[tag - 1]) } else { -1 }
    }
  }
}

// Returns the items of a collection's value, or the fields of a table's that isn't empty.
pub spec fn split(value: [u8]) -> [[u8]] {
  opaque

  claim every item in result { item.size < value.size }

  if value.size == 0 { return [] }
  if value[0] == 0 { return [[]] + split(value[1..]) }
  if value.size == 1 { return [] }
  rest = split(value[2..])
  if rest.size == 0 { [] } else { [[value[1]] + rest[0]] + rest[1..] }
}

spec fn joined(values: [[u8]]) -> [u8] {
  if values.size == 0 { [] } else { framed(values[0]) + joined(values[1..]) }
}

// Marks where a string ends, by putting a 1 before each of its bytes and a 0 after the last.
spec fn framed(value: [u8]) -> [u8] {
  claim result.size > 0

  if value.size == 0 { [0] } else { [1, value[0]] + framed(value[1..]) }
}

// Any order would do here.
spec fn in_order(values: [[u8]]) -> [[u8]] {
  claim is_permutation(result, values) and result.sorted((a, b) => a.less(b))

  last = values.last() else return []
  sorted = in_order(values[..values.size - 1])
  at = sorted.find_where(value => last.less(value)) else sorted.size
  sorted[..at] + [last] + sorted[at..]
}
