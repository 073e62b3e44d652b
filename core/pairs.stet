// Compares an object in one canonical message with an object in another, one index at a time. An
// index is a table's slot, or an item's position.
//
// In canonical messages, a field that's present never holds its default, equal values in place have
// equal bytes, and equal bags and sets have their items in the same order.

part proofs/pairs

import ./absence { Absence }
import ./inline_type { InlineType }
import ./meaning { message_value, object_value }
import ./shapes { Member, ShapeId, Shapes, TableShape }
import ./stored { StoredTable }
import ./unordered { Collection }
import ./wire { Fields }

pub data Messages { shapes: read Shapes, first: [u8], second: [u8] }

// Where two objects of one shape are. Either may be `absent`, if its field then means an empty one.
pub data Pair { shape: ShapeId, first: u32, second: u32 }

// A message begins with a link, so no object is there.
const absent: u32 = 0

pub type Verdict = same | different | depends_on(Pair)

pub spec fn Messages.are_valid(self) -> Bool {
  message_value(@shapes, @first) is not none and message_value(@shapes, @second) is not none
}

// Whether both objects are valid, and at least one is present.
pub spec fn Messages.has(self, pair: Pair) -> Bool {
  @shapes.is_target(pair.shape)
    and (pair.first != absent or pair.second != absent)
    and is_object(@shapes, pair.shape, @first, pair.first)
    and is_object(@shapes, pair.shape, @second, pair.second)
}

pub spec fn is_object(shapes: Shapes, shape: Int, message: [u8], at: Int) -> Bool {
  0 <= at <= message.size - 4
    and message.size < 1 << 31
    and value_at(shapes, shape, message, at) is not none
}

pub spec fn value_at(shapes: Shapes, shape: Int, message: [u8], at: Int) -> [u8]? {
  if at == absent { some([]) } else { object_value(shapes, shape, message, at) }
}

pub spec fn Messages.have_one_value(self, pair: Pair) -> Bool {
  value_at(@shapes, pair.shape, @first, pair.first)
    == value_at(@shapes, pair.shape, @second, pair.second)
}

// This falls along every link, since links lead forward.
pub spec fn Messages.bytes_after(self, pair: Pair) -> Int {
  (if pair.first == absent { 0 } else { max(@first.size - pair.first, 0) })
    + if pair.second == absent { 0 } else { max(@second.size - pair.second, 0) }
}

pub spec fn Messages.swapped(self) -> Messages {
  Messages { ..self, first: @second, second: @first }
}

pub spec fn Pair.swapped(self) -> Pair { Pair { ..self, first: @second, second: @first } }

// Whether `compare` is called for this index.
pub spec fn Messages.has_index(self, pair: Pair, index: Int) -> Bool {
  opaque

  claim if result { @has(pair) and 0 <= index < 1 << 31 }

  @has(pair) and 0 <= index < @width(pair)
}

// What `compare` returns, for any index.
pub spec fn Messages.verdict(self, pair: Pair, index: Int) -> Verdict {
  opaque

  claim if result is :depends_on(inner) { @has(inner) and @bytes_after(inner) < @bytes_after(pair) }

  if @has(pair) and 0 <= index < @width(pair) { @compare(pair, index) } else { :same }
}

// Whether a verdict is `:same`, or depends on two objects whose values are equal.
pub spec fn Messages.agree(self, verdict: Verdict) -> Bool {
  match verdict {
    :same => true
    :different => false
    :depends_on(inner) => @have_one_value(inner)
  }
}

pub fn Messages.roots(self) -> Pair {
  proved require @are_valid()
  claim never panics
  claim @has(result)
  claim @have_one_value(result)
    == (message_value(@shapes, @first) == message_value(@shapes, @second))

  Pair { shape: @shapes.root, first: follow(@first, 0), second: follow(@second, 0) }
}

// Returns how many indexes have to be compared.
pub fn Messages.width(self, pair: Pair) -> Size {
  proved require @has(pair)
  claim never panics
  claim result < 1 << 31

  proof valid_object_fits(@shapes, pair.shape, @first, pair.first)
  proof valid_object_fits(@shapes, pair.shape, @second, pair.second)
  match @shapes.all[pair.shape] {
    :table(source) => source.slots.size
    :links(_, _) => @item_width(pair)
    :values(_, item) => if @have_same_items(pair, item.size) { 0 } else { @item_width(pair) }
    :text => if @have_same_items(pair, 1) { 0 } else { @item_width(pair) }
    :vtable => panic("no link leads to a vtable")
  }
}

// The items that both collections have, and the first that only one has.
fn Messages.item_width(self, pair: Pair) -> Size {
  first = count_at(@first, pair.first)
  second = count_at(@second, pair.second)
  min(first, second) + Int(first != second)
}

fn Messages.have_same_items(self, pair: Pair, item_size: Size) -> Bool {
  items_at(@first, pair.first, item_size) == items_at(@second, pair.second, item_size)
}

pub fn Messages.compare(self, pair: Pair, index: Size) -> Verdict {
  proved require @has(pair) and index < @width(pair)
  claim never panics
  claim if result is :depends_on(inner) { @has(inner) and @bytes_after(inner) < @bytes_after(pair) }

  proof valid_object_fits(@shapes, pair.shape, @first, pair.first)
  proof valid_object_fits(@shapes, pair.shape, @second, pair.second)
  match @shapes.all[pair.shape] {
    :table(source) => {
      member = source.members[source.slots[index]]
      first = fields_at(@first, pair.first)
      second = fields_at(@second, pair.second)
      proof valid_field_fits(@shapes, member, first)
      proof valid_field_fits(@shapes, member, second)
      compare_fields(member, first, second)
    }
    _ if index >= min(count_at(@first, pair.first), count_at(@second, pair.second)) => :different
    :links(_, item) => :depends_on(Pair {
      shape: item,
      first: follow(@first, pair.first + 4 + 4 * index),
      second: follow(@second, pair.second + 4 + 4 * index),
    })
    :values(:list, item) => compare_bytes(
      items_at(@first, pair.first, item.size).chunk(index, item.size),
      items_at(@second, pair.second, item.size).chunk(index, item.size),
    )
    else => :different  // It has an index only if it differs, and it doesn't matter at which.
  }
}

fn compare_bytes(first: [u8], second: [u8]) -> Verdict {
  if first == second { :same } else { :different }
}

fn compare_fields(member: Member, first: Fields, second: Fields) -> Verdict {
  proved require can_read(member, first) and can_read(member, second)
  claim never panics

  slot = member.slot
  match member.storage {
    :value(value) => compare_bytes(held(first, slot, value.size), held(second, slot, value.size))
    :link(:always(shape)) => {
      pair = Pair { shape, first: linked(first, slot), second: linked(second, slot) }
      if pair.first == absent and pair.second == absent { return :same }
      has_both = pair.first != absent and pair.second != absent
      if has_both or means_empty(member.absence) { :depends_on(pair) } else { :different }
    }
    :link(:by_tag(choices)) => {
      // If the choices differ, the tag's own slot has already said so.
      tag = held(first, slot - 1, 1)
      if tag != held(second, slot - 1, 1) or first.offset(slot) == 0 { return :same }
      :depends_on(Pair {
        shape: choices[tag[0] - 1],
        first: linked(first, slot),
        second: linked(second, slot),
      })
    }
  }
}

fn means_empty(absence: Absence) -> Bool {
  absence is :empty_table or (absence is :content(default) and default.is_empty())
}

// Returns the bytes of a field that's stored in place, or no bytes if it's absent.
fn held(source: Fields, slot: Size, size: Size) -> [u8] {
  at = source.at + source.offset(slot)
  if at == source.at { [] } else { source.message[at..at + size] }
}

fn linked(source: Fields, slot: Size) -> u32 {
  offset = source.offset(slot)
  if offset == 0 { absent } else { follow(source.message, source.at + offset) }
}

fn follow(message: [u8], at: Size) -> u32 { u32(at + message.load_le32(at)) }

fn count_at(message: [u8], at: Size) -> Size {
  if at == absent { 0 } else { message.load_le32(at) }
}

fn items_at(message: [u8], at: Size, item_size: Size) -> [u8] {
  message[at + 4..at + 4 + count_at(message, at) * item_size]
}

fn fields_at(message: [u8], at: Size) -> Fields {
  if at == absent { return Fields { message, at, vtable_at: 0, slots: [] } }
  wire.fields(message, at) catch _ { panic("a canonical message is valid") }
}
