// Compares an object in one canonical message with an object in another, one index at a time. An
// index is a table's slot, or an item's position.
//
// In canonical messages, a field that's present never holds its default, equal values in place have
// equal bytes, and equal bags and sets have their items in the same order.

import ./absence { Absence }
import ./shapes { Member, ShapeId, Shapes }
import ./wire { Fields }

pub data Messages { shapes: read Shapes, first: [u8], second: [u8] }

// Where two objects of one shape are. Either may be `absent`, if its field then means an empty one.
pub data Pair { shape: ShapeId, first: u32, second: u32 }

// A message begins with a link, so no object is there.
const absent: u32 = 0

pub type Verdict = same | different | depends_on(Pair)

pub fn Messages.roots(self) -> Pair {
  Pair { shape: @shapes.root, first: follow(@first, 0), second: follow(@second, 0) }
}

// Returns how many indexes have to be compared.
pub fn Messages.width(self, pair: Pair) -> Size {
  match @shapes.all[pair.shape] {
    :table(source) => source.slots.size
    :links(_, _) => @item_width(pair)
    :values(_, item) => if @have_same_items(pair, item.size) { 0 } else { @item_width(pair) }
    :text => if @have_same_items(pair, 1) { 0 } else { @item_width(pair) }
    :vtable => panic("no link leads to a vtable")
  }
}

// The items that both collections have, and the first that only one has.
fn Messages.item_width(self, pair: Pair) -> Size {
  first = count_at(@first, pair.first)
  second = count_at(@second, pair.second)
  min(first, second) + Int(first != second)
}

fn Messages.have_same_items(self, pair: Pair, item_size: Size) -> Bool {
  items_at(@first, pair.first, item_size) == items_at(@second, pair.second, item_size)
}

pub fn Messages.compare(self, pair: Pair, index: Size) -> Verdict {
  match @shapes.all[pair.shape] {
    :table(source) => compare_fields(
      source.members[source.slots[index].member],
      fields_at(@first, pair.first),
      fields_at(@second, pair.second),
    )
    _ if index >= min(count_at(@first, pair.first), count_at(@second, pair.second)) => :different
    :links(_, item) => :depends_on(Pair {
      shape: item,
      first: follow(@first, pair.first + 4 + 4 * index),
      second: follow(@second, pair.second + 4 + 4 * index),
    })
    :values(:list, item) => compare_bytes(
      items_at(@first, pair.first, item.size).chunk(index, item.size),
      items_at(@second, pair.second, item.size).chunk(index, item.size),
    )
    else => :different  // It has an index only if it differs, and it doesn't matter at which.
  }
}

fn compare_bytes(first: [u8], second: [u8]) -> Verdict {
  if first == second { :same } else { :different }
}

fn compare_fields(member: Member, first: Fields, second: Fields) -> Verdict {
  slot = member.slot
  match member.storage {
    :value(value) => compare_bytes(held(first, slot, value.size), held(second, slot, value.size))
    :link(:always(shape)) => {
      pair = Pair { shape, first: linked(first, slot), second: linked(second, slot) }
      if pair.first == absent and pair.second == absent { return :same }
      has_both = pair.first != absent and pair.second != absent
      if has_both or means_empty(member.absence) { :depends_on(pair) } else { :different }
    }
    :link(:by_tag(choices)) => {
      // If the choices differ, the tag's own slot has already said so.
      tag = held(first, slot - 1, 1)
      if tag != held(second, slot - 1, 1) or first.offset(slot) == 0 { return :same }
      :depends_on(Pair {
        shape: choices[tag[0] - 1],
        first: linked(first, slot),
        second: linked(second, slot),
      })
    }
  }
}

fn means_empty(absence: Absence) -> Bool {
  absence is :empty_table or (absence is :content(default) and default.is_empty())
}

// Returns the bytes of a field that's stored in place, or no bytes if it's absent.
fn held(source: Fields, slot: Size, size: Size) -> [u8] {
  at = source.at + source.offset(slot)
  if at == source.at { [] } else { source.message[at..at + size] }
}

fn linked(source: Fields, slot: Size) -> u32 {
  offset = source.offset(slot)
  if offset == 0 { absent } else { follow(source.message, source.at + offset) }
}

fn follow(message: [u8], at: Size) -> u32 { u32(at + message.load_le32(at)) }

fn count_at(message: [u8], at: Size) -> Size {
  if at == absent { 0 } else { message.load_le32(at) }
}

fn items_at(message: [u8], at: Size, item_size: Size) -> [u8] {
  message[at + 4..at + 4 + count_at(message, at) * item_size]
}

fn fields_at(message: [u8], at: Size) -> Fields {
  if at == absent { return Fields { message, at, vtable_at: 0, slots: [] } }
  wire.fields(message, at) catch _ { panic("a canonical message is valid") }
}
