// A slow and strict reader of any bytes. It follows FORMAT.md and NOTES.md, and calls nothing of
// the package's, so it has its own opinion on which messages to refuse.

import onespelling { Field, Kind }
import ./model { Blueprint, Value, is_link, item_of, size_of, slot_of }

// Returns a message's meaning, as Blueprint.meaning does, or none if it should be refused.
pub fn decode(blueprint: Blueprint, message: [u8]) -> Value? {
  var reader = PlainReader { blueprint, message }
  value = reader.root() catch _ { return none }
  blueprint.meaning(blueprint.root(), value)
}

// Returns what a valid message's objects add up to, over all the types that they're read as.
pub fn total_size(blueprint: Blueprint, message: [u8]) -> Size {
  var reader = PlainReader { blueprint, message }
  _ = reader.root()
  reader.sizes.values().sum(parts => parts.values().sum())
}

type Refused {}

fn ensure(holds: Bool) fails Refused {
  if not holds { fail Refused {} }
}

type Part = object(Int) | extra_slots(Int)

type PlainReader {
  blueprint: read Blueprint,
  message: [u8],
  // For each type, the size of each part that has been read as it, by where that part begins.
  sizes: Map<Text, Map<Part, Int>> = Map(),
}

fn PlainReader.bytes(self, at: Int, size: Int) -> List<u8> fails Refused {
  ensure(0 <= at and at + size <= @message.size)
  copy @message[at..at + size]
}

fn PlainReader.number(self, at: Int, size: Int) -> Int fails Refused {
  var number = 0
  for byte in @bytes(at, size).reversed() { number = 256 * number + byte }
  number
}

fn PlainReader.count_part(edit self, kind: Kind, part: Part, size: Int) fails Refused {
  edit parts = @sizes.get_or_insert("{kind}", Map())
  parts[part] = size
  ensure(parts.values().sum() <= @message.size)
}

fn PlainReader.root(edit self) -> Value fails Refused {
  if @blueprint.identifier is some(identifier) { ensure(@bytes(4, 4) == identifier.bytes) }
  @value(0, @blueprint.root())
}

fn PlainReader.value(edit self, at: Int, kind: Kind) -> Value fails Refused {
  if not is_link(kind) { return :bytes(@bytes(at, size_of(kind))) }

  object = at + @number(at, 4)
  ensure(object > at)
  if kind is :table(name) { return @table(object, kind, @blueprint.fields(name)) }

  count = @number(object, 4)
  item = item_of(kind) else {
    ensure(@number(object + 4 + count, 1) == 0)
    @count_part(kind, :object(object), count)
    return :bytes(@bytes(object + 4, count))
  }

  @count_part(kind, :object(object), count * size_of(item))
  :items(List.filled_by(count, index => @value(object + 4 + index * size_of(item), item)))
}

fn PlainReader.table(edit self, at: Int, kind: Kind, fields: [Field]) -> Value fails Refused {
  distance = @number(at, 4)
  vtable = at - if distance < 1 << 31 { distance } else { distance - (1 << 32) }
  vtable_size = @number(vtable, 2)
  ensure(vtable_size >= 4 and vtable_size % 2 == 0 and vtable + vtable_size <= @message.size)

  known = fields.size + fields.count(field => field.kind is :union(_))
  var offsets = List.filled_by(vtable_size / 2 - 2, slot => @number(vtable + 4 + 2 * slot, 2))
  offsets.grow_to(known, 0)
  ensure(offsets[known..].all(offset => offset == 0))
  @count_part(kind, :extra_slots(vtable), 2 * (offsets.size - known))

  var values = List<Value?>(), size = 4
  for index, field in fields {
    slot = slot_of(fields, index)
    var tag = 0
    if field.kind is :union(names) {
      if offsets[slot - 1] != 0 {
        tag = @number(at + offsets[slot - 1], 1)
        size += 1
      }

      ensure(tag <= names.size and (tag == 0) == (offsets[slot] == 0))
    }

    if offsets[slot] == 0 {
      ensure(field.if_absent is not :refuse)
      values.push(none)
      continue
    }

    size += size_of(field.kind)
    values.push(match field.kind {
      :union(names) => Value.choice(u8(tag), @value(at + offsets[slot], :table(names[tag - 1])))
      else => @value(at + offsets[slot], field.kind)
    })
  }

  @count_part(kind, :object(at), size)
  :fields(values)
}
