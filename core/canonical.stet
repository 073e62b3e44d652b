// The bytes that a value gets, by FORMAT.md's "The canonical message". Only claims use this. It's
// given a value and no message, so it can't depend on how the value was written.

part proofs/canonical, proofs/listing, proofs/rounds, proofs/vtables

import ./counting
import ./meaning { split }
import ./shapes { Member, Shapes, vtable_shape }
import ./unordered { Collection }

pub spec fn canonical_message(shapes: Shapes, value: [u8]) -> [u8] {
  root = Part { shape: shapes.root, value }
  done = finished(shapes, Progress { waiting: parts_of(shapes, root) })
  with_header(shapes, done.address(root), done.bytes)
}

pub spec fn with_header(shapes: Shapes, root_address: Int, objects: [u8]) -> [u8] {
  size = aligned(objects.size + 4 + shapes.identifier.size, 8)
  header = little_words([size - root_address]) + shapes.identifier
  header + zeros(size - header.size - objects.size) + objects
}

// A value with its shape. Each distinct one becomes one object.
pub spec data Part { shape: Int, value: List<u8> }

// The root, and all that it leads to.
pub spec fn parts_of(shapes: Shapes, root: Part) -> [Part] {
  opaque

  parts_within(shapes, root, weight(shapes, root))
}

spec fn parts_within(shapes: Shapes, root: Part, depth: Int) -> [Part] {
  decreases max(depth, 0)

  if depth <= 0 { return [root] }
  [root] + parts_within(shapes, root, depth - 1).flat_map(each => form_of(shapes, each).targets())
}

// This falls along every link, so it limits their depth.
spec fn weight(shapes: Shapes, each: Part) -> Int {
  if shapes.all.get(each.shape) is some(:vtable) { 0 } else { each.value.size + 1 }
}

// An object's content, before it's known where its links lead.
pub spec data Form {
  vtable: Part? = none,
  before: List<u8> = [],
  links: List<Part> = [],
  after: List<u8> = [],
  order: Collection = :list,
  is_wide: Bool = false,
}

pub spec fn Form.targets(self) -> [Part] {
  if @vtable is some(vtable) { [vtable] + @links } else { @links }
}

pub spec fn form_of(shapes: Shapes, each: Part) -> Form {
  opaque

  shape = shapes.all.get(each.shape) else return Form {}
  match shape {
    :vtable | :text => Form { before: each.value }
    :values(order, item) => {
      numbers = order.sorted(split(each.value).map(bytes => little_endian(bytes)))
      Form { before: packed(numbers, item.size), is_wide: item.is_wide() }
    }
    :links(order, item) => Form {
      links: split(each.value).map(value => Part { shape: item, value }),
      order,
    }
    :table(source) => packing(source.members, cells_in(source.members, split(each.value))).form()
  }
}

// What a table holds for one member.
pub spec type Cell = absent | bytes(List<u8>) | link(Part)

pub spec fn cells_in(members: [Member], fields: [[u8]]) -> [Cell] {
  range_list(0, members.size)
    .map(i => cell_of(members[i], fields.get(i) else [], tag_in(members, fields, members[i])))
}

// `field` is as meaning.field_value spells it.
pub spec fn cell_of(member: Member, field: [u8], tag: Int) -> Cell {
  if field.size == 0 { return :absent }
  match member.storage {
    :value(_) => :bytes(field[1..])
    :link(:always(shape)) => :link(Part { shape, value: field[1..] })
    :link(:by_tag(choices)) => :link(Part { shape: choices.get(tag - 1) else 0, value: field[1..] })
  }
}

pub spec fn tag_in(members: [Member], fields: [[u8]], link: Member) -> Int {
  index = members.find_where(member => member.slot == link.slot - 1) else return 0
  Int((fields.get(index) else []).get(1) else 0)
}

// A table's fields, one after another, and the slots that say where they are.
pub spec data Packing { fields: Form = Form {}, slots: List<u8> = [] }

pub spec fn packing(members: [Member], cells: [Cell]) -> Packing {
  opaque

  claim result.fields.order is :list

  member = members.last() else return Packing {}
  packing(members[..members.size - 1], cells).plus(member, cells.get(members.size - 1) else :absent)
}

pub spec fn Packing.plus(self, member: Member, cell: Cell) -> Packing {
  slots = with_offset(@slots, member.slot, @size())
  is_wide = @fields.is_wide or (member.storage is :value(value) and value.is_wide())
  match cell {
    :absent => self
    :link(target) => Packing { fields: Form { ..@fields, links: @fields.links + [target] }, slots }
    :bytes(bytes) if @fields.links.size == 0 => Packing {
      fields: Form { ..@fields, before: @fields.before + bytes, is_wide },
      slots,
    }
    :bytes(bytes) => Packing {
      fields: Form { ..@fields, after: @fields.after + bytes, is_wide },
      slots,
    }
  }
}

pub spec fn Packing.size(self) -> Int {
  4 + @fields.before.size + 4 * @fields.links.size + @fields.after.size
}

pub spec fn Packing.vtable(self) -> [u8] {
  [
    byte_of(4 + @slots.size, 0),
    byte_of(4 + @slots.size, 1),
    byte_of(@size(), 0),
    byte_of(@size(), 1),
  ] + @slots
}

pub spec fn Packing.form(self) -> Form {
  Form { ..@fields, vtable: Part { shape: vtable_shape, value: @vtable() } }
}

// Sets a slot, and adds empty ones before it if there are too few.
pub spec fn with_offset(slots: [u8], slot: Int, offset: Int) -> [u8] {
  range_list(0, max(slots.size, 2 * slot + 2)).map(i => {
    if i / 2 == slot { byte_of(offset, i % 2) } else { slots.get(i) else 0 }
  })
}

// The end of the message, with the address of each part that's in it.
pub spec data Progress { waiting: List<Part>, bytes: List<u8> = [], placed: List<Placed> = [] }

pub spec data Placed { content: Part, address: Int }

pub spec fn Progress.address(self, wanted: Part) -> Int { address_in(@placed, wanted) }

pub spec fn address_in(placed: [Placed], wanted: Part) -> Int {
  last = placed.last() else return 0
  if last.content == wanted { last.address } else { address_in(placed[..placed.size - 1], wanted) }
}

// Each round writes the parts whose targets have all been written.
pub spec fn finished(shapes: Shapes, progress: Progress) -> Progress {
  opaque

  decreases progress.waiting.size

  next = progress.after_round(shapes)
  if next.waiting.size < progress.waiting.size { finished(shapes, next) } else { progress }
}

pub spec fn Progress.can_write(self, shapes: Shapes, each: Part) -> Bool {
  opaque

  every target in form_of(shapes, each).targets() { not @waiting.has(target) }
}

pub spec fn Progress.round(self, shapes: Shapes) -> [Object] {
  in_order(@waiting.filter(each => @can_write(shapes, each)).map(each => @object(shapes, each)))
}

pub spec fn Progress.after_round(self, shapes: Shapes) -> Progress {
  opaque

  Progress {
    ..@plus(shapes, @round(shapes)),
    waiting: @waiting.filter(each => not @can_write(shapes, each)),
  }
}

pub spec fn Progress.plus(self, shapes: Shapes, objects: [Object]) -> Progress {
  opaque

  last = objects.last() else return self
  earlier = @plus(shapes, objects[..objects.size - 1])
  bytes = last.stored(shapes, earlier.bytes.size) + earlier.bytes
  Progress {
    ..earlier,
    bytes,
    placed: earlier.placed + [Placed { content: last.source, address: bytes.size }],
  }
}

// A part, with the addresses that it links to.
pub spec data Object { source: Part, form: Form, vtable: List<Int>, links: List<Int> }

pub spec fn Progress.object(self, shapes: Shapes, source: Part) -> Object {
  opaque

  claim result.source == source

  form = form_of(shapes, source)
  vtable = if form.vtable is some(target) { [@address(target)] } else { [] }
  Object {
    source,
    form,
    vtable,
    links: form.order.sorted(form.links.map(target => @address(target))),
  }
}

// The three keys. Shapes are numbered in the order of their names.
pub spec fn Object.precedes(self, other: Object) -> Bool {
  if @greatest() != other.greatest() { return @greatest() < other.greatest() }
  if @source.shape != other.source.shape { return @source.shape < other.source.shape }
  @content().less(other.content())
}

pub spec fn Object.greatest(self) -> Int {
  opaque

  greatest_of(@vtable + @links)
}

pub spec fn Object.content(self) -> [u8] {
  opaque

  big_words(@vtable) + @form.before + big_words(@links) + @form.after
}

// Sorts objects, and leaves out repeats.
pub spec fn in_order(objects: [Object]) -> [Object] {
  opaque

  claim result.strictly_sorted((a, b) => a.precedes(b))
  claim every object in result { objects.has(object) }
  claim every object in objects {
    any kept in result { not kept.precedes(object) and not object.precedes(kept) }
  }

  last = objects.last() else return []
  sorted = in_order(objects[..objects.size - 1])
  at = sorted.find_where(object => not object.precedes(last)) else sorted.size
  if at < sorted.size and not last.precedes(sorted[at]) {
    sorted
  } else {
    sorted[..at] + [last] + sorted[at..]
  }
}

// An object's bytes and padding, when `used` bytes come after them.
pub spec fn Object.stored(self, shapes: Shapes, used: Int) -> [u8] {
  opaque

  shape = shapes.all.get(@source.shape) else return []
  count: [Int] = match shape {
    :vtable | :table(_) => []
    :text => [@form.before.size]
    :values(_, item) => [@form.before.size / item.size]
    :links(_, _) => [@links.size]
  }

  size = 4 * count.size + @content().size
  end = used + size + Int(shape is :text)
  address = if @form.is_wide { aligned(end + 4, 8) - 4 } else { aligned(end, 4) }
  first_link = address - 4 * (count.size + @vtable.size) - @form.before.size
  little_words(count)
    + little_words(@vtable.map(target => (1 << 32) + target - address))
    + @form.before
    + little_words(@distances(first_link))
    + @form.after
    + zeros(address - used - size)
}

// A link is its own address minus its target's.
pub spec fn Object.distances(self, first_link: Int) -> [Int] {
  range_list(0, @links.size).map(i => first_link - 4 * i - @links[i])
}

pub spec fn aligned(size: Int, step: Int) -> Int {
  require step > 0

  (size + step - 1) / step * step
}

pub spec fn zeros(count: Int) -> [u8] { range_list(0, count).map(_ => u8(0)) }

pub spec fn greatest_of(numbers: [Int]) -> Int {
  claim result >= 0 and (result == 0 or numbers.has(result))
  claim every number in numbers { number <= result }

  last = numbers.last() else return 0
  max(greatest_of(numbers[..numbers.size - 1]), last)
}

// One of the four bytes of a number, counting from the lowest.
pub spec fn byte_of(number: Int, index: Int) -> u8 {
  shifted = match index {
    0 => number
    1 => number / 0x100
    2 => number / 0x1_0000
    else => number / 0x100_0000
  }

  u8(shifted.floor_mod(256))
}

pub spec fn little_words(numbers: [Int]) -> [u8] {
  opaque

  claim result.size == 4 * numbers.size

  range_list(0, 4 * numbers.size).map(at => byte_of(numbers[at / 4], at % 4))
}

pub spec fn big_words(numbers: [Int]) -> [u8] {
  opaque

  claim result.size == 4 * numbers.size

  range_list(0, 4 * numbers.size).map(at => byte_of(numbers[at / 4], 3 - at % 4))
}

// Little-endian numbers of any size.
pub spec fn packed(numbers: [Int], size: Int) -> [u8] {
  last = numbers.last() else return []
  packed(numbers[..numbers.size - 1], size) + bytes_of(last, size)
}

pub spec fn bytes_of(number: Int, size: Int) -> [u8] {
  decreases max(size, 0)

  if size <= 0 {
    []
  } else {
    [u8(number.floor_mod(256))] + bytes_of(number.floor_div(256), size - 1)
  }
}
