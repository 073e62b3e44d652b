// The objects that a message has, and where they are. Only claims use this.

part proofs/stored

import ./canonical { Cell, Part, packing }
import ./meaning { linked_value, object_value, offset_of }
import ./shapes { Member, Shape, Shapes, TableShape, vtable_shape }
import ./wire

pub spec data StoredTable { shapes: Shapes, message: List<u8>, at: Int }

pub spec fn StoredTable.slots(self) -> [u8] {
  meaning.slots_at(@message, wire.vtable_of(@message, @at)) else []
}

pub spec fn StoredTable.body(self) -> [u8] { @message.slice(@at, @message.size) else [] }

pub spec fn StoredTable.offset(self, member: Member) -> Int { offset_of(@slots(), member.slot) }

pub spec fn StoredTable.target(self, member: Member) -> Int {
  meaning.target_of(member, @slots(), @body())
}

pub spec fn StoredTable.linked(self, member: Member) -> [u8]? {
  linked_value(@shapes, @target(member), @message, @at + @offset(member))
}

pub spec fn StoredTable.field(self, member: Member) -> [u8]? {
  meaning.field_value(member, @slots(), @body(), @linked(member))
}

pub spec fn StoredTable.cell(self, member: Member) -> Cell {
  canonical.cell_of(
    member,
    @field(member) else [],
    meaning.tag_of(member, @slots(), @body()) else 0,
  )
}

pub spec fn StoredTable.cells(self, shape: TableShape) -> [Cell] {
  opaque

  claim result.size == shape.members.size
    and every i, member in shape.members { result[i] == @cell(member) }

  shape.members.map(member => @cell(member))
}

// An object in a message.
pub spec data Spot { at: Int, shape: Int }

// What follows an object's first word: some bytes, its links, and more bytes. For a table, that's
// where its fields would be if they were packed.
pub spec data Outline {
  before: Int = 0,
  links: List<Spot> = [],
  after: Int = 0,
  is_wide: Bool = false,
  slot_count: Int = 0,
}

pub spec fn Outline.size(self) -> Int { @before + 4 * @links.size + @after }

pub spec fn word_at(message: [u8], at: Int) -> Int { Int(message.le32(at) else 0) }

pub spec fn StoredTable.link(self, member: Member) -> Spot {
  link = @at + @offset(member)
  Spot { at: link + word_at(@message, link), shape: @target(member) }
}

pub spec fn StoredTable.outline(self, members: [Member], count: Int) -> Outline {
  opaque

  claim result.before >= 0 and result.after >= 0 and result.slot_count >= 0
  claim result.links.size > 0 or result.after == 0

  member = members.get(count - 1) else return Outline {}
  @extended(@outline(members, count - 1), member)
}

pub spec fn StoredTable.extended(self, outline: Outline, member: Member) -> Outline {
  if @offset(member) == 0 { return outline }
  slot_count = max(outline.slot_count, member.slot + 1)
  :value(value) = member.storage
    else return Outline { ..outline, links: outline.links + [@link(member)], slot_count }

  is_wide = outline.is_wide or value.is_wide()
  if outline.links.size == 0 {
    Outline { ..outline, before: outline.before + member.size, is_wide, slot_count }
  } else {
    Outline { ..outline, after: outline.after + member.size, is_wide, slot_count }
  }
}

// A message under a layout.
pub spec data View { shapes: Shapes, message: List<u8> }

pub spec fn View.follow(self, link: Int, shape: Int) -> Spot {
  Spot { at: link + word_at(@message, link), shape }
}

pub spec fn View.root(self) -> Spot { @follow(0, @shapes.root) }

pub spec fn View.table_at(self, at: Int) -> StoredTable {
  StoredTable { shapes: @shapes, message: @message, at }
}

pub spec fn View.shape(self, spot: Spot) -> Shape { @shapes.all.get(spot.shape) else :vtable }

pub spec fn View.outline(self, spot: Spot) -> Outline {
  opaque

  claim result.before >= 0 and result.after >= 0

  count = word_at(@message, spot.at)
  match @shape(spot) {
    :vtable => Outline { before: Int(@message.le16(spot.at) else 0) }
    :text => Outline { before: count }
    :values(_, item) => Outline { before: count * item.size, is_wide: item.is_wide() }
    :links(_, item) => Outline { links: @items(spot.at, item, count) }
    :table(source) => @table_at(spot.at).outline(source.members, source.members.size)
  }
}

pub spec fn View.items(self, at: Int, item: Int, count: Int) -> [Spot] {
  opaque

  claim result.size == max(count, 0)
  claim every i in 0..count { result[i] == @follow(at + 4 + 4 * i, item) }

  range_list(0, count).map(i => @follow(at + 4 + 4 * i, item))
}

// A table's vtable. Other objects have none.
pub spec fn View.vtables(self, spot: Spot) -> [Spot] {
  if @shape(spot) is not :table(_) { return [] }
  [Spot { at: wire.vtable_of(@message, spot.at), shape: vtable_shape }]
}

pub spec fn View.targets(self, spot: Spot) -> [Spot] { @vtables(spot) + @outline(spot).links }

pub spec fn View.value(self, spot: Spot) -> [u8]? {
  object_value(@shapes, spot.shape, @message, spot.at)
}

pub spec fn View.as_part(self, spot: Spot) -> Part {
  Part { shape: spot.shape, value: @value(spot) else [] }
}

pub spec fn View.as_parts(self, spots: [Spot]) -> [Part] {
  claim result.size == spots.size
  claim every i, spot in spots { result[i] == @as_part(spot) }

  spots.map(spot => @as_part(spot))
}
