// A table is tidy exactly when it's packed as canonical.stet would pack its value.

part of arrangement

// Whether each cell has the size that its member takes.
spec fn suit(cells: [Cell], members: [Member]) -> Bool {
  cells.size == members.size and every i, member in members {
    match cells[i] {
      :absent => true
      :bytes(bytes) => member.storage is :value(_) and bytes.size == member.size
      :link(_) => member.storage is :link(_)
    }
  }
}

proof fn offset_is_set(slots: [u8], slot: Int, offset: Int, other: Int) {
  require slot >= 0, other >= 0, 0 <= offset < 1 << 16, slots.size % 2 == 0

  spec changed = canonical.with_offset(slots, slot, offset)
  claim offset_of(changed, other) == if other == slot { offset } else { offset_of(slots, other) }
}

proof fn slots_are_packed(shape: TableShape, cells: [Cell], count: Int) {
  spec members = shape.members
  spec packed = packing(members[..count], cells)

  require suit(cells, members), 0 <= count <= members.size
  decreases count

  claim packed.size() <= 4 + members[..count].sum(member => member.size)
  claim packed.slots.size % 2 == 0 and packed.slots.size <= 2 * members.size
  claim every i, member in members {
    offset_of(packed.slots, member.slot)
      == if i < count and cells[i] is not :absent { packing(members[..i], cells).size() } else { 0 }
  }

  if count > 0 {
    spec earlier = packing(members[..count - 1], cells)
    slots_are_packed(shape, cells, count - 1)
    prove every i, member in members {
      offset_of(packed.slots, member.slot)
        == if i == count - 1 and cells[i] is not :absent {
          earlier.size()
        } else {
          offset_of(earlier.slots, member.slot)
        }
    } by {
      offset_is_set(earlier.slots, members[count - 1].slot, earlier.size(), member.slot)
    }
  }
}

proof fn slots_are_equal(shape: TableShape, a: [u8], b: [u8]) {
  require a.size == b.size <= 2 * shape.members.size, a.size % 2 == 0
  require every member in shape.members { offset_of(a, member.slot) == offset_of(b, member.slot) }
  claim a == b

  pigeonhole_in_range(shape.members, member => Int(member.slot), 0, shape.members.size)
  prove every at in 0..a.size { a[at] == b[at] } by {
    prove any member in shape.members { member.slot == at / 2 }
  }
}

// Whether a cell has what the table holds for a member that it has, and nothing for one it lacks.
spec fn is_held(view: View, at: Int, member: Member, cell: Cell) -> Bool {
  original = view.table_at(at)
  offset = original.offset(member)
  match cell {
    :absent => offset == 0
    :bytes(bytes) => offset > 0
      and member.storage is :value(_)
      and meaning.held_value(member, offset, original.body(), none) == bytes
    :link(target) => {
      offset > 0
        and member.storage is :link(_)
        and can_follow(view.message, at + offset)
        and view.value(original.link(member)) is not none
        and view.as_part(original.link(member)) == target
    }
  }
}

// A valid field's cell is absent only if the field is, or holds its default.
proof fn cell_is_held(view: View, at: Int, member: Member) {
  spec original = view.table_at(at)
  spec offset = original.offset(member)
  spec cell = original.cell(member)
  spec held = meaning.held_value(member, offset, original.body(), original.linked(member))

  require 0 <= at <= view.message.size, original.field(member) is not none

  claim (cell is :absent) == (offset == 0 or meaning.is_default(member.absence, held else []))
  claim if offset == 0 or cell is not :absent { is_held(view, at, member, cell) }
  claim if cell is :bytes(bytes) { bytes.size == member.size }
}

proof fn outline_is_packed(view: View, at: Int, shape: TableShape, cells: [Cell], count: Int) {
  spec members = shape.members
  spec original = view.table_at(at)
  spec outline = original.outline(members, count)
  spec packed = packing(members[..count], cells)

  require suit(cells, members), 0 <= count <= members.size
  require every i, member in members { is_held(view, at, member, cells[i]) }
  decreases count

  claim packed.fields.before.size == outline.before and packed.fields.after.size == outline.after
  claim packed.fields.links == view.as_parts(outline.links) and packed.size() == 4 + outline.size()
  claim packed.fields.is_wide == outline.is_wide and packed.slots.size == 2 * outline.slot_count

  if count > 0 {
    outline_is_packed(view, at, shape, cells, count - 1)
    canonical.one_more_cell(members, cells, count - 1)
  }
}

// Whether the bytes around a table's links are those of a packing.
spec fn has_packed_bytes(message: [u8], at: Int, packed: Packing) -> Bool {
  appears_at(message, packed.fields.before, at + 4)
    and appears_at(message, packed.fields.after, at + packed.size() - packed.fields.after.size)
}

spec fn has_cell_bytes(message: [u8], at: Int, cell: Cell) -> Bool {
  cell is not :bytes(bytes) or appears_at(message, bytes, at)
}

proof fn bytes_are_packed(view: View, at: Int, shape: TableShape, cells: [Cell], count: Int) {
  spec members = shape.members
  spec message = view.message
  spec packed = packing(members[..count], cells)

  require suit(cells, members), 0 <= count <= members.size
  require every i, member in members { is_held(view, at, member, cells[i]) }
  require 0 <= at, at + packed.size() <= message.size
  decreases count

  claim has_packed_bytes(message, at, packed) == every i in 0..count {
    has_cell_bytes(message, at + packing(members[..i], cells).size(), cells[i])
  }

  if count > 0 {
    bytes_are_packed(view, at, shape, cells, count - 1)
    outline_is_packed(view, at, shape, cells, count - 1)
    stored.links_come_together(view.table_at(at), shape, count - 1)
  }
}

// Whether an object's start shows truly if it's a default. That's only in doubt for a table, which
// may have fields that all hold their own defaults.
spec fn shows_its_emptiness(view: View, spot: Spot) -> Bool {
  view.value(spot) is some(value)
    and (view.shape(spot) is not :table(_)
      or value.size > 0
      or view.table_at(spot.at).slots().size == 0)
}

proof fn start_shows_a_default(view: View, spot: Spot, absence: Absence) {
  spec value = view.value(spot) else []
  spec is_kept = looks_kept(view.message, spot.at, absence)

  require 0 <= spot.shape < 1 << 32, shapes.can_link_to(view.shapes.all, u32(spot.shape), absence)
  require view.value(spot) is not none

  claim is_kept or meaning.is_default(absence, value)
  claim if is_kept and shows_its_emptiness(view, spot) { not meaning.is_default(absence, value) }

  spec message = view.message
  match view.shape(spot) {
    :values(collection, item) => {}
    :table(source) => {
      spec original = view.table_at(spot.at)
      spec linked =
        meaning.linked_fields(view.shapes, source.members, original.slots(), message, spot.at)
      meaning.table_without_fields(source, original.slots(), original.body(), linked)
    }
    else => {}
  }
}

proof fn tidy_field_is_held(
  view: View,
  spot: Spot,
  shape: TableShape,
  member: Member,
  earlier: Outline,
) {
  spec original = view.table_at(spot.at)
  spec cell = original.cell(member)

  require view.shapes.is_table(spot.shape, shape), shape.members.has(member)
  require 0 <= spot.at <= view.message.size, is_tidy_field(original, member, earlier)
  require if member.storage is :link(_) and original.offset(member) > 0 {
    shows_its_emptiness(view, original.link(member))
  }

  claim original.field(member) is not none and is_held(view, spot.at, member, cell)
  claim has_cell_bytes(view.message, spot.at + 4 + earlier.size(), cell)
  claim cell is :absent or original.offset(member) == 4 + earlier.size()
  claim if cell is :bytes(bytes) { bytes.size == member.size }

  if member.storage is :link(_) and original.offset(member) > 0 {
    start_shows_a_default(view, original.link(member), member.absence)
  }
}

// Whether a table's bytes, links and vtable are those of a packing.
spec fn is_packed_as(view: View, at: Int, outline: Outline, packed: Packing) -> Bool {
  has_packed_bytes(view.message, at, packed)
    and packed.fields.before.size == outline.before
    and packed.fields.after.size == outline.after
    and packed.fields.links == view.as_parts(outline.links)
    and packed.fields.is_wide == outline.is_wide
    and meaning.vtable_at(view.message, wire.vtable_of(view.message, at)) == packed.vtable()
}

proof fn tidy_table_is_packed(view: View, spot: Spot, shape: TableShape) {
  spec members = shape.members
  spec original = view.table_at(spot.at)
  spec outline = original.outline(members, members.size)
  spec cells = original.cells(shape)

  require view.shapes.is_table(spot.shape, shape), is_tidy_table(original, members)
  require every target in outline.links { shows_its_emptiness(view, target) }

  claim view.value(spot) is not none
  claim is_packed_as(view, spot.at, outline, packing(members, cells))

  fields_are_in_a_row(original, spot.shape, shape, members.size)
  stored.present_links_are_outlined(original, members, members.size)
  prove every i, member in members {
    original.field(member) is not none
      and is_held(view, spot.at, member, cells[i])
      and has_cell_bytes(view.message, spot.at + 4 + original.outline(members, i).size(), cells[i])
      and (cells[i] is :absent
        or original.offset(member) == 4 + original.outline(members, i).size())
      and (cells[i] is not :bytes(bytes) or bytes.size == member.size)
  } by {
    tidy_field_is_held(view, spot, shape, member, original.outline(members, i))
  }

  stored.valid_table_has_fields(original, spot.shape, shape)
  prove every i in 0..members.size {
    packing(members[..i], cells).size() == 4 + original.outline(members, i).size()
  }

  outline_is_packed(view, spot.at, shape, cells, members.size)
  bytes_are_packed(view, spot.at, shape, cells, members.size)
  slots_are_packed(shape, cells, members.size)
  slots_are_equal(shape, original.slots(), packing(members, cells).slots)
}
