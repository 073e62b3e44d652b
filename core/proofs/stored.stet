part of stored

pub proof fn valid_table_has_fields(original: StoredTable, id: Int, shape: TableShape) {
  require original.shapes.is_table(id, shape), 0 <= original.at <= original.message.size - 4
  claim (object_value(original.shapes, id, original.message, original.at) is not none)
    == (wire.has_vtable(original.message, original.at)
      and meaning.has_only_known_slots(shape, original.slots())
      and every member in shape.members { original.field(member) is not none })

  spec linked = meaning.linked_fields(
    original.shapes,
    shape.members,
    original.slots(),
    original.message,
    original.at,
  )
  meaning.fields_have_values(shape, original.slots(), original.body(), linked)
}

// The cells that the message has are those that its value gives.
pub proof fn cells_come_from_the_value(
  original: StoredTable,
  id: Int,
  shape: TableShape,
  value: [u8],
) {
  require original.shapes.is_table(id, shape),
    object_value(original.shapes, id, original.message, original.at) == value
  claim canonical.form_of(original.shapes, Part { shape: id, value })
    == packing(shape.members, original.cells(shape)).form()

  spec fields = meaning.split(value)
  prove 0 <= original.at <= original.message.size - 4
  spec linked = meaning.linked_fields(
    original.shapes,
    shape.members,
    original.slots(),
    original.message,
    original.at,
  )
  meaning.fields_can_be_split(shape, original.slots(), original.body(), linked)
  prove every i, member in shape.members { original.field(member) == some(fields.get(i) else []) }
  prove every i, member in shape.members {
    canonical.cells_in(shape.members, fields)[i] == original.cell(member)
  } by {
    if member.storage is :link(:by_tag(_))
        and shape.members.find_where(each => each.slot == member.slot - 1) is some(index) {
      prove shape.members[index].is_tag_of(member)
      prove canonical.tag_in(shape.members, fields, member)
        == (meaning.tag_of(member, original.slots(), original.body()) else 0)
    }
  }

  prove canonical.cells_in(shape.members, fields) == original.cells(shape)
}

pub proof fn one_more_member(original: StoredTable, members: [Member], index: Int) {
  require 0 <= index < members.size
  claim original.outline(members, index + 1)
    == original.extended(original.outline(members, index), members[index])
}

// No link comes after a value that follows a link.
pub proof fn links_come_together(original: StoredTable, shape: TableShape, count: Int) {
  spec outline = original.outline(shape.members, count)

  require 0 <= count <= shape.members.size
  decreases count

  claim outline.links.size == 0
    or (count > 0
      and shape.members[count - 1].storage.group() >= if outline.after > 0 { 2 } else { 1 })

  if count > 0 { links_come_together(original, shape, count - 1) }
}

pub proof fn present_links_are_outlined(original: StoredTable, members: [Member], count: Int) {
  require 0 <= count <= members.size
  decreases count
  claim every i in 0..count {
    if members[i].storage is :link(_) and original.offset(members[i]) > 0 {
      original.outline(members, count).links.has(original.link(members[i]))
    }
  }

  if count > 0 { present_links_are_outlined(original, members, count - 1) }
}
