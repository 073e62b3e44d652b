// What can be told from one tidy object, without looking at values.

part of arrangement

// Whether a table's links follow one another, and lead forward to objects.
spec fn has_links_in_a_row(original: StoredTable, outline: Outline) -> Bool {
  every i, target in outline.links {
    link = original.at + 4 + outline.before + 4 * i
    can_follow(original.message, link)
      and target.at == link + word_at(original.message, link)
      and original.shapes.is_target(target.shape)
  }
}

proof fn fields_are_in_a_row(original: StoredTable, id: Int, shape: TableShape, count: Int) {
  spec members = shape.members
  spec outline = original.outline(members, count)

  require original.shapes.is_table(id, shape), 0 <= count <= members.size
  require 0 <= original.at <= original.message.size - 4
  require every i in 0..count {
    is_tidy_field(original, members[i], original.outline(members, i))
  }

  decreases count

  claim has_links_in_a_row(original, outline)
  claim original.at + 4 + outline.size() <= original.message.size
  claim outline.slot_count <= members.size

  if count > 0 {
    spec member = members[count - 1]
    fields_are_in_a_row(original, id, shape, count - 1)
    stored.one_more_member(original, members, count - 1)
    stored.links_come_together(original, shape, count - 1)
    meaning.target_exists(
      original.shapes,
      id,
      shape,
      member,
      original.slots(),
      original.body(),
      some([]),
    )
  }
}

pub proof fn tidy_object_is_written(view: View, spot: Spot) {
  require is_tidy(view, spot)

  spec object = object_at(view, spot)
  spec outline = view.outline(spot)
  claim 0 <= spot.at and spot.at + 4 <= content_end(view, spot) <= view.message.size
  claim object.form.before.size == outline.before and object.form.after.size == outline.after
  claim is_written_at(view, spot.at, object)
  claim every target in view.targets(spot) { spot.at < target.at <= view.message.size - 4 }
  claim every target in outline.links { view.shapes.is_target(target.shape) }

  if view.shape(spot) is :table(source) {
    fields_are_in_a_row(view.table_at(spot.at), spot.shape, source, source.members.size)
  }
}
