part of pairs

// A field's value, as meaning.field_value spells it.
spec fn field_at(shapes: Shapes, message: [u8], at: Int, member: Member) -> [u8]? {
  if at == absent { some([]) } else { StoredTable { shapes, message, at }.field(member) }
}

spec fn item_count(message: [u8], at: Int) -> Int {
  if at == absent { 0 } else { stored.word_at(message, at) }
}

// All of a valid object is inside its message, and what it links to is valid.
proof fn valid_object_fits(shapes: Shapes, shape: Int, message: [u8], at: Int) {
  require shapes.is_target(shape), is_object(shapes, shape, message, at)

  spec count = item_count(message, at)
  claim match shapes.all[shape] {
    :vtable => false
    :text => at + 4 + count <= message.size
    :values(_, item) => at + 4 + count * item.size <= message.size
    :links(_, item) => at + 4 + 4 * count <= message.size and every i in 0..count {
      meaning.linked_value(shapes, item, message, at + 4 + 4 * i) is not none
    }
    :table(source) => (at == absent or wire.has_vtable(message, at))
      and every member in source.members { field_at(shapes, message, at, member) is not none }
  }
}

// Whether a field that's present is inside its message, and so are its tag and what it links to.
spec fn can_read(member: Member, source: Fields) -> Bool {
  size = source.message.size
  offset = meaning.offset_of(source.slots, member.slot)
  at = source.at + offset
  distance = if member.storage is :link(_) { stored.word_at(source.message, at) } else { 0 }
  if size >= 1 << 31 or (offset != 0 and at + max(member.size, distance) > size) { return false }

  :link(:by_tag(choices)) = member.storage else return true
  tag_offset = meaning.offset_of(source.slots, member.slot - 1)
  if tag_offset == 0 { return offset == 0 }
  tag = source.message.get(source.at + tag_offset) else return false
  offset == 0 or 1 <= tag <= choices.size
}

proof fn valid_field_fits(shapes: Shapes, member: Member, source: Fields) {
  require source.message.size < 1 << 31
  require field_at(shapes, source.message, source.at, member) is not none
  require source.slots
    == if source.at == absent {
      []
    } else {
      StoredTable { shapes, message: source.message, at: source.at }.slots()
    }

  claim can_read(member, source)
}

pub proof fn order_is_ignored(messages: Messages, pair: Pair, index: Int) {
  spec other = messages.swapped()

  claim other.has_index(pair.swapped(), index) == messages.has_index(pair, index)
  claim other.verdict(pair.swapped(), index) == match messages.verdict(pair, index) {
    :depends_on(inner) => Verdict.depends_on(inner.swapped())
    else => messages.verdict(pair, index)
  }

  prove other.has(pair.swapped()) == messages.has(pair)
  if messages.has(pair) {
    prove other.width(pair.swapped()) == messages.width(pair)
    unfold other.verdict(pair.swapped(), index)
    unfold messages.verdict(pair, index)
  }
}

// The comparison overlooks nothing.
pub proof fn agreeing_objects_have_one_value(messages: Messages, pair: Pair) {
  require messages.has(pair)
  require every i in 0..messages.width(pair) { messages.agree(messages.verdict(pair, i)) }
  claim messages.have_one_value(pair)

  match messages.shapes.all[pair.shape] {
    :table(source) => agreeing_tables_have_one_value(messages, pair, source)
    :links(collection, item) => agreeing_links_have_one_value(messages, pair, collection, item)
    :values(collection, item) => agreeing_items_have_one_value(messages, pair, collection, item)
    else => agreeing_texts_have_one_value(messages, pair)
  }
}

proof fn agreeing_collections_have_one_size(messages: Messages, pair: Pair) {
  require messages.has(pair), messages.shapes.all[pair.shape] is not :table(_)
  require every i in 0..messages.width(pair) { messages.agree(messages.verdict(pair, i)) }

  spec first = item_count(messages.first, pair.first)
  spec second = item_count(messages.second, pair.second)
  claim first == second

  if first != second {
    prove messages.verdict(pair, min(first, second)) is :different
  }
}

proof fn agreeing_texts_have_one_value(messages: Messages, pair: Pair) {
  require messages.has(pair), messages.shapes.all[pair.shape] is :text
  require every i in 0..messages.width(pair) { messages.agree(messages.verdict(pair, i)) }
  claim messages.have_one_value(pair)
}

proof fn equal_chunks(a: [u8], b: [u8], size: Int, count: Int) {
  require size >= 1, count >= 0, count * size <= a.size == b.size
  require every i in 0..count {
    a.slice(i * size, i * size + size) == b.slice(i * size, i * size + size)
  }

  decreases count
  claim a[..count * size] == b[..count * size]

  if count > 0 { equal_chunks(a, b, size, count - 1) }
}

proof fn agreeing_items_have_one_value(
  messages: Messages,
  pair: Pair,
  collection: Collection,
  item: InlineType,
) {
  require messages.has(pair), messages.shapes.all[pair.shape] == :values(collection, item)
  require every i in 0..messages.width(pair) { messages.agree(messages.verdict(pair, i)) }
  claim messages.have_one_value(pair)

  valid_object_fits(messages.shapes, pair.shape, messages.first, pair.first)
  valid_object_fits(messages.shapes, pair.shape, messages.second, pair.second)
  agreeing_collections_have_one_size(messages, pair)
  spec count = item_count(messages.first, pair.first)
  spec a = items_at(messages.first, pair.first, item.size)
  spec b = items_at(messages.second, pair.second, item.size)
  if a != b {
    prove messages.width(pair) == count and count > 0
    prove collection is :list
    prove every i in 0..count {
      a.slice(i * item.size, i * item.size + item.size)
        == b.slice(i * item.size, i * item.size + item.size)
    } by {
      prove messages.agree(messages.verdict(pair, i))
    }

    equal_chunks(a, b, item.size, count)
  }
}

proof fn value_of_links(
  shapes: Shapes,
  shape: Int,
  message: [u8],
  at: Int,
  collection: Collection,
  item: ShapeId,
) {
  require shapes.all.get(shape) == :links(collection, item), is_object(shapes, shape, message, at)

  spec items = meaning.linked_items(shapes, item, message, at, item_count(message, at))
  claim value_at(shapes, shape, message, at) == meaning.collection_value(collection, items)
}

proof fn agreeing_links_have_one_value(
  messages: Messages,
  pair: Pair,
  collection: Collection,
  item: ShapeId,
) {
  require messages.has(pair), messages.shapes.all[pair.shape] == :links(collection, item)
  require every i in 0..messages.width(pair) { messages.agree(messages.verdict(pair, i)) }
  claim messages.have_one_value(pair)

  valid_object_fits(messages.shapes, pair.shape, messages.second, pair.second)
  agreeing_collections_have_one_size(messages, pair)
  spec count = item_count(messages.first, pair.first)
  spec a = meaning.linked_items(messages.shapes, item, messages.first, pair.first, count)
  spec b = meaning.linked_items(messages.shapes, item, messages.second, pair.second, count)
  prove messages.width(pair) == count
  prove every i in 0..count { a[i] == b[i] } by {
    prove messages.agree(messages.verdict(pair, i))
    unfold messages.verdict(pair, i)
  }

  prove a == b
  value_of_links(messages.shapes, pair.shape, messages.first, pair.first, collection, item)
  value_of_links(messages.shapes, pair.shape, messages.second, pair.second, collection, item)
}

proof fn agreeing_fields_have_one_value(
  messages: Messages,
  pair: Pair,
  source: TableShape,
  index: Int,
) {
  require messages.has(pair), messages.shapes.is_table(pair.shape, source)
  require every i in 0..source.members.size { messages.agree(messages.verdict(pair, i)) }
  require 0 <= index < source.members.size

  spec member = source.members[index]
  claim field_at(messages.shapes, messages.first, pair.first, member)
    == field_at(messages.shapes, messages.second, pair.second, member)

  valid_object_fits(messages.shapes, pair.shape, messages.first, pair.first)
  valid_object_fits(messages.shapes, pair.shape, messages.second, pair.second)
  spec first = fields_at(messages.first, pair.first)
  spec second = fields_at(messages.second, pair.second)
  prove messages.verdict(pair, member.slot) == compare_fields(member, first, second)
  prove messages.agree(compare_fields(member, first, second))
  if member.storage is :link(:by_tag(_))
      and source.members.find_where(each => each.is_tag_of(member)) is some(at) {
    prove messages.verdict(pair, member.slot - 1)
      == compare_fields(source.members[at], first, second)
    prove held(first, member.slot - 1, 1) == held(second, member.slot - 1, 1)
  }
}

// A table's value is made of its fields' values, and nothing else.
proof fn tables_with_equal_fields(messages: Messages, pair: Pair, source: TableShape) {
  require messages.has(pair), messages.shapes.is_table(pair.shape, source)
  require every member in source.members {
    field_at(messages.shapes, messages.first, pair.first, member)
      == field_at(messages.shapes, messages.second, pair.second, member)
  }

  claim messages.have_one_value(pair)

  spec a = StoredTable { shapes: messages.shapes, message: messages.first, at: pair.first }
  spec b = StoredTable { shapes: messages.shapes, message: messages.second, at: pair.second }
  spec a_linked = meaning.linked_fields(a.shapes, source.members, a.slots(), a.message, a.at)
  spec b_linked = meaning.linked_fields(b.shapes, source.members, b.slots(), b.message, b.at)
  unfold object_value(a.shapes, pair.shape, a.message, a.at)
  unfold object_value(b.shapes, pair.shape, b.message, b.at)
  if pair.first == absent {
    unfold meaning.table_value(source, b.slots(), b.body(), b_linked)
  } else if pair.second == absent {
    unfold meaning.table_value(source, a.slots(), a.body(), a_linked)
  } else {
    stored.valid_table_has_fields(a, pair.shape, source)
    stored.valid_table_has_fields(b, pair.shape, source)
    meaning.equal_fields(source, a.slots(), a.body(), a_linked, b.slots(), b.body(), b_linked)
  }
}

proof fn agreeing_tables_have_one_value(messages: Messages, pair: Pair, source: TableShape) {
  require messages.has(pair), messages.shapes.is_table(pair.shape, source)
  require every i in 0..messages.width(pair) { messages.agree(messages.verdict(pair, i)) }
  claim messages.have_one_value(pair)

  prove every i, member in source.members {
    field_at(messages.shapes, messages.first, pair.first, member)
      == field_at(messages.shapes, messages.second, pair.second, member)
  } by {
    agreeing_fields_have_one_value(messages, pair, source, i)
  }

  tables_with_equal_fields(messages, pair, source)
}
