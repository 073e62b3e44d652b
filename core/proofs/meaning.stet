part of meaning

// The spelling of a collection's value loses nothing, and adds nothing.
pub proof fn collections_are_spelled_faithfully(collection: Collection, a: [[u8]], b: [[u8]]) {
  claim collection.equates(a, b)
    == (collection_value(collection, a.map(item => some(item)))
      == collection_value(collection, b.map(item => some(item))))

  prove a.map(item => some(item)).map(item => item else []) == a
  prove b.map(item => some(item)).map(item => item else []) == b

  items_can_be_split(collection, a.map(item => some(item)))
  order_is_forgotten(a, b)
}

proof fn order_is_forgotten(a: [[u8]], b: [[u8]]) {
  claim Collection.bag.equates(a, b) == (in_order(a) == in_order(b))
  claim Collection.set.equates(a, b) == (in_order(a).deduped() == in_order(b).deduped())

  if is_permutation(a, b) {
    permutation_sorted(in_order(a), in_order(b), (x, y) => x.less(y))
  }

  dedup_leaves_a_set(a)
  dedup_leaves_a_set(b)
  sets_have_one_order(a, b, in_order(a).deduped(), in_order(b).deduped())
}

proof fn dedup_leaves_a_set(values: [[u8]]) {
  claim in_order(values).deduped().strictly_sorted((x, y) => x.less(y))
  claim Collection.set.equates(in_order(values).deduped(), values)

  prove Collection.set.equates(in_order(values), values)
}

proof fn sets_have_one_order(a: [[u8]], b: [[u8]], a_set: [[u8]], b_set: [[u8]]) {
  require Collection.set.equates(a_set, a), a_set.strictly_sorted((x, y) => x.less(y))
  require Collection.set.equates(b_set, b), b_set.strictly_sorted((x, y) => x.less(y))
  claim Collection.set.equates(a, b) == (a_set == b_set)

  if Collection.set.equates(a, b) { same_members_sorted(a_set, b_set, (x, y) => x.less(y)) }
}

proof fn split_undoes_joined(values: [[u8]]) {
  claim split(joined(values)) == values

  if values.size > 0 {
    split_undoes_framed(values[0], joined(values[1..]))
    split_undoes_joined(values[1..])
  }
}

proof fn split_undoes_framed(value: [u8], rest: [u8]) {
  claim split(framed(value) + rest) == [value] + split(rest)

  if value.size > 0 { split_undoes_framed(value[1..], rest) }
}

// A collection's value gives its items back.
pub proof fn items_can_be_split(collection: Collection, items: [[u8]?]) {
  claim if collection_value(collection, items) is some(value) {
    collection.equates(split(value), items.map(item => item else []))
      and (value.size == 0) == (items.size == 0)
  }

  spec values = items.map(item => item else [])
  split_undoes_joined(values)
  dedup_leaves_a_set(values)
}

// A table's gives each of its fields back, so tables that differ in one have different values.
pub proof fn fields_can_be_split(source: TableShape, slots: [u8], body: [u8], linked: [[u8]?]) {
  require linked.size == source.members.size
  claim if table_value(source, slots, body, linked) is some(value) {
    every i, member in source.members {
      field_value(member, slots, body, linked[i]) == some(split(value).get(i) else [])
    }
  }

  split_undoes_joined(field_values(source, slots, body, linked).map(field => field else []))
}

// Collections whose items stand for equal ones have one value.
pub proof fn equal_items(collection: Collection, a: [Int], b: [Int], value: fn(Int) -> [u8]?) {
  require collection.equates(a, b)
  claim collection_value(collection, a.map(value)) == collection_value(collection, b.map(value))

  spec a_values = a.map(value).map(item => item else [])
  spec b_values = b.map(value).map(item => item else [])
  permutation_map(a, b, value)
  permutation_map(a.map(value), b.map(value), item => item else [])
  prove a.map(value).any(item => item is none) == b.map(value).any(item => item is none)
  prove collection.equates(a_values, b_values)
  order_is_forgotten(a_values, b_values)
}

pub proof fn fields_have_values(source: TableShape, slots: [u8], body: [u8], linked: [[u8]?]) {
  require linked.size == source.members.size
  claim (table_value(source, slots, body, linked) is not none)
    == (has_only_known_slots(source, slots) and every i, member in source.members {
      field_value(member, slots, body, linked[i]) is not none
    })
}

pub proof fn equal_fields(
  source: TableShape,
  a_slots: [u8],
  a: [u8],
  a_linked: [[u8]?],
  b_slots: [u8],
  b: [u8],
  b_linked: [[u8]?],
) {
  require a_linked.size == b_linked.size == source.members.size
  require has_only_known_slots(source, a_slots), has_only_known_slots(source, b_slots)
  require every i, member in source.members {
    field_value(member, a_slots, a, a_linked[i]) == field_value(member, b_slots, b, b_linked[i])
  }

  claim table_value(source, a_slots, a, a_linked) == table_value(source, b_slots, b, b_linked)

  prove field_values(source, a_slots, a, a_linked) == field_values(source, b_slots, b, b_linked)
}

pub proof fn target_exists(
  shapes: Shapes,
  shape: Int,
  source: TableShape,
  member: Member,
  slots: [u8],
  body: [u8],
  linked: [u8]?,
) {
  require shapes.is_table(shape, source), source.members.has(member)
  require field_value(member, slots, body, linked) is not none
  claim if member.storage is :link(_) and offset_of(slots, member.slot) > 0 {
    shapes.is_target(target_of(member, slots, body)) and linked is not none
  }
}

pub proof fn table_without_fields(source: TableShape, slots: [u8], body: [u8], linked: [[u8]?]) {
  claim if (every member in source.members { offset_of(slots, member.slot) == 0 })
      and table_value(source, slots, body, linked) is some(value) {
    value.size == 0
  }
}

// An object that has a value keeps it when bytes are put before the message.
pub proof fn prefix_is_ignored(shapes: Shapes, shape: Int, tail: [u8], message: [u8], at: Int) {
  spec skip = message.size - tail.size

  require skip >= 0,
    message[skip..] == tail,
    at >= 0,
    object_value(shapes, shape, tail, at) is not none
  decreases (max(tail.size - at, 0), 1)

  claim object_value(shapes, shape, message, skip + at) == object_value(shapes, shape, tail, at)

  match shapes.all[shape] {
    :vtable => prove vtable_at(message, skip + at) == vtable_at(tail, at)
    :text => prove items_at(message, skip + at, 1) == items_at(tail, at, 1)
    :values(_, item) => prove items_at(message, skip + at, item.size) == items_at(tail, at, item.size)
    :links(collection, item) => {
      spec count = Int(tail.load_le32(at))
      spec items = linked_items(shapes, item, tail, at, count)
      prove every i in 0..count {
        linked_items(shapes, item, message, skip + at, count)[i] == items[i]
      } by {
        prefix_keeps_links(shapes, item, tail, message, at + 4 + 4 * i)
      }
    }
    :table(source) => {
      spec slots = slots_at(tail, wire.vtable_of(tail, at)) else []
      spec short = linked_fields(shapes, source.members, slots, tail, at)
      spec long = linked_fields(shapes, source.members, slots, message, skip + at)
      fields_have_values(source, slots, tail[at..], short)
      prove every i, member in source.members {
        field_value(member, slots, tail[at..], long[i])
          == field_value(member, slots, tail[at..], short[i])
      } by {
        prefix_keeps_links(
          shapes,
          target_of(member, slots, tail[at..]),
          tail,
          message,
          at + offset_of(slots, member.slot),
        )
      }

      equal_fields(source, slots, tail[at..], short, slots, tail[at..], long)
    }
  }
}

proof fn prefix_keeps_links(shapes: Shapes, shape: Int, tail: [u8], message: [u8], at: Int) {
  spec skip = message.size - tail.size

  require skip >= 0, message[skip..] == tail, at >= 0
  decreases (max(tail.size - at, 0), 0)

  claim if linked_value(shapes, shape, tail, at) is some(value) {
    linked_value(shapes, shape, message, skip + at) == value
  }

  if linked_value(shapes, shape, tail, at) is not none {
    prefix_is_ignored(shapes, shape, tail, message, at + tail.load_le32(at))
  }
}
