part of canonical

// The depth that `parts_of` searches to is enough.
pub proof fn parts_are_closed(shapes: Shapes, root: Part) {
  claim parts_of(shapes, root).has(root)
  claim every each in parts_of(shapes, root) {
    every target in form_of(shapes, each).targets() { parts_of(shapes, root).has(target) }
  } by {
    spec depth = weight(shapes, root)
    deeper_parts_are_lighter(shapes, root, depth, each)
    if depth > 0 { targets_are_one_deeper(shapes, root, depth - 1, each) }
  }
}

proof fn targets_are_one_deeper(shapes: Shapes, root: Part, depth: Int, each: Part) {
  require depth >= 0
  claim if parts_within(shapes, root, depth).has(each) {
    every target in form_of(shapes, each).targets() {
      parts_within(shapes, root, depth + 1).has(target)
    }
  }
}

proof fn deeper_parts_are_lighter(shapes: Shapes, root: Part, depth: Int, each: Part) {
  require depth >= 0, parts_within(shapes, root, depth).has(each)
  decreases depth
  claim weight(shapes, each) <= weight(shapes, root) - depth
    or (depth > 0 and parts_within(shapes, root, depth - 1).has(each))

  if depth > 0 and each != root {
    spec found = parts_within(shapes, root, depth - 1)
      .first_where(other => form_of(shapes, other).targets().has(each))
    prove found is not none
    if found is some(parent) {
      deeper_parts_are_lighter(shapes, root, depth - 1, parent)
      targets_are_lighter(shapes, parent)
      if depth > 1 { targets_are_one_deeper(shapes, root, depth - 2, parent) }
    }
  }
}

proof fn targets_are_lighter(shapes: Shapes, each: Part) {
  claim every target in form_of(shapes, each).targets() {
    weight(shapes, target) < weight(shapes, each)
  }

  if shapes.all.get(each.shape) is some(:table(source)) {
    spec cells = cells_in(source.members, split(each.value))

    links_are_cells(source.members, cells)
  }
}

pub proof fn links_are_cells(members: [Member], cells: [Cell]) {
  claim every target in packing(members, cells).fields.links { cells.has(:link(target)) }
  claim every i in 0..min(members.size, cells.size) {
    cells[i] is not :link(target) or packing(members, cells).fields.links.has(target)
  }

  if members.size > 0 { links_are_cells(members[..members.size - 1], cells) }
}

// A list that has the root, and all that its parts link to, has every part.
pub proof fn parts_are_least(shapes: Shapes, root: Part, closed: [Part]) {
  require closed.has(root)
  require every each in closed {
    every target in form_of(shapes, each).targets() { closed.has(target) }
  }

  claim every each in parts_of(shapes, root) { closed.has(each) }

  nearer_parts_are_least(shapes, root, closed, weight(shapes, root))
}

proof fn nearer_parts_are_least(shapes: Shapes, root: Part, closed: [Part], depth: Int) {
  require closed.has(root)
  require every each in closed {
    every target in form_of(shapes, each).targets() { closed.has(target) }
  }

  decreases max(depth, 0)
  claim every each in parts_within(shapes, root, depth) { closed.has(each) }

  if depth > 0 { nearer_parts_are_least(shapes, root, closed, depth - 1) }
}

pub proof fn words_are_little(bytes: [u8], numbers: [Int]) {
  require bytes.size == 4 * numbers.size,
    every i, number in numbers { bytes.load_le32(4 * i) == number }
  claim bytes == little_words(numbers)
}

pub proof fn words_are_big(bytes: [u8], numbers: [Int]) {
  require bytes.size == 4 * numbers.size,
    every i, number in numbers { bytes.load_be32(4 * i) == number }
  claim bytes == big_words(numbers)
}

pub proof fn number_has_its_bytes(bytes: [u8]) {
  claim bytes_of(little_endian(bytes), bytes.size) == bytes

  if bytes.size > 0 { number_has_its_bytes(bytes[1..]) }
}

pub proof fn numbers_have_their_bytes(values: [u8], size: Int, count: Int) {
  require size >= 1, 0 <= count <= values.size / size
  decreases count
  claim packed(unordered.numbers_in(values, size)[..count], size) == values[..count * size]

  if count > 0 {
    numbers_have_their_bytes(values, size, count - 1)
    number_has_its_bytes(values[(count - 1) * size..(count - 1) * size + size])
  }
}

pub proof fn empty_value_has_no_targets(shapes: Shapes, each: Part) {
  spec form = form_of(shapes, each)
  claim if each.value.size == 0 { form.links.size == 0 }
  claim if each.value.size == 0 and form.vtable is not none {
    form.before.size == 0 and form.after.size == 0 and form.order is :list
  }

  if each.value.size == 0 and shapes.all.get(each.shape) is some(:table(source)) {
    absent_cells_take_no_room(source.members, cells_in(source.members, split(each.value)))
  }
}

pub proof fn empty_table_has_no_slots(shapes: Shapes, each: Part) {
  claim if each.value.size == 0 and form_of(shapes, each).vtable is some(vtable) {
    vtable.value == [4, 0, 4, 0]
  }

  if each.value.size == 0 and shapes.all.get(each.shape) is some(:table(source)) {
    absent_cells_take_no_room(source.members, cells_in(source.members, split(each.value)))
  }
}

proof fn absent_cells_take_no_room(members: [Member], cells: [Cell]) {
  require every cell in cells { cell is :absent }
  claim packing(members, cells) == Packing {}

  if members.size > 0 {
    absent_cells_take_no_room(members[..members.size - 1], cells)
  }
}

pub proof fn one_more_cell(members: [Member], cells: [Cell], index: Int) {
  require 0 <= index < members.size == cells.size
  claim packing(members[..index + 1], cells)
    == packing(members[..index], cells).plus(members[index], cells[index])
}

pub proof fn forms_suit_their_shapes(shapes: Shapes, each: Part) {
  require 0 <= each.shape < shapes.all.size

  spec form = form_of(shapes, each)
  claim form.order
    == if shapes.all[each.shape] is :links(order, _) { order } else { Collection.list }
  claim shapes.all[each.shape] is :table(_) or form.after.size == 0
  claim shapes.all[each.shape] is not :links(_, _) or form.before.size == 0
}

// Whether each object is the same as the one before it, or comes after that.
pub spec fn ascend(objects: [Object]) -> Bool {
  every i in 1..objects.size {
    objects[i - 1] == objects[i] or objects[i - 1].precedes(objects[i])
  }
}

pub proof fn distinct_objects_ascend(objects: [Object]) {
  require ascend(objects)

  spec distinct = objects.deduped()
  claim distinct.strictly_sorted((a, b) => a.precedes(b)) and distinct.last() == objects.last()
  claim Collection.set.equates(distinct, objects)

  if objects.size > 0 { distinct_objects_ascend(objects[..objects.size - 1]) }
}

// There's only one way to put a round's objects in order.
pub proof fn sorts_agree(given: [Object], sorted: [Object]) {
  require ascend(sorted), Collection.set.equates(given, sorted)
  claim in_order(given) == sorted.deduped()

  distinct_objects_ascend(sorted)
  prove every object in given { in_order(given).has(object) } by {
    if in_order(given).first_where(kept => not kept.precedes(object) and not object.precedes(kept))
        is some(kept) {
      prove sorted.deduped().has(kept) and sorted.deduped().has(object)
    }
  }

  prove Collection.set.equates(in_order(given), sorted.deduped())
  same_members_sorted(in_order(given), sorted.deduped(), (a, b) => a.precedes(b))
}

pub proof fn sorted_objects_are_the_round(shapes: Shapes, progress: Progress, objects: [Object]) {
  require ascend(objects)
  require every each in progress.waiting {
    if progress.can_write(shapes, each) { objects.has(progress.object(shapes, each)) }
  }

  require every object in objects {
    object == progress.object(shapes, object.source)
      and progress.waiting.has(object.source)
      and progress.can_write(shapes, object.source)
  }

  claim progress.round(shapes) == objects.deduped()

  spec ready = progress.waiting.filter(each => progress.can_write(shapes, each))
  sorts_agree(ready.map(each => progress.object(shapes, each)), objects)
}

pub proof fn other_addresses_stay(
  shapes: Shapes,
  progress: Progress,
  objects: [Object],
  other: Part,
) {
  claim if objects.all(object => object.source != other) {
    progress.plus(shapes, objects).address(other) == progress.address(other)
  }

  if objects.size > 0 {
    other_addresses_stay(shapes, progress, objects[..objects.size - 1], other)
  }
}

pub proof fn a_round_changes_no_outcome(shapes: Shapes, progress: Progress) {
  claim finished(shapes, progress.after_round(shapes)) == finished(shapes, progress)

  if progress.after_round(shapes).waiting.size == progress.waiting.size {
    prove progress.round(shapes).size == 0
  }
}
