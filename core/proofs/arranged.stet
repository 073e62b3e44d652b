// An arranged message is canonical.

part of arrangement

pub proof fn mentioned_are_targets(view: View, spots: [Spot]) {
  decreases spots.size
  claim mentioned(view, spots).has(view.root())
  claim every spot in spots {
    every target in view.targets(spot) { mentioned(view, spots).has(target) }
  }

  claim every each in mentioned(view, spots) {
    each == view.root() or any spot in spots { view.targets(spot).has(each) }
  }

  if spots.size > 0 { mentioned_are_targets(view, spots[..spots.size - 1]) }
}

pub proof fn chain_has(view: View, spots: [Spot], end: Int, index: Int) {
  require is_chain(view, spots, end), 0 <= index < spots.size

  spec spot = spots[index]
  spec next = start_of(spots, index + 1, end)
  claim is_tidy(view, spot) and is_padded(view, spot, next)
  claim 0 <= spot.at and spot.at + 4 <= content_end(view, spot) <= next
  claim index == 0 or object_at(view, spot).precedes(object_at(view, spots[index - 1]))
}

pub proof fn chain_ascends(view: View, spots: [Spot], end: Int, low: Int, high: Int) {
  require is_chain(view, spots, end), 0 <= low <= high <= spots.size
  decreases high
  claim start_of(spots, low, end) + 4 * (high - low) <= start_of(spots, high, end)

  if low < high { chain_ascends(view, spots, end, low, high - 1) }
}

// Which of two objects in a chain comes first shows in their positions.
pub proof fn positions_give_the_order(view: View, spots: [Spot], end: Int, index: Int) {
  require is_chain(view, spots, end), 0 <= index <= spots.size

  spec at = start_of(spots, index, end)
  claim every i, spot in spots {
    (spot.at < at) == (i < index) and (spot.at > at) == (i > index)
  } by {
    if i < index { chain_ascends(view, spots, end, i, index) }
  }
}

proof fn targets_come_later(view: View, spots: [Spot], index: Int) {
  require is_arranged(view, spots), 0 <= index < spots.size
  claim every target in view.targets(spots[index]) {
    any i in index + 1..spots.size { spots[i] == target }
  }

  mentioned_are_targets(view, spots)
  tidy_object_is_written(view, spots[index])
  positions_give_the_order(view, spots, view.message.size, index)
}

pub proof fn parent_comes_earlier(view: View, spots: [Spot], index: Int) {
  require is_arranged(view, spots), 0 <= index < spots.size
  claim spots[index] == view.root()
    or any i in 0..index { view.targets(spots[i]).has(spots[index]) }

  mentioned_are_targets(view, spots)
  positions_give_the_order(view, spots, view.message.size, index)
  if spots.find_where(spot => view.targets(spot).has(spots[index])) is some(parent) {
    tidy_object_is_written(view, spots[parent])
  }
}

proof fn arranged_object_is_stored(view: View, spots: [Spot], index: Int, object: Object) {
  require is_arranged(view, spots), 0 <= index < spots.size
  require are_alike(object_at(view, spots[index]), object)

  spec spot = spots[index]
  spec size = view.message.size
  spec next = start_of(spots, index + 1, size)
  claim 0 <= spot.at < next <= size
    and view.message[spot.at..next] == object.stored(view.shapes, size - next)

  tidy_object_is_written(view, spot)
  targets_come_later(view, spots, index)
  positions_give_the_order(view, spots, size, index + 1)
  prove every target in view.targets(spot) { next <= target.at <= size }
  prove every target in view.outline(spot).links { view.targets(spot).has(target) }
  written_object_is_stored(view, spot.at, object, next)
}

// The objects from `from` on, as canonical.stet would make them, beginning with the last.
spec fn listing(view: View, spots: [Spot], from: Int) -> [Object] {
  opaque

  decreases max(spots.size - from, 0)

  spot = spots.get(from) else return []
  later = listing(view, spots, from + 1)
  later + [stacked(view.shapes, later).object(view.shapes, view.as_part(spot))]
}

spec fn lists_the_rest(view: View, spots: [Spot], from: Int, objects: [Object]) -> Bool {
  all = stacked(view.shapes, objects)
  size = view.message.size
  0 <= from <= spots.size
    and is_listing(view.shapes, objects)
    and view.message.slice(start_of(spots, from, size), size) == all.bytes
    and objects.size == spots.size - from
    and (objects.size == 0 or are_alike(object_at(view, spots[from]), objects[objects.size - 1]))
    and (every object in objects {
      any i in from..spots.size { object.source == view.as_part(spots[i]) }
    })
    and every i in from..spots.size {
      has_its_form(view, spots[i])
        and shows_its_emptiness(view, spots[i])
        and has_source(objects, view.as_part(spots[i]))
        and all.address(view.as_part(spots[i])) == size - spots[i].at
    }
}

proof fn one_more_is_listed(view: View, spots: [Spot], from: Int, later: [Object]) {
  require is_arranged(view, spots),
    0 <= from < spots.size,
    lists_the_rest(view, spots, from + 1, later)

  spec shapes = view.shapes
  spec spot = spots[from]
  spec object = stacked(shapes, later).object(shapes, view.as_part(spot))
  claim lists_the_rest(view, spots, from, later + [object])

  spec size = view.message.size
  spec next = start_of(spots, from + 1, size)
  chain_has(view, spots, size, from)
  targets_come_later(view, spots, from)
  tidy_object_has_its_form(view, spot)
  targets_are_the_forms(view, spot)
  object_is_the_forms(view, spot, stacked(shapes, later))
  arranged_object_is_stored(view, spots, from, object)
  if later.size > 0 { alike_objects_have_one_key(object_at(view, spot), object) }

  canonical.listing_grows(shapes, later, object)
  prove view.message[spot.at..size] == view.message[spot.at..next] + view.message[next..size]
  prove every i in from..spots.size { has_source(later + [object], view.as_part(spots[i])) }
}

proof fn rest_is_listed(view: View, spots: [Spot], from: Int) {
  require is_arranged(view, spots), 0 <= from <= spots.size
  decreases spots.size - from
  claim lists_the_rest(view, spots, from, listing(view, spots, from))

  if from < spots.size {
    rest_is_listed(view, spots, from + 1)
    one_more_is_listed(view, spots, from, listing(view, spots, from + 1))
  }
}

proof fn object_is_a_part(view: View, spots: [Spot], index: Int) {
  require is_arranged(view, spots), 0 <= index < spots.size
  require every spot in spots { has_its_form(view, spot) }
  decreases index
  claim parts_of(view.shapes, view.as_part(view.root())).has(view.as_part(spots[index]))

  canonical.parts_are_closed(view.shapes, view.as_part(view.root()))
  parent_comes_earlier(view, spots, index)
  if spots[..index].find_where(spot => view.targets(spot).has(spots[index])) is some(parent) {
    object_is_a_part(view, spots, parent)
    targets_are_the_forms(view, spots[parent])
  }
}

proof fn parts_are_objects(view: View, spots: [Spot]) {
  require is_arranged(view, spots), every spot in spots { has_its_form(view, spot) }

  spec parts = view.as_parts(spots)
  claim every each in parts_of(view.shapes, view.as_part(view.root())) { parts.has(each) }

  mentioned_are_targets(view, spots)
  prove every i, each in parts {
    every target in form_of(view.shapes, each).targets() { parts.has(target) }
  } by {
    targets_are_the_forms(view, spots[i])
  }

  canonical.parts_are_least(view.shapes, view.as_part(view.root()), parts)
}

proof fn header_is_written(view: View, first: Int) {
  spec message = view.message
  spec header_size = 4 + view.shapes.identifier.size

  require has_header(view), is_padding(message, header_size, first, true)

  claim message
    == canonical.with_header(view.shapes, message.size - view.root().at, message[first..])
}

pub proof fn arranged_message_is_canonical(view: View, spots: [Spot]) {
  require is_arranged(view, spots)
  claim meaning.message_value(view.shapes, view.message) is some(value)
    and view.message == canonical.canonical_message(view.shapes, value)

  spec shapes = view.shapes
  spec objects = listing(view, spots, 0)
  spec parts = parts_of(shapes, view.as_part(view.root()))
  rest_is_listed(view, spots, 0)
  mentioned_are_targets(view, spots)
  prove spots.has(view.root())
  parts_are_objects(view, spots)
  prove every i, spot in spots { parts.has(view.as_part(spot)) } by {
    object_is_a_part(view, spots, i)
  }

  prove every each in parts { has_source(objects, each) }
  canonical.listing_is_what_rounds_give(shapes, objects, parts)

  header_is_written(view, spots[0].at)
}
