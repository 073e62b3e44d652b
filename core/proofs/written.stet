// What the writer gives is arranged.

part of arrangement

// Whether a message has the bytes of its value, and so has each of that value's parts where
// canonical.stet puts it.
pub spec fn is_as_written(view: View) -> Bool {
  opaque

  value = meaning.message_value(view.shapes, view.message) else return false
  waiting = parts_of(view.shapes, Part { shape: view.shapes.root, value })
  done = canonical.finished(view.shapes, Progress { waiting })
  view.message == canonical.canonical_message(view.shapes, value)
    and every each in waiting { view.value(spot_of(view, done, each)) == each.value }
}

// Where the objects of such a message are.
pub spec fn written_spots(view: View) -> [Spot] {
  opaque

  waiting = parts_of(view.shapes, view.as_part(view.root()))
  spots_of(view, canonical.written_by(view.shapes, Progress { waiting }))
}

spec fn spots_of(view: View, objects: [Object]) -> [Spot] {
  opaque

  claim result.size == objects.size
  claim every i, spot in result {
    spot == spot_of(view, stacked(view.shapes, objects), objects[objects.size - 1 - i].source)
  }

  all = stacked(view.shapes, objects)
  range_list(0, objects.size).map(i => spot_of(view, all, objects[objects.size - 1 - i].source))
}

// Whether the message ends with these objects, and each has its value there.
spec fn ends_with(view: View, objects: [Object]) -> Bool {
  all = stacked(view.shapes, objects)
  size = view.message.size
  size % 8 == 0
    and size < 1 << 31
    and is_listing(view.shapes, objects)
    and view.message.slice(size - all.bytes.size, size) == all.bytes
    and every object in objects {
      view.value(spot_of(view, all, object.source)) == object.source.value
    }
}

proof fn valid_object_has_room(view: View, spot: Spot) {
  require view.value(spot) is not none
  claim 0 <= spot.at <= view.message.size - 4 and 0 <= spot.shape < view.shapes.all.size
  claim view.shape(spot) is not :vtable or (view.value(spot) else []).size >= 4
}

proof fn sizes_are_aligned(view: View, objects: [Object], count: Int) {
  require 0 <= count <= objects.size
  decreases count
  claim size_of(view.shapes, objects, count) % 4 == 0

  if count > 0 { sizes_are_aligned(view, objects, count - 1) }
}

proof fn listed_object_is_plausible(view: View, objects: [Object], index: Int) {
  require ends_with(view, objects), 0 <= index < objects.size

  spec all = stacked(view.shapes, objects)
  spec object = objects[index]
  spec used = size_of(view.shapes, objects, index)
  spec form = form_of(view.shapes, object.source)
  claim object == all.object(view.shapes, object.source) and is_plausible(view, object, used)
  claim all.address(object.source) == size_of(view.shapes, objects, index + 1)
  claim every target in form.targets() {
    has_source(objects, target) and 4 <= all.address(target) <= used
  }

  unfold is_listing(view.shapes, objects)
  unfold canonical.is_listed(view.shapes, objects, index)
  canonical.links_are_below(view.shapes, objects, index, index)
  canonical.links_are_addresses(view.shapes, all, object.source)
  prove every target in form.targets() {
    has_source(objects, target) and 4 <= all.address(target) <= used
  } by {
    valid_object_has_room(view, spot_of(view, all, target))
  }

  valid_object_has_room(view, spot_of(view, all, object.source))
  unfold all.object(view.shapes, object.source)
  prove every target in form.links { form.targets().has(target) }
  prove Collection.set.equates(object.links, form.links.map(target => all.address(target)))
  prove every address in object.links { 0 <= address <= used }
  unfold form_of(view.shapes, object.source)
}

proof fn listed_object_is_canonical(view: View, objects: [Object], index: Int) {
  require ends_with(view, objects), 0 <= index < objects.size

  spec size = view.message.size
  spec all = stacked(view.shapes, objects)
  spec object = objects[index]
  spec spot = spot_of(view, all, object.source)
  spec next = size - size_of(view.shapes, objects, index)
  claim view.as_part(spot) == object.source and is_as_canonical(view, spot, all, next)

  listed_object_is_plausible(view, objects, index)
  canonical.object_is_stacked(view.shapes, objects, index, objects.size)
  sizes_are_aligned(view, objects, index)
  stored_object_is_written(view, spot.at, object, next)
}

// What's known of the object at `index` in the message's order.
proof fn listed_object_is_in_place(view: View, objects: [Object], index: Int) {
  spec spots = spots_of(view, objects)

  require ends_with(view, objects), 0 <= index < objects.size

  spec all = stacked(view.shapes, objects)
  spec spot = spots[index]
  spec object = objects[objects.size - 1 - index]
  claim is_tidy(view, spot) and is_padded(view, spot, start_of(spots, index + 1, view.message.size))
  claim object_at(view, spot).greatest() == object.greatest()
    and object_at(view, spot).content() == object.content()
    and object_at(view, spot).source.shape == object.source.shape
  claim every target in view.targets(spot) { spots.has(target) }
  claim every target in form_of(view.shapes, object.source).targets() {
    view.targets(spot).has(spot_of(view, all, target))
  }

  spec listed_at = objects.size - 1 - index
  spec next = view.message.size - size_of(view.shapes, objects, listed_at)
  listed_object_is_plausible(view, objects, listed_at)
  listed_object_is_canonical(view, objects, listed_at)
  if listed_at > 0 { listed_object_is_plausible(view, objects, listed_at - 1) }

  written_object_is_in_place(view, spot, all, next)
  every_object_has_a_spot(view, objects)
}

proof fn every_object_has_a_spot(view: View, objects: [Object]) {
  spec spots = spots_of(view, objects)
  claim every i, object in objects {
    spots.has(spot_of(view, stacked(view.shapes, objects), object.source))
  } by {
    prove spots[objects.size - 1 - i] == spot_of(view, stacked(view.shapes, objects), object.source)
  }
}

proof fn listing_is_a_chain(view: View, objects: [Object]) {
  spec size = view.message.size
  spec spots = spots_of(view, objects)
  spec first = size - stacked(view.shapes, objects).bytes.size

  require ends_with(view, objects), objects.size > 0
  require is_padding(view.message, 4 + view.shapes.identifier.size, first, true)

  claim is_chain(view, spots, size)

  prove every i, spot in spots {
    is_tidy(view, spot) and is_padded(view, spot, start_of(spots, i + 1, size))
  } by {
    listed_object_is_in_place(view, objects, i)
  }

  unfold is_listing(view.shapes, objects)
  prove every i in 1..spots.size {
    object_at(view, spots[i]).precedes(object_at(view, spots[i - 1]))
  } by {
    listed_object_is_in_place(view, objects, i)
    listed_object_is_in_place(view, objects, i - 1)
    prove objects[objects.size - 1 - i].precedes(objects[objects.size - i])
  }
}

proof fn listing_is_closed(view: View, objects: [Object], root: Part) {
  spec all = stacked(view.shapes, objects)
  spec spots = spots_of(view, objects)

  require ends_with(view, objects),
    has_source(objects, root),
    view.root() == spot_of(view, all, root)
  require every object in objects {
    object.source == root or any parent in objects {
      form_of(view.shapes, parent.source).targets().has(object.source)
    }
  }

  claim Collection.set.equates(mentioned(view, spots), spots)

  mentioned_are_targets(view, spots)
  prove every i, spot in spots {
    every target in view.targets(spot) { spots.has(target) }
  } by {
    listed_object_is_in_place(view, objects, i)
  }

  prove every i, spot in spots { mentioned(view, spots).has(spot) } by {
    spec source = objects[objects.size - 1 - i].source
    if objects.find_where(parent => form_of(view.shapes, parent.source).targets().has(source))
        is some(found) {
      listed_object_is_in_place(view, objects, objects.size - 1 - found)
      prove view.targets(spots[objects.size - 1 - found]).has(spot)
    }
  }
}

proof fn header_can_be_read(view: View, root_address: Int, objects: [u8]) {
  spec message = view.message
  spec first = message.size - objects.size

  require message == canonical.with_header(view.shapes, root_address, objects),
    message.size < 1 << 31
  require 4 <= root_address <= objects.size, objects.size % 4 == 0

  claim has_header(view) and view.root().at == message.size - root_address
  claim is_padding(message, 4 + view.shapes.identifier.size, first, true)

  words_can_be_read(message, 0, [message.size - root_address])
}

pub proof fn written_message_is_arranged(view: View) {
  require is_as_written(view)
  claim is_arranged(view, written_spots(view))

  spec shapes = view.shapes
  spec root = view.as_part(view.root())
  spec start = Progress { waiting: parts_of(shapes, root) }
  spec done = canonical.finished(shapes, start)
  spec objects = canonical.written_by(shapes, start)
  unfold is_as_written(view)
  prove meaning.message_value(shapes, view.message) == root.value
  prove every each in start.waiting {
    done.address(each) > 0
      and shapes.all.get(each.shape) is some(shape)
      and (shape is not :vtable or each.value.size > 0)
  } by {
    valid_object_has_room(view, spot_of(view, done, each))
  }

  canonical.rounds_give_a_listing(shapes, root)
  canonical.part_has_a_parent(shapes, root)
  prove ends_with(view, objects)
  sizes_are_aligned(view, objects, objects.size)
  canonical.address_gives_the_order(shapes, objects, objects.size, root)
  unfold size_of(shapes, objects, objects.size)
  valid_object_has_room(view, spot_of(view, done, root))
  header_can_be_read(view, done.address(root), done.bytes)
  listing_is_a_chain(view, objects)
  listing_is_closed(view, objects, root)
}
