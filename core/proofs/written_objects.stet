// An object that has the bytes which canonical.stet gives its value is tidy.

part of arrangement

proof fn words_can_be_read(message: [u8], at: Int, numbers: [Int]) {
  require appears_at(message, little_words(numbers), at),
    every number in numbers { 0 <= number < 1 << 32 }
  claim every i, number in numbers { word_at(message, at + 4 * i) == number }
}

proof fn stored_object_is_written(view: View, at: Int, object: Object, next: Int) {
  spec message = view.message

  require is_plausible(view, object, message.size - next),
    message.size % 8 == 0,
    message.size < 1 << 31
  require message.slice(at, next) == object.stored(view.shapes, message.size - next), next % 4 == 0

  claim is_written_at(view, at, object) and is_padded_as(view, at, object, next)

  spec words = first_words(view, at, object)
  spec start = at + 4 * words.size
  spec links_at = start + object.form.before.size
  spec links_end = links_at + 4 * object.links.size
  spec end = links_end + object.form.after.size
  spec distances = object.distances(message.size - links_at)
  stored_has_pieces(view, at, object, next)
  prove message[end..next] == canonical.zeros(next - end)
  words_can_be_read(message, at, words)
  words_can_be_read(message, links_at, distances)
}

pub spec fn spot_of(view: View, progress: Progress, each: Part) -> Spot {
  Spot { at: view.message.size - progress.address(each), shape: each.shape }
}

// Whether a valid object is written as canonical.stet says, with its targets before `next`.
spec fn is_as_canonical(view: View, spot: Spot, progress: Progress, next: Int) -> Bool {
  object = progress.object(view.shapes, view.as_part(spot))
  view.value(spot) is not none
    and is_written_at(view, spot.at, object)
    and is_padded_as(view, spot.at, object, next)
    and every target in form_of(view.shapes, view.as_part(spot)).targets() {
      next <= spot_of(view, progress, target).at <= view.message.size - 4
        and view.value(spot_of(view, progress, target)) == target.value
    }
}

// Whether an object is tidy, and its outline is that of its value's form.
spec fn is_tidy_as(view: View, spot: Spot, progress: Progress) -> Bool {
  form = form_of(view.shapes, view.as_part(spot))
  outline = view.outline(spot)
  is_tidy(view, spot)
    and outline.before == form.before.size
    and outline.after == form.after.size
    and outline.is_wide == form.is_wide
    and outline.links.size == progress.object(view.shapes, view.as_part(spot)).links.size
    and Collection.set.equates(
      outline.links,
      form.links.map(target => spot_of(view, progress, target)),
    )
}

proof fn numbers_can_be_unpacked(numbers: [Int], size: Int) {
  require size >= 1
  decreases numbers.size

  spec bytes = canonical.packed(numbers, size)
  claim bytes.size == numbers.size * size
  claim every i, number in numbers {
    bytes.slice(i * size, i * size + size) == canonical.bytes_of(number, size)
  }

  if numbers.size > 0 {
    spec last = numbers.size - 1
    numbers_can_be_unpacked(numbers[..last], size)
    bytes_are_counted(numbers[last], size)
  }
}

proof fn bytes_are_counted(number: Int, size: Int) {
  require size >= 0
  decreases size
  claim canonical.bytes_of(number, size).size == size

  if size > 0 { bytes_are_counted(number.floor_div(256), size - 1) }
}

// Each of the packed numbers is one of the plain items.
proof fn packed_item_is_plain(item: InlineType, values: [u8], numbers: [Int], index: Int) {
  spec size = item.size
  spec plain = item.plain_form(values)
  spec given = unordered.numbers_in(plain, size)

  require values == canonical.packed(numbers, size),
    0 <= index < numbers.size,
    given.has(numbers[index])

  claim unordered.number_at(values, size, index) == numbers[index]
    and is_plain_item(item, values, index)

  numbers_can_be_unpacked(numbers, size)
  unordered.items_fit(values.size, size)
  if given.find(numbers[index]) is some(other) {
    spec start = other * size
    canonical.number_has_its_bytes(plain[start..start + size])
    inline_type.items_are_normalized_alone(item, values, start)
    prove values.slice(index * size, index * size + size) == plain[start..start + size]
  }
}

spec fn is_plain_item(item: InlineType, values: [u8], index: Int) -> Bool {
  opaque

  values.slice(index * item.size, index * item.size + item.size) is some(bytes)
    and bytes == item.plain_form(bytes)
}

proof fn byte_of_a_plain_item_is_plain(item: InlineType, values: [u8], at: Int) {
  require 0 <= at < values.size, is_plain_item(item, values, at / item.size)
  claim values[at] == item.plain_byte(values, at)
}

proof fn plain_items_make_a_plain_series(item: InlineType, values: [u8], count: Int) {
  require count >= 0, values.size == count * item.size
  require every i in 0..count { is_plain_item(item, values, i) }
  claim values == item.plain_form(values)

  prove every at in 0..values.size { values[at] == item.plain_byte(values, at) } by {
    byte_of_a_plain_item_is_plain(item, values, at)
  }
}

proof fn written_values_are_tidy(
  view: View,
  spot: Spot,
  progress: Progress,
  next: Int,
  collection: Collection,
  item: InlineType,
) {
  require view.shapes.all.get(spot.shape) == :values(collection, item),
    is_as_canonical(view, spot, progress, next)
  claim is_tidy_as(view, spot, progress)

  spec values = meaning.items_at(view.message, spot.at, item.size) else []
  spec numbers = collection.sorted(unordered.numbers_in(item.plain_form(values), item.size))
  spec bytes = canonical.packed(numbers, item.size)
  form_of_values(view, spot, collection, item, values)
  numbers_can_be_unpacked(numbers, item.size)
  prove bytes.size / item.size == numbers.size
  prove values == bytes
  prove every i, number in numbers {
    unordered.number_at(values, item.size, i) == number and is_plain_item(item, values, i)
  } by {
    packed_item_is_plain(item, values, numbers, i)
  }

  plain_items_make_a_plain_series(item, values, numbers.size)
  prove unordered.numbers_in(values, item.size) == numbers
}

proof fn written_links_are_tidy(
  view: View,
  spot: Spot,
  progress: Progress,
  next: Int,
  collection: Collection,
  item: ShapeId,
) {
  require view.shapes.all.get(spot.shape) == :links(collection, item),
    is_as_canonical(view, spot, progress, next)
  claim is_tidy_as(view, spot, progress)

  spec size = view.message.size
  spec form = form_of(view.shapes, view.as_part(spot))
  spec object = progress.object(view.shapes, view.as_part(spot))
  spec given = form.links.map(target => progress.address(target))
  spec links = view.items(spot.at, item, word_at(view.message, spot.at))
  prove form.targets() == form.links and Collection.set.equates(object.links, given)
  prove every address in object.links { next <= size - address <= size - 4 }
  prove addresses(view, links) == object.links
  prove links == object.links.map(address => Spot { at: size - address, shape: item })
  prove form.links.map(target => spot_of(view, progress, target))
    == given.map(address => Spot { at: size - address, shape: item })
  unordered.equal_after_map(Collection.set, object.links, given, address => Spot {
    at: size - address,
    shape: item,
  })
}

proof fn packed_field_is_tidy(
  view: View,
  spot: Spot,
  shape: TableShape,
  member: Member,
  earlier: Outline,
) {
  spec original = view.table_at(spot.at)
  spec cell = original.cell(member)

  require view.shapes.is_table(spot.shape, shape),
    shape.members.has(member),
    0 <= spot.at <= view.message.size
  require original.field(member) is not none, is_held(view, spot.at, member, cell)
  require has_cell_bytes(view.message, spot.at + 4 + earlier.size(), cell)
  require cell is :absent or original.offset(member) == 4 + earlier.size()

  claim is_tidy_field(original, member, earlier)

  if cell is :link(_) {
    start_shows_a_default(view, original.link(member), member.absence)
  }
}

proof fn packed_table_is_tidy(view: View, spot: Spot, shape: TableShape) {
  spec members = shape.members
  spec original = view.table_at(spot.at)
  spec cells = original.cells(shape)
  spec packed = packing(members, cells)
  spec vtable = wire.vtable_of(view.message, spot.at)

  require view.shapes.is_table(spot.shape, shape), view.value(spot) is not none
  require 0 <= spot.at < vtable, spot.at + packed.size() <= view.message.size
  require has_packed_bytes(view.message, spot.at, packed),
    meaning.vtable_at(view.message, vtable) == packed.vtable()

  claim is_tidy_table(original, members)
  claim is_packed_as(view, spot.at, original.outline(members, members.size), packed)

  stored.valid_table_has_fields(original, spot.shape, shape)
  prove suit(cells, members) by {
    prove every i, member in members {
      cells[i] is :absent or is_held(view, spot.at, member, cells[i])
    } by {
      cell_is_held(view, spot.at, member)
    }
  }

  slots_are_packed(shape, cells, members.size)

  outline_is_packed(view, spot.at, shape, cells, members.size)
  bytes_are_packed(view, spot.at, shape, cells, members.size)
  prove every i, member in members {
    is_tidy_field(original, member, original.outline(members, i))
  } by {
    outline_is_packed(view, spot.at, shape, cells, i)
    packed_field_is_tidy(view, spot, shape, member, original.outline(members, i))
  }
}

proof fn written_table_is_tidy(
  view: View,
  spot: Spot,
  progress: Progress,
  next: Int,
  shape: TableShape,
) {
  require view.shapes.is_table(spot.shape, shape), is_as_canonical(view, spot, progress, next)
  claim is_tidy_as(view, spot, progress)

  spec original = view.table_at(spot.at)
  spec packed = packing(shape.members, original.cells(shape))
  spec form = packed.form()
  spec object = progress.object(view.shapes, view.as_part(spot))
  spec vtable = Part { shape: shapes.vtable_shape, value: packed.vtable() }
  stored.cells_come_from_the_value(original, spot.shape, shape, view.value(spot) else [])
  unfold progress.object(view.shapes, view.as_part(spot))
  unfold Collection.list.sorted(form.links.map(target => progress.address(target)))
  prove object.links == form.links.map(target => progress.address(target))
  prove form.targets().has(vtable)
  prove spot_of(view, progress, vtable).at == wire.vtable_of(view.message, spot.at)
  prove meaning.vtable_at(view.message, wire.vtable_of(view.message, spot.at)) == packed.vtable()
  packed_table_is_tidy(view, spot, shape)
  fields_are_in_a_row(original, spot.shape, shape, shape.members.size)
  unfold is_tidy(view, spot)
  unfold view.outline(spot)
  prove view.outline(spot).links == form.links.map(target => spot_of(view, progress, target))
}

proof fn written_object_is_tidy(view: View, spot: Spot, progress: Progress, next: Int) {
  require is_as_canonical(view, spot, progress, next)
  claim is_tidy_as(view, spot, progress)

  match view.shape(spot) {
    :values(collection, item) =>
      written_values_are_tidy(view, spot, progress, next, collection, item)
    :links(collection, item) => written_links_are_tidy(view, spot, progress, next, collection, item)
    :table(source) => written_table_is_tidy(view, spot, progress, next, source)
    :vtable | :text => {}
  }
}

proof fn written_object_is_in_place(view: View, spot: Spot, progress: Progress, next: Int) {
  require is_as_canonical(view, spot, progress, next)

  spec form = form_of(view.shapes, view.as_part(spot))
  spec object = progress.object(view.shapes, view.as_part(spot))
  claim is_tidy(view, spot)
    and is_padded(view, spot, next)
    and are_alike(object_at(view, spot), object)
  claim every target in form.targets() { view.targets(spot).has(spot_of(view, progress, target)) }
  claim every linked in view.targets(spot) {
    any target in form.targets() { linked == spot_of(view, progress, target) }
  }

  spec found = object_at(view, spot)
  spec links = form.links.map(target => spot_of(view, progress, target))
  written_object_is_tidy(view, spot, progress, next)
  tidy_object_is_written(view, spot)
  prove object.form == form
  unfold object_at(view, spot)
  prove found.links == object.links
  prove are_alike(found, object)
  unfold progress.object(view.shapes, view.as_part(spot))
  prove form.vtable is not some(vtable) or vtable.shape == shapes.vtable_shape by {
    unfold form_of(view.shapes, view.as_part(spot))
  }

  prove form.targets().map(target => spot_of(view, progress, target)) == view.vtables(spot) + links
  prove Collection.set.equates(view.targets(spot), view.vtables(spot) + links)
}
