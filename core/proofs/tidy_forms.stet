// A tidy object has the form of its value, and so the bytes that canonical.stet gives that.

part of arrangement

// A bag's or a set's links may be in another order than its form's.
spec fn has_its_form(view: View, spot: Spot) -> Bool {
  opaque

  claim if result { view.value(spot) is not none }

  form = form_of(view.shapes, view.as_part(spot))
  found = object_at(view, spot)
  view.value(spot) is not none
    and found.form.before == form.before
    and found.form.after == form.after
    and found.form.is_wide == form.is_wide
    and form.order.equates(view.as_parts(view.outline(spot).links), form.links)
    and form.order.is_in_order(found.links)
    and form.vtable == view.as_parts(view.vtables(spot)).first()
}

// The form of a valid collection of values is its items, made plain and sorted.
proof fn form_of_values(
  view: View,
  spot: Spot,
  collection: Collection,
  item: InlineType,
  values: [u8],
) {
  require view.shapes.all.get(spot.shape) == :values(collection, item)
  require meaning.items_at(view.message, spot.at, item.size) == values

  spec given = unordered.numbers_in(item.plain_form(values), item.size)
  claim values.size == word_at(view.message, spot.at) * item.size and values.size % item.size == 0
  claim view.value(spot) is not none
  claim form_of(view.shapes, view.as_part(spot)) == Form {
    before: canonical.packed(collection.sorted(given), item.size),
    is_wide: item.is_wide(),
  }

  prove values.size % item.size == 0
  unfold meaning.collection_value(collection, meaning.plain_items(item, values))
  spec value = view.value(spot) else []
  spec items = meaning.plain_items(item, values).map(each => each else [])
  spec numbers = meaning.split(value).map(bytes => little_endian(bytes))
  meaning.items_can_be_split(collection, meaning.plain_items(item, values))
  prove every i in 0..items.size { little_endian(items[i]) == given[i] } by {
    inline_type.items_are_normalized_alone(item, values, i * item.size)
  }

  prove items.map(bytes => little_endian(bytes)) == given
  unordered.equal_after_map(collection, meaning.split(value), items, bytes => little_endian(bytes))
  unordered.equal_collections_sort_alike(
    collection,
    numbers,
    given,
    collection.sorted(numbers),
    collection.sorted(given),
  )
}

proof fn tidy_values_have_their_form(
  view: View,
  spot: Spot,
  collection: Collection,
  item: InlineType,
) {
  require view.shapes.all.get(spot.shape) == :values(collection, item), is_tidy(view, spot)
  claim has_its_form(view, spot)

  spec values = meaning.items_at(view.message, spot.at, item.size) else []
  spec numbers = unordered.numbers_in(values, item.size)
  form_of_values(view, spot, collection, item, values)
  unordered.equal_collections_sort_alike(
    collection,
    numbers,
    numbers,
    collection.sorted(numbers),
    numbers,
  )
  canonical.numbers_have_their_bytes(values, item.size, values.size / item.size)
}

proof fn tidy_links_have_their_form(view: View, spot: Spot, collection: Collection, item: ShapeId) {
  require view.shapes.all.get(spot.shape) == :links(collection, item), is_tidy(view, spot)
  require every target in view.outline(spot).links { view.value(target) is not none }
  claim has_its_form(view, spot)

  spec count = word_at(view.message, spot.at)
  spec links = view.items(spot.at, item, count)
  spec items = meaning.linked_items(view.shapes, item, view.message, spot.at, count)
  spec values = items.map(each => each else [])
  prove every i, each in items { each is not none and each == view.value(links[i]) }
  prove view.value(spot) is not none
  meaning.items_can_be_split(collection, items)
  unordered.equal_after_map(
    collection,
    values,
    meaning.split(view.value(spot) else []),
    value => Part { shape: item, value },
  )
  prove view.as_parts(links) == values.map(value => Part { shape: item, value })
  unfold object_at(view, spot)
}

proof fn tidy_table_has_its_form(view: View, spot: Spot, shape: TableShape) {
  require view.shapes.is_table(spot.shape, shape), is_tidy(view, spot)
  require every target in view.outline(spot).links { shows_its_emptiness(view, target) }
  claim has_its_form(view, spot) and shows_its_emptiness(view, spot)

  spec original = view.table_at(spot.at)
  spec value = view.value(spot) else []
  spec packed = packing(shape.members, original.cells(shape))
  unfold is_tidy(view, spot)
  unfold view.outline(spot)
  tidy_table_is_packed(view, spot, shape)
  stored.cells_come_from_the_value(original, spot.shape, shape, value)
  canonical.empty_table_has_no_slots(view.shapes, view.as_part(spot))
  prove view.value(view.vtables(spot)[0]) == packed.vtable()
  prove shows_its_emptiness(view, spot)
  unfold object_at(view, spot)
  unfold has_its_form(view, spot)
}

proof fn tidy_object_has_its_form(view: View, spot: Spot) {
  require is_tidy(view, spot)
  require every target in view.outline(spot).links { shows_its_emptiness(view, target) }
  claim has_its_form(view, spot) and shows_its_emptiness(view, spot)

  match view.shape(spot) {
    :values(collection, item) => tidy_values_have_their_form(view, spot, collection, item)
    :links(collection, item) => tidy_links_have_their_form(view, spot, collection, item)
    :table(source) => tidy_table_has_its_form(view, spot, source)
    :vtable | :text => {}
  }
}

proof fn targets_are_the_forms(view: View, spot: Spot) {
  require has_its_form(view, spot)

  spec parts = form_of(view.shapes, view.as_part(spot)).targets()
  claim every target in view.targets(spot) { parts.has(view.as_part(target)) }
  claim every each in parts {
    any target in view.targets(spot) { view.as_part(target) == each }
  }

  spec links = view.outline(spot).links
  prove Collection.set.equates(view.as_parts(links), form_of(view.shapes, view.as_part(spot)).links)
}

// Whether two objects agree in all that their keys and bytes depend on.
spec fn are_alike(a: Object, b: Object) -> Bool {
  a.source.shape == b.source.shape
    and a.form.before == b.form.before
    and a.form.after == b.form.after
    and a.form.is_wide == b.form.is_wide
    and a.vtable == b.vtable
    and a.links == b.links
}

proof fn alike_objects_have_one_key(a: Object, b: Object) {
  require are_alike(a, b)
  claim a.greatest() == b.greatest() and a.content() == b.content()
}

proof fn object_is_the_forms(view: View, spot: Spot, progress: Progress) {
  require has_its_form(view, spot)
  require every target in view.targets(spot) {
    progress.address(view.as_part(target)) == view.message.size - target.at
  }

  claim are_alike(object_at(view, spot), progress.object(view.shapes, view.as_part(spot)))

  spec form = form_of(view.shapes, view.as_part(spot))
  spec links = view.outline(spot).links
  spec given = form.links.map(target => progress.address(target))
  prove view.as_parts(links).map(target => progress.address(target)) == addresses(view, links)
  unordered.equal_after_map(
    form.order,
    view.as_parts(links),
    form.links,
    target => progress.address(target),
  )
  unordered.equal_collections_sort_alike(
    form.order,
    given,
    given,
    addresses(view, links),
    form.order.sorted(given),
  )
}

// An object's bytes, from its first word to the end of its content.
spec fn size_as_written(view: View, object: Object) -> Int {
  head = if view.shapes.all.get(object.source.shape) is some(:vtable) { 0 } else { 4 }
  head + object.form.before.size + 4 * object.links.size + object.form.after.size
}

// Whether an object is one that a message can have, when `used` bytes come after it.
spec fn is_plausible(view: View, object: Object, used: Int) -> Bool {
  shape = view.shapes.all.get(object.source.shape) else return false
  object.vtable.size == Int(shape is :table(_))
    and size_as_written(view, object) >= 4
    and (every address in object.vtable { 0 <= address <= used })
    and (every address in object.links { 0 <= address <= used })
}

spec fn is_padded_as(view: View, at: Int, object: Object, next: Int) -> Bool {
  is_wide = object.form.is_wide
  end = at
    + size_as_written(view, object)
    + Int(view.shapes.all.get(object.source.shape) is some(:text))
  at % 4 == 0 and (not is_wide or at % 8 == 4) and is_padding(view.message, end, next, is_wide)
}

spec fn first_words(view: View, at: Int, object: Object) -> [Int] {
  shape = view.shapes.all.get(object.source.shape) else return []
  match shape {
    :vtable => []
    :table(_) => [(1 << 32) + (object.vtable.first() else 0) - (view.message.size - at)]
    :text => [object.form.before.size]
    :values(_, item) => [object.form.before.size / item.size]
    :links(_, _) => [object.links.size]
  }
}

// The pieces of `object.stored`, if it has the address that `at` gives it.
spec fn pieces(view: View, at: Int, object: Object, next: Int) -> [u8] {
  words = first_words(view, at, object)
  first_link = view.message.size - at - 4 * words.size - object.form.before.size
  little_words(words)
    + object.form.before
    + little_words(object.distances(first_link))
    + object.form.after
    + canonical.zeros(next - at - size_as_written(view, object))
}

proof fn stored_has_pieces(view: View, at: Int, object: Object, next: Int) {
  spec used = view.message.size - next
  spec bytes = object.stored(view.shapes, used)
  spec is_text = view.shapes.all.get(object.source.shape) is some(:text)
  spec padding = next - at - size_as_written(view, object) - Int(is_text)

  require is_plausible(view, object, used), used >= 0, at >= 0, view.message.size % 8 == 0

  claim (bytes.size == next - at)
    == (at % 4 == 0
      and (not object.form.is_wide or at % 8 == 4)
      and 0 <= padding < if object.form.is_wide { 8 } else { 4 })
  claim if bytes.size == next - at { bytes == pieces(view, at, object, next) }

  unfold object.stored(view.shapes, used)
  if bytes.size == next - at and view.shapes.all[object.source.shape] is :table(_) {
    prove object.vtable.map(target => (1 << 32) + target - (view.message.size - at))
      == first_words(view, at, object)
  }
}

proof fn written_object_is_stored(view: View, at: Int, object: Object, next: Int) {
  spec message = view.message

  require is_plausible(view, object, message.size - next),
    message.size % 8 == 0,
    message.size < 1 << 31
  require is_written_at(view, at, object), is_padded_as(view, at, object, next)

  claim message[at..next] == object.stored(view.shapes, message.size - next)

  spec words = first_words(view, at, object)
  spec start = at + 4 * words.size
  spec links_at = start + object.form.before.size
  spec links_end = links_at + 4 * object.links.size
  stored_has_pieces(view, at, object, next)
  canonical.words_are_little(message[at..start], words)
  canonical.words_are_little(
    message[links_at..links_end],
    object.distances(message.size - links_at),
  )
}
