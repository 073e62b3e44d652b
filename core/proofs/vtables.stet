// The canonical message is at least as large as its distinct vtables.

part of canonical

// Whether the message for this value has this vtable, or it's that of an empty table.
pub spec fn is_vtable_for(shapes: Shapes, value: [u8], vtable: [u8]) -> Bool {
  vtable == [4, 0, 4, 0] or parts_of(shapes, Part { shape: shapes.root, value })
    .has(Part { shape: vtable_shape, value: vtable })
}

proof fn vtable_is_its_content(shapes: Shapes, progress: Progress, each: Part, used: Int) {
  require each.shape == vtable_shape

  spec object = progress.object(shapes, each)
  claim object.content() == each.value and progress.can_write(shapes, each)
  claim used < 0 or object.stored(shapes, used).size >= each.value.size
}

proof fn vtable_is_in_the_round(shapes: Shapes, progress: Progress, each: Part) {
  require each.shape == vtable_shape, progress.waiting.has(each)
  claim has_source(progress.round(shapes), each)

  spec object = progress.object(shapes, each)
  vtable_is_its_content(shapes, progress, each, 0)
  round_has_ready_parts(shapes, progress)
  if progress.round(shapes)
        .first_where(kept => not kept.precedes(object) and not object.precedes(kept))
      is some(kept) {
    vtable_is_its_content(shapes, progress, kept.source, 0)
  }
}

spec fn vtable_size(each: Part) -> Int {
  if each.shape == vtable_shape { each.value.size } else { 0 }
}

proof fn vtables_are_stored(shapes: Shapes, progress: Progress, objects: [Object]) {
  require every object in objects { object == progress.object(shapes, object.source) }
  decreases objects.size
  claim progress.plus(shapes, objects).bytes.size
    >= objects.map(object => object.source).sum(each => vtable_size(each))

  if objects.last() is some(last) {
    spec earlier = objects[..objects.size - 1]
    vtables_are_stored(shapes, progress, earlier)
  }
}

pub proof fn vtables_fit(shapes: Shapes, value: [u8], vtables: [[u8]]) {
  require counting.are_distinct(vtables),
    every vtable in vtables { is_vtable_for(shapes, value, vtable) }
  claim vtables.sum(vtable => vtable.size) <= canonical_message(shapes, value).size

  spec start = Progress { waiting: parts_of(shapes, Part { shape: shapes.root, value }) }
  spec round = start.round(shapes)
  spec given = vtables.map(vtable => Part { shape: vtable_shape, value: vtable })
  spec all =
    round.map(object => object.source) + [Part { shape: vtable_shape, value: [4, 0, 4, 0] }]
  prove every each in given { all.has(each) } by {
    if start.waiting.has(each) { vtable_is_in_the_round(shapes, start, each) }
  }

  counting.some_add_up_to_less(given, all, each => vtable_size(each))
  vtables_are_stored(shapes, start, round)
  round_is_within_the_message(shapes, start)
  prove given.sum(each => vtable_size(each)) == vtables.sum(vtable => vtable.size)
}
