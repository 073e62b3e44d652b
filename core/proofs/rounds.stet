// The rounds make a listing, provided that they give every part an address.

part of canonical

// The objects that the remaining rounds write.
pub spec fn written_by(shapes: Shapes, progress: Progress) -> [Object] {
  opaque

  decreases progress.waiting.size

  next = progress.after_round(shapes)
  if next.waiting.size >= progress.waiting.size { return [] }
  progress.round(shapes) + written_by(shapes, next)
}

// A round would leave out a part that had the same key as another. No two parts of a real value do.
pub spec fn places_all(shapes: Shapes, progress: Progress) -> Bool {
  every each in progress.waiting {
    finished(shapes, progress).address(each) > 0
      and shapes.all.get(each.shape) is some(shape)
      and (shape is not :vtable or each.value.size > 0)
  }
}

pub proof fn round_has_ready_parts(shapes: Shapes, progress: Progress) {
  claim progress.round(shapes).strictly_sorted((a, b) => a.precedes(b))
  claim every object in progress.round(shapes) {
    object == progress.object(shapes, object.source)
      and progress.waiting.has(object.source)
      and progress.can_write(shapes, object.source)
  }
}

proof fn written_parts_stay(shapes: Shapes, progress: Progress, each: Part) {
  require not progress.waiting.has(each)
  decreases progress.waiting.size
  claim finished(shapes, progress).address(each) == progress.address(each)

  spec next = progress.after_round(shapes)
  if next.waiting.size < progress.waiting.size {
    other_addresses_stay(shapes, progress, progress.round(shapes), each)
    written_parts_stay(shapes, next, each)
  }
}

spec fn is_between_rounds(shapes: Shapes, objects: [Object], progress: Progress) -> Bool {
  is_listing(shapes, objects)
    and progress == Progress { ..stacked(shapes, objects), waiting: progress.waiting }
    and places_all(shapes, progress)
    and every each in progress.waiting { can_wait(shapes, objects, progress, each) }
}

spec fn can_wait(shapes: Shapes, objects: [Object], progress: Progress, each: Part) -> Bool {
  opaque

  not has_source(objects, each)
    and (every target in form_of(shapes, each).targets() {
      progress.waiting.has(target) or has_source(objects, target)
    })
    and (objects.size == 0
      or not progress.can_write(shapes, each)
      or objects[objects.size - 1].precedes(progress.object(shapes, each)))
}

proof fn round_extends_the_listing(
  shapes: Shapes,
  objects: [Object],
  progress: Progress,
  count: Int,
) {
  spec round = progress.round(shapes)

  require is_between_rounds(shapes, objects, progress), 0 <= count <= round.size
  decreases count

  spec longer = objects + round[..count]
  claim is_listing(shapes, longer)
  claim every object in objects {
    stacked(shapes, longer).address(object.source) == progress.address(object.source)
  }

  if count > 0 {
    spec earlier = objects + round[..count - 1]
    spec added = round[count - 1]
    round_extends_the_listing(shapes, objects, progress, count - 1)
    round_has_ready_parts(shapes, progress)
    unfold can_wait(shapes, objects, progress, added.source)
    object_depends_on_targets(shapes, progress, stacked(shapes, earlier), added.source)
    listing_grows(shapes, earlier, added)
  }
}

proof fn ready_part_is_in_the_round(
  shapes: Shapes,
  objects: [Object],
  progress: Progress,
  each: Part,
) {
  require is_between_rounds(shapes, objects, progress), progress.waiting.has(each)
  claim has_source(progress.round(shapes), each) == progress.can_write(shapes, each)
  claim progress.address(each) == 0

  unfold can_wait(shapes, objects, progress, each)
  other_addresses_stay(shapes, Progress { waiting: [] }, objects, each)
  if progress.can_write(shapes, each) {
    a_round_changes_no_outcome(shapes, progress)
    written_parts_stay(shapes, progress.after_round(shapes), each)
    other_addresses_stay(shapes, progress, progress.round(shapes), each)
  }
}

// An object links only to the first `count`, so its first key is at most their size.
pub proof fn links_are_below(shapes: Shapes, objects: [Object], count: Int, index: Int) {
  require is_listing(shapes, objects), 0 <= count <= objects.size, 0 <= index < objects.size
  require every target in form_of(shapes, objects[index].source).targets() {
    has_source(objects[..count], target)
  }

  claim objects[index].greatest() <= size_of(shapes, objects, count)

  spec all = stacked(shapes, objects)
  unfold is_listed(shapes, objects, index)
  links_are_addresses(shapes, all, objects[index].source)
  prove every target in form_of(shapes, objects[index].source).targets() {
    all.address(target) <= size_of(shapes, objects, count)
  } by {
    address_gives_the_order(shapes, objects, count, target)
  }
}

// A part that has waited for this round links to one of its objects, so it comes after them all.
proof fn part_waits_on(shapes: Shapes, objects: [Object], progress: Progress, each: Part) {
  spec round = progress.round(shapes)
  spec longer = objects + round
  spec next = progress.after_round(shapes)

  require is_between_rounds(shapes, objects, progress), is_listing(shapes, longer)
  require next == Progress { ..stacked(shapes, longer), waiting: next.waiting }
  require next.waiting.has(each)

  claim can_wait(shapes, longer, next, each)

  spec targets = form_of(shapes, each).targets()
  prove progress.waiting.has(each) and not progress.can_write(shapes, each)
  unfold can_wait(shapes, objects, progress, each)
  ready_part_is_in_the_round(shapes, objects, progress, each)
  prove every target in targets {
    if progress.waiting.has(target) { next.waiting.has(target) or has_source(round, target) }
  } by {
    ready_part_is_in_the_round(shapes, objects, progress, target)
  }

  if next.can_write(shapes, each)
      and targets.first_where(target => progress.waiting.has(target)) is some(awaited) {
    spec last = longer[longer.size - 1]
    prove has_source(round, awaited)
      and longer[objects.size..] == round
      and longer[..objects.size] == objects
    address_gives_the_order(shapes, longer, objects.size, awaited)
    links_are_addresses(shapes, next, each)
    round_has_ready_parts(shapes, progress)
    unfold can_wait(shapes, objects, progress, last.source)
    links_are_below(shapes, longer, objects.size, longer.size - 1)
    prove last.greatest() < next.object(shapes, each).greatest()
  }
}

proof fn next_round_may_begin(shapes: Shapes, objects: [Object], progress: Progress) {
  require is_between_rounds(shapes, objects, progress)

  spec round = progress.round(shapes)
  spec next = progress.after_round(shapes)
  claim is_between_rounds(shapes, objects + round, next)
  claim every each in next.waiting { progress.waiting.has(each) }
  claim every each in progress.waiting { next.waiting.has(each) or has_source(round, each) } by {
    ready_part_is_in_the_round(shapes, objects, progress, each)
  }

  round_extends_the_listing(shapes, objects, progress, round.size)
  plus_may_be_split(shapes, Progress { waiting: [] }, objects, round)
  plus_ignores_waiting(shapes, stacked(shapes, objects), progress.waiting, round)
  unfold progress.after_round(shapes)
  a_round_changes_no_outcome(shapes, progress)
  prove every each in next.waiting { can_wait(shapes, objects + round, next, each) } by {
    part_waits_on(shapes, objects, progress, each)
  }
}

proof fn rounds_extend_the_listing(shapes: Shapes, objects: [Object], progress: Progress) {
  require is_between_rounds(shapes, objects, progress)
  decreases progress.waiting.size

  spec rest = written_by(shapes, progress)
  claim is_listing(shapes, objects + rest)
  claim every each in progress.waiting { has_source(rest, each) }
  claim every object in rest { progress.waiting.has(object.source) }

  spec next = progress.after_round(shapes)
  spec round = progress.round(shapes)
  unfold written_by(shapes, progress)
  if next.waiting.size < progress.waiting.size {
    next_round_may_begin(shapes, objects, progress)
    rounds_extend_the_listing(shapes, objects + round, next)
    round_has_ready_parts(shapes, progress)
  } else {
    if progress.waiting.size > 0 {
      ready_part_is_in_the_round(shapes, objects, progress, progress.waiting[0])
    }
  }
}

pub proof fn rounds_give_a_listing(shapes: Shapes, root: Part) {
  spec start = Progress { waiting: parts_of(shapes, root) }
  spec objects = written_by(shapes, start)

  require places_all(shapes, start)

  claim is_listing(shapes, objects) and finished(shapes, start) == stacked(shapes, objects)
  claim every each in start.waiting { has_source(objects, each) }
  claim every object in objects { start.waiting.has(object.source) }

  parts_are_closed(shapes, root)
  rounds_extend_the_listing(shapes, [], start)
  listing_is_what_rounds_give(shapes, objects, start.waiting)
}

// Every part but the root is another's target.
pub proof fn part_has_a_parent(shapes: Shapes, root: Part) {
  spec parts = parts_of(shapes, root)
  claim every each in parts {
    each == root or any parent in parts { form_of(shapes, parent).targets().has(each) }
  }

  spec linked = parts.filter(
    each => each == root or parts.any(parent => form_of(shapes, parent).targets().has(each))
  )
  parts_are_closed(shapes, root)
  parts_are_least(shapes, root, linked)
}

// Where an object's bytes are, among all of a listing's.
pub proof fn object_is_stacked(shapes: Shapes, objects: [Object], index: Int, count: Int) {
  require 0 <= index < count <= objects.size
  decreases count

  spec bytes = stacked(shapes, objects[..count]).bytes
  spec used = size_of(shapes, objects, index)
  claim bytes.slice(bytes.size - size_of(shapes, objects, index + 1), bytes.size - used)
    == objects[index].stored(shapes, used)

  if index < count - 1 { object_is_stacked(shapes, objects, index, count - 1) }
}

proof fn objects_only_add(shapes: Shapes, progress: Progress, objects: [Object]) {
  decreases objects.size
  claim progress.plus(shapes, objects).bytes.size >= progress.bytes.size

  if objects.size > 0 {
    objects_only_add(shapes, progress, objects[..objects.size - 1])
  }
}

pub proof fn round_is_within_the_message(shapes: Shapes, progress: Progress) {
  decreases progress.waiting.size
  claim progress.bytes.size
    <= progress.plus(shapes, progress.round(shapes)).bytes.size
    <= finished(shapes, progress).bytes.size

  spec next = progress.after_round(shapes)
  objects_only_add(shapes, progress, progress.round(shapes))
  if next.waiting.size < progress.waiting.size { round_is_within_the_message(shapes, next) }
}
