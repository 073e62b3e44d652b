// The rounds of canonical.stet give the same bytes as one list of all the parts, in the order of
// their keys. That's FORMAT.md's own definition, and the one that the check goes by.

part of canonical

pub spec fn stacked(shapes: Shapes, objects: [Object]) -> Progress {
  Progress { waiting: [] }.plus(shapes, objects)
}

// The size of the first `count` objects, which is the address of the last of them.
pub spec fn size_of(shapes: Shapes, objects: [Object], count: Int) -> Int {
  opaque

  claim result >= 0

  stacked(shapes, objects.slice(0, count) else []).bytes.size
}

pub spec fn has_source(objects: [Object], each: Part) -> Bool {
  any object in objects { object.source == each }
}

// Whether the objects ascend, and each takes some room and links only to earlier ones.
pub spec fn is_listing(shapes: Shapes, objects: [Object]) -> Bool {
  opaque

  objects.strictly_sorted((a, b) => a.precedes(b))
    and every i in 0..objects.size { is_listed(shapes, objects, i) }
}

pub spec fn is_listed(shapes: Shapes, objects: [Object], index: Int) -> Bool {
  opaque

  object = objects.get(index) else return false
  all = stacked(shapes, objects)
  object == all.object(shapes, object.source)
    and size_of(shapes, objects, index) < size_of(shapes, objects, index + 1)
    and all.address(object.source) == size_of(shapes, objects, index + 1)
    and every target in form_of(shapes, object.source).targets() {
      has_source(objects[..index], target)
    }
}

proof fn plus_may_be_split(shapes: Shapes, progress: Progress, a: [Object], b: [Object]) {
  decreases b.size
  claim progress.plus(shapes, a + b) == progress.plus(shapes, a).plus(shapes, b)

  if b.size > 0 { plus_may_be_split(shapes, progress, a, b[..b.size - 1]) }
}

proof fn plus_ignores_waiting(
  shapes: Shapes,
  progress: Progress,
  waiting: [Part],
  objects: [Object],
) {
  decreases objects.size
  claim Progress { ..progress, waiting }.plus(shapes, objects)
    == Progress { ..progress.plus(shapes, objects), waiting }

  if objects.size > 0 {
    plus_ignores_waiting(shapes, progress, waiting, objects[..objects.size - 1])
  }
}

pub proof fn one_more_object(shapes: Shapes, objects: [Object], index: Int) {
  require 0 <= index < objects.size

  spec before = stacked(shapes, objects[..index])
  spec after = stacked(shapes, objects[..index + 1])
  claim after.bytes == objects[index].stored(shapes, before.bytes.size) + before.bytes
  claim after.placed
    == before.placed + [Placed { content: objects[index].source, address: after.bytes.size }]
  claim size_of(shapes, objects, index) == before.bytes.size
  claim size_of(shapes, objects, index + 1) == after.bytes.size
}

proof fn sizes_grow(shapes: Shapes, objects: [Object], low: Int, high: Int) {
  require 0 <= low <= high <= objects.size
  decreases high
  claim size_of(shapes, objects, low) <= size_of(shapes, objects, high)

  if low < high { sizes_grow(shapes, objects, low, high - 1) }
}

proof fn object_depends_on_targets(shapes: Shapes, a: Progress, b: Progress, each: Part) {
  spec form = form_of(shapes, each)

  require every target in form.targets() { a.address(target) == b.address(target) }

  claim a.object(shapes, each) == b.object(shapes, each)
}

// An object's greatest link is the greatest address among its targets.
pub proof fn links_are_addresses(shapes: Shapes, progress: Progress, each: Part) {
  spec object = progress.object(shapes, each)
  spec form = form_of(shapes, each)
  claim every target in form.targets() { progress.address(target) <= object.greatest() }
  claim object.greatest() == 0
    or any target in form.targets() { progress.address(target) == object.greatest() }

  spec given = form.links.map(target => progress.address(target))
  unfold progress.object(shapes, each)
  unfold object.greatest()
  prove Collection.set.equates(object.links, given)
  prove every target in form.links { (object.vtable + object.links).has(progress.address(target)) }
}

pub proof fn listing_grows(shapes: Shapes, objects: [Object], added: Object) {
  spec before = stacked(shapes, objects)
  spec longer = objects + [added]
  spec after = stacked(shapes, longer)

  require is_listing(shapes, objects), added == before.object(shapes, added.source)
  require objects.size == 0 or objects[objects.size - 1].precedes(added)
  require every target in form_of(shapes, added.source).targets() { has_source(objects, target) }
  require added.stored(shapes, before.bytes.size).size > 0

  claim is_listing(shapes, longer)
  claim after.bytes == added.stored(shapes, before.bytes.size) + before.bytes
  claim after.address(added.source) == after.bytes.size
  claim every object in objects {
    after.address(object.source) == before.address(object.source)
  }

  unfold is_listing(shapes, objects)
  one_more_object(shapes, longer, objects.size)
  prove every i, object in objects { object.source != added.source } by {
    unfold is_listed(shapes, objects, i)
  }

  prove every object in objects {
    after.address(object.source) == before.address(object.source)
  }

  prove every i in 0..objects.size { is_listed(shapes, longer, i) } by {
    unfold is_listed(shapes, objects, i)
    object_depends_on_targets(shapes, before, after, objects[i].source)
    one_more_object(shapes, longer, i)
    one_more_object(shapes, objects, i)
  }

  object_depends_on_targets(shapes, before, after, added.source)
}

// A listed part's address says whether it's among the first `count`.
pub proof fn address_gives_the_order(shapes: Shapes, objects: [Object], count: Int, each: Part) {
  require is_listing(shapes, objects), 0 <= count <= objects.size, has_source(objects, each)

  spec address = stacked(shapes, objects).address(each)
  spec is_early = address <= size_of(shapes, objects, count)
  claim has_source(objects[..count], each) == is_early
  claim has_source(objects[count..], each) == not is_early
  claim if is_early { stacked(shapes, objects[..count]).address(each) == address }

  prove every i, object in objects {
    (stacked(shapes, objects).address(object.source) <= size_of(shapes, objects, count))
      == (i < count)
  } by {
    if i < count {
      sizes_grow(shapes, objects, i + 1, count)
    } else {
      sizes_grow(shapes, objects, count, i)
    }
  }

  plus_may_be_split(shapes, Progress { waiting: [] }, objects[..count], objects[count..])
  other_addresses_stay(shapes, stacked(shapes, objects[..count]), objects[count..], each)
}

// Whether the first `count` objects have been written, and the others are waiting.
spec fn is_partway(shapes: Shapes, objects: [Object], count: Int, progress: Progress) -> Bool {
  0 <= count <= objects.size
    and progress == Progress { ..stacked(shapes, objects[..count]), waiting: progress.waiting }
    and (every each in progress.waiting { has_source(objects[count..], each) })
    and every i in count..objects.size { progress.waiting.has(objects[i].source) }
}

proof fn can_write_if_linked_below(
  shapes: Shapes,
  objects: [Object],
  count: Int,
  progress: Progress,
  index: Int,
) {
  require is_listing(shapes, objects), is_partway(shapes, objects, count, progress)
  require 0 <= index < objects.size

  spec object = objects[index]
  spec is_below = object.greatest() <= size_of(shapes, objects, count)
  claim progress.can_write(shapes, object.source) == is_below and (index > count or is_below)
  claim if is_below { progress.object(shapes, object.source) == object }

  spec all = stacked(shapes, objects)
  unfold is_listed(shapes, objects, index)
  links_are_addresses(shapes, all, object.source)
  prove every target in form_of(shapes, object.source).targets() {
    if all.address(target) <= size_of(shapes, objects, count) {
      not progress.waiting.has(target) and progress.address(target) == all.address(target)
    } else {
      progress.waiting.has(target) and index > count
    }
  } by {
    address_gives_the_order(shapes, objects, count, target)
  }

  if is_below {
    object_depends_on_targets(shapes, progress, all, object.source)
  }
}

proof fn distinct_objects_stay(objects: [Object]) {
  require every i in 1..objects.size { objects[i - 1] != objects[i] }
  claim objects.deduped() == objects

  if objects.size > 0 { distinct_objects_stay(objects[..objects.size - 1]) }
}

// Where the round that begins with the object at `count` ends.
spec fn end_of_round(shapes: Shapes, objects: [Object], count: Int) -> Int {
  objects.find_where(object => object.greatest() > size_of(shapes, objects, count))
    else objects.size
}

proof fn round_takes_the_next_objects(
  shapes: Shapes,
  objects: [Object],
  count: Int,
  progress: Progress,
) {
  require is_listing(shapes, objects),
    is_partway(shapes, objects, count, progress),
    count < objects.size

  spec end = end_of_round(shapes, objects, count)
  spec next = progress.after_round(shapes)
  claim count < end and is_partway(shapes, objects, end, next)

  prove objects.strictly_sorted((a, b) => a.precedes(b))
  prove every i, object in objects {
    progress.can_write(shapes, object.source) == (i < end)
      and (i > count or i < end)
      and (i >= end or progress.object(shapes, object.source) == object)
  } by {
    can_write_if_linked_below(shapes, objects, count, progress, i)
    if i > end { prove objects[end].precedes(object) }
  }

  prove count < end by {
    can_write_if_linked_below(shapes, objects, count, progress, count)
  }

  spec taken = objects[count..end]
  prove every each in progress.waiting {
    if progress.can_write(shapes, each) { taken.has(progress.object(shapes, each)) }
  }

  sorted_objects_are_the_round(shapes, progress, taken)
  distinct_objects_stay(taken)
  prove objects[..count] + taken == objects[..end]
  plus_may_be_split(shapes, Progress { waiting: [] }, objects[..count], taken)
  plus_ignores_waiting(shapes, stacked(shapes, objects[..count]), progress.waiting, taken)
  unfold progress.after_round(shapes)
}

proof fn rounds_finish_the_listing(
  shapes: Shapes,
  objects: [Object],
  count: Int,
  progress: Progress,
) {
  require is_listing(shapes, objects), is_partway(shapes, objects, count, progress)
  decreases objects.size - count
  claim finished(shapes, progress) == stacked(shapes, objects)

  if count < objects.size {
    round_takes_the_next_objects(shapes, objects, count, progress)
    a_round_changes_no_outcome(shapes, progress)
    rounds_finish_the_listing(
      shapes,
      objects,
      end_of_round(shapes, objects, count),
      progress.after_round(shapes),
    )
  } else {
    plus_ignores_waiting(shapes, Progress { waiting: [] }, [], objects)
  }
}

// Any listing of the parts is the one that the rounds give.
pub proof fn listing_is_what_rounds_give(shapes: Shapes, objects: [Object], waiting: [Part]) {
  require is_listing(shapes, objects)
  require every each in waiting { has_source(objects, each) }
  require every object in objects { waiting.has(object.source) }
  claim finished(shapes, Progress { waiting }) == stacked(shapes, objects)

  rounds_finish_the_listing(shapes, objects, 0, Progress { waiting })
}
