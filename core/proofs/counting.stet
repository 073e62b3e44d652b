part of counting

pub spec fn is_object(view: View, spot: Spot) -> Bool {
  opaque

  objects(view).has(spot)
}

proof fn targets_are_one_deeper(view: View, depth: Int, spot: Spot) {
  require depth >= 0, reached(view, depth).has(spot)
  claim every target in next_to(view, spot) { reached(view, depth + 1).has(target) }
}

proof fn deeper_objects_are_further(view: View, depth: Int, spot: Spot) {
  require depth >= 0, reached(view, depth).has(spot)
  decreases depth
  claim spot.at >= depth or (depth > 0 and reached(view, depth - 1).has(spot))

  if depth > 0 and spot != view.root() {
    spec found = reached(view, depth - 1).first_where(other => next_to(view, other).has(spot))
    prove found is not none
    if found is some(parent) {
      deeper_objects_are_further(view, depth - 1, parent)
      if parent.at < depth - 1 { targets_are_one_deeper(view, depth - 2, parent) }
    }
  }
}

pub proof fn targets_are_objects(view: View, spot: Spot) {
  require is_object(view, spot), spot.at < view.message.size
  claim every target in view.outline(spot).links { target.at <= spot.at or is_object(view, target) }

  deeper_objects_are_further(view, view.message.size, spot)
  targets_are_one_deeper(view, view.message.size - 1, spot)
}

proof fn reached_is_least(view: View, depth: Int, closed: [Spot]) {
  require closed.has(view.root()), is_closed(view, closed)
  decreases max(depth, 0)
  claim every spot in reached(view, depth) { closed.has(spot) }

  if depth > 0 { reached_is_least(view, depth - 1, closed) }
}

pub spec fn is_closed(view: View, spots: [Spot]) -> Bool {
  every spot in spots {
    every target in view.outline(spot).links { spots.has(target) }
  }
}

// A list that has the root, and all that its objects link to, has every object.
pub proof fn objects_are_least(view: View, closed: [Spot]) {
  require closed.has(view.root()), is_closed(view, closed)
  claim every spot in objects(view) { closed.has(spot) }

  reached_is_least(view, view.message.size, closed)
}

pub proof fn vtables_are_those_of_objects(view: View) {
  claim are_distinct(objects(view)) and are_distinct(vtables(view))
  claim every spot in objects(view) {
    view.shape(spot) is not :table(_) or vtables(view).has(vtable_for(view, spot))
  }

  claim every vtable in vtables(view) {
    any spot in objects(view) {
      view.shape(spot) is :table(_) and vtable == vtable_for(view, spot)
    }
  }
}

// Distinct items add up to no more than a list that has all those that count for something.
pub proof fn some_add_up_to_less<T: Exact + Equal>(few: [T], all: [T], size: fn(T) -> Int) {
  require are_distinct(few), every item in few { size(item) == 0 or all.has(item) }
  require every item in all { size(item) >= 0 }
  decreases few.size
  claim few.sum(size) <= all.sum(size)

  if few.last() is some(last) {
    spec earlier = few[..few.size - 1]
    if all.find(last) is some(at) {
      some_add_up_to_less(earlier, all.without(at), size)
    } else {
      some_add_up_to_less(earlier, all, size)
    }
  }
}

pub proof fn some_count_for_less(few: [Spot], all: [Spot], only: Int?, size: fn(Spot) -> Int) {
  require are_distinct(few), every spot in few { size(spot) == 0 or all.has(spot) }
  require every spot in all { size(spot) >= 0 }
  claim sum_of(few, only, size) <= sum_of(all, only, size)

  some_add_up_to_less(few, all, spot => if only is none or only == spot.shape {
    size(spot)
  } else {
    0
  })
}

// Whether a message's objects are too few and too small to be refused, under any limit.
pub spec fn is_compact(view: View) -> Bool {
  opaque

  not overlaps(view)
    and total(view, none) <= view.message.size
    and object_count(view, objects(view)) <= view.message.size
}
