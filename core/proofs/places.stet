part of places

spec fn is_visit(messages: Messages, visit: Visit) -> Bool {
  messages.has(visit.pair) and visit.next <= visit.width == messages.width(visit.pair)
}

spec fn Walk.is_sound(self) -> Bool {
  identical(@names.shapes, @messages.shapes)
    and @differing <= @stack.size
    and (every i, visit in @stack {
      is_visit(@messages, visit) and (visit.next > 0 or i == @stack.size - 1)
    })
    and (every i in @differing..@stack.size { has_matched_so_far(@messages, @stack, i) })
    and every pair in @equal { matches_from(@messages, pair, 0) }
}

// Whether a pair matches if the rest of it does, and so does the pair above it.
spec fn has_matched_so_far(messages: Messages, stack: [Visit], depth: Int) -> Bool {
  visit = stack.get(depth) else return true
  matches_from(messages, visit.pair, 0)
    or not matches_from(messages, visit.pair, visit.next)
    or (stack.get(depth + 1) is some(above) and not matches_from(messages, above.pair, 0))
}

spec fn steps_of(messages: Messages, stack: [Visit]) -> [Step] {
  stack.map(visit => paths.step_at(messages, visit.pair, Int(visit.next) - 1))
}

// The visits below the first that differs as a whole.
spec fn outside(messages: Messages, stack: [Visit]) -> [Visit] {
  claim result.size <= stack.size and result == stack[..result.size]
  claim every visit in result { not paths.is_whole(messages, visit.pair) }
  claim result.size == stack.size or paths.is_whole(messages, stack[result.size].pair)

  stack[..stack.find_where(visit => paths.is_whole(messages, visit.pair)) else stack.size]
}

// The paths that are still to be found.
spec fn paths_left(messages: Messages, stack: [Visit]) -> [[Step]] {
  opaque

  decreases stack.size

  top = stack.last() else return []
  below = stack[..stack.size - 1]
  outer = outside(messages, stack)
  if outer.size == stack.size {
    paths_from(messages, top.pair, top.next, steps_of(messages, below))
      + paths_left(messages, below)
  } else if matches_from(messages, top.pair, top.next) {
    paths_left(messages, below)
  } else {
    [steps_of(messages, outer)] + paths_left(messages, outer)
  }
}

// How many calls of `advance` a pair could take, if nothing were skipped.
spec fn work_from(messages: Messages, pair: Pair, index: Int) -> Int {
  opaque

  decreases (messages.bytes_after(pair), max((1 << 31) - index, 0))
  claim result >= 1

  if not messages.has_index(pair, index) { return 1 }
  inside = if messages.verdict(pair, index) is :depends_on(inner) {
    work_from(messages, inner, 0)
  } else {
    0
  }

  1 + inside + work_from(messages, pair, index + 1)
}

spec fn work_left(messages: Messages, stack: [Visit]) -> Int {
  opaque

  claim result >= 0

  top = stack.last() else return 0
  work_left(messages, stack[..stack.size - 1]) + work_from(messages, top.pair, top.next)
}

proof fn fewer_visits_are_less_work(messages: Messages, stack: [Visit], depth: Int) {
  require 0 <= depth <= stack.size
  decreases stack.size
  claim work_left(messages, stack[..depth]) <= work_left(messages, stack)

  if depth < stack.size {
    fewer_visits_are_less_work(messages, stack[..stack.size - 1], depth)
  }
}

proof fn finished_visit_has_nothing_left(messages: Messages, stack: [Visit], top: Visit) {
  require stack.last() == top, is_visit(messages, top), top.next == top.width

  spec below = stack[..stack.size - 1]
  claim matches_from(messages, top.pair, top.next)
  claim paths_left(messages, stack) == paths_left(messages, below)
  claim work_left(messages, stack) > work_left(messages, below)
}

// Whether `after` is the stack `before`, with its top moved past this verdict's index.
spec fn has_passed(messages: Messages, before: [Visit], after: [Visit], verdict: Verdict) -> Bool {
  top = before.last() else return false
  moved = after.last() else return false
  after[..after.size - 1] == before[..before.size - 1]
    and moved.pair == top.pair
    and moved.next == top.next + 1
    and messages.has_index(top.pair, top.next)
    and verdict == messages.verdict(top.pair, top.next)
}

proof fn index_is_passed(messages: Messages, before: [Visit], after: [Visit], verdict: Verdict) {
  require has_passed(messages, before, after, verdict)

  spec top = before[before.size - 1]
  spec outer = outside(messages, after)
  spec is_match =
    verdict is :same or (verdict is :depends_on(inner) and matches_from(messages, inner, 0))

  claim work_left(messages, after) < work_left(messages, before)
  claim matches_from(messages, top.pair, top.next)
    == (is_match and matches_from(messages, top.pair, top.next + 1))
  claim paths_left(messages, before)
    == if is_match {
      paths_left(messages, after)
    } else if outer.size == after.size and verdict is :depends_on(inner) {
      paths_from(messages, inner, 0, steps_of(messages, after)) + paths_left(messages, after)
    } else {
      [steps_of(messages, outer)] + paths_left(messages, outer)
    }

  spec prefix = steps_of(messages, before[..before.size - 1])
  prove outer.size == outside(messages, before).size
  prove steps_of(messages, after) == prefix + [paths.step_at(messages, top.pair, top.next)]
  unfold matches_from(messages, top.pair, top.next)
  unfold paths_from(messages, top.pair, top.next, prefix)
  unfold work_from(messages, top.pair, top.next)
  unfold work_left(messages, before)
  unfold work_left(messages, after)
  unfold paths_left(messages, before)
  unfold paths_left(messages, after)
  if outer.size < after.size { prove outer == outside(messages, before) }
  if verdict is :depends_on(inner) {
    paths.only_a_match_has_no_paths(messages, inner, 0, steps_of(messages, after))
  }
}

proof fn inner_pair_is_entered(messages: Messages, before: [Visit], after: [Visit], visit: Visit) {
  require has_passed(messages, before, after, :depends_on(visit.pair)), visit.next == 0

  spec stack = after + [visit]
  claim paths_left(messages, stack) == paths_left(messages, before)
  claim work_left(messages, stack) < work_left(messages, before)

  index_is_passed(messages, before, after, :depends_on(visit.pair))
  paths.only_a_match_has_no_paths(messages, visit.pair, 0, steps_of(messages, after))
}

proof fn walk_begins(messages: Messages, stack: [Visit]) {
  require messages.are_valid(),
    stack.size == 1,
    stack[0].pair == messages.roots(),
    stack[0].next == 0
  claim paths_left(messages, stack) == paths.all_paths(messages)
}
