// That the check accepts what the writer gives. Such a message is arranged, and that arrangement is
// the plan that the scan is shown to follow.

part of check

spec fn has_plan(view: View) -> Bool {
  opaque

  arrangement.is_arranged(view, written_spots(view))
}

spec fn is_planned(view: View, spot: Spot) -> Bool {
  opaque

  has_plan(view) and written_spots(view).has(spot)
}

spec fn are_planned(view: View, spots: [Spot]) -> Bool {
  every spot in spots { is_planned(view, spot) }
}

// Whether this object is in the plan, as all that has been noted is.
spec fn Scanner.expects(self, spot: Spot) -> Bool {
  is_planned(@view(), spot) and are_planned(@view(), @noted)
}

// Whether these are the plan's first objects, and its next one is at `at`.
spec fn keeps_to_plan(view: View, done: [Spot], at: Int) -> Bool {
  plan = written_spots(view)
  plan.slice(0, done.size) == done
    and at == arrangement.start_of(plan, done.size, view.message.size)
}

proof fn written_message_has_a_plan(view: View) {
  claim if arrangement.is_as_written(view) { has_plan(view) and arrangement.has_header(view) }

  if arrangement.is_as_written(view) { arrangement.written_message_is_arranged(view) }
}

proof fn plan_begins(view: View) {
  spec first = arrangement.start_of(written_spots(view), 0, view.message.size)
  claim if has_plan(view) {
    arrangement.has_header(view)
      and is_planned(view, view.root())
      and is_padding(view.message, 4 + view.shapes.identifier.size, first, true)
  }

  arrangement.mentioned_are_targets(view, written_spots(view))
}

proof fn planned_object_is_tidy(view: View, spot: Spot) {
  claim if is_planned(view, spot) {
    is_tidy(view, spot)
      and spot.at % 4 == 0
      and are_planned(view, view.vtables(spot))
      and are_planned(view, view.outline(spot).links)
  }

  spec plan = written_spots(view)
  unfold is_planned(view, spot)
  if has_plan(view) and plan.find(spot) is some(index) {
    arrangement.chain_has(view, plan, view.message.size, index)
    arrangement.mentioned_are_targets(view, plan)
    prove every target in view.targets(spot) { plan.has(target) and is_planned(view, target) }
  }
}

proof fn planned_objects_are_apart(view: View, a: Spot, b: Spot) {
  require is_planned(view, a), is_planned(view, b), a.at == b.at
  claim a == b

  if written_spots(view).find(a) is some(index) {
    arrangement.positions_give_the_order(view, written_spots(view), view.message.size, index)
  }
}

proof fn planned_object_can_be_noted(scanner: Scanner, spot: Spot) {
  require scanner.is_sound(scanner.message.size), 0 <= spot.at <= scanner.message.size - 4

  spec known = scanner.shape_at[spot.at / 4]
  claim if scanner.expects(spot) { spot.at % 4 == 0 and (known == 0 or known == spot.shape + 1) }

  planned_object_is_tidy(scanner.view(), spot)
  if scanner.expects(spot) and known != 0 {
    planned_objects_are_apart(scanner.view(), spot, Spot {
      at: 4 * (spot.at / 4),
      shape: known - 1,
    })
  }
}

// Whether the scan has noted just what the plan's first objects mention.
spec fn Scanner.has_noted_for(self, done: [Spot]) -> Bool {
  has_plan(@view())
    and written_spots(@view()).slice(0, done.size) == done
    and @noted == mentioned(@view(), done)
}

// The plan's next object has been noted, and nothing has been in the padding before it.
proof fn plan_is_followed(scanner: Scanner, done: [Spot]) {
  spec view = scanner.view()
  spec plan = written_spots(view)
  spec size = view.message.size
  spec next = arrangement.start_of(plan, done.size, size)

  require scanner.is_sound(size)

  claim if scanner.has_noted_for(done) {
    are_planned(view, scanner.noted)
      and (done.size == plan.size or scanner.has_noted(plan[done.size]))
      and every i, known in scanner.shape_at {
        known == 0 or 4 * i >= next or (done.size > 0 and 4 * i <= done[done.size - 1].at)
      }
  }

  if scanner.has_noted_for(done) {
    arrangement.mentioned_are_targets(view, plan)
    arrangement.mentioned_are_targets(view, done)
    prove every spot in scanner.noted { plan.has(spot) }
    arrangement.positions_give_the_order(view, plan, size, done.size)
    if done.size > 0 {
      arrangement.positions_give_the_order(view, plan, size, done.size - 1)
    }

    if done.size < plan.size {
      arrangement.parent_comes_earlier(view, plan, done.size)
      prove scanner.noted.has(plan[done.size])
    }
  }
}

proof fn next_object_is_noted(scanner: Scanner, done: [Spot], at: Int) {
  spec view = scanner.view()
  spec plan = written_spots(view)
  spec size = view.message.size

  require scanner.is_sound(size), scanner.has_scanned(done, at), 0 <= at < size

  spec spot = Spot { at, shape: scanner.shape_at[at / 4] - 1 }
  claim if has_plan(view) and keeps_to_plan(view, done, at) {
    scanner.has_noted(spot)
      and scanner.expects(spot)
      and plan.slice(0, done.size + 1) == done + [spot]
      and arrangement.is_padded(view, spot, arrangement.start_of(plan, done.size + 1, size))
      and at + 4 <= arrangement.content_end(view, spot)
      and (done.size == 0 or object_at(view, spot).precedes(object_at(view, done[done.size - 1])))
  }

  claim scanner.noted + view.targets(spot) == mentioned(view, done + [spot])

  unfold scanner.has_scanned(done, at)
  if has_plan(view) and keeps_to_plan(view, done, at) { plan_is_followed(scanner, done) }
}

proof fn plan_ends(view: View, done: [Spot]) {
  claim if has_plan(view) and keeps_to_plan(view, done, view.message.size) {
    arrangement.is_arranged(view, done)
  }

  unfold has_plan(view)
}
