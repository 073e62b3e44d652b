// That the budget counts each of a message's objects exactly once.

part of budget

// What has been charged. The `open` objects haven't been read to their ends, and each leads to the
// next.
pub spec data Ledger {
  view: View,
  done: List<Spot> = [],
  open: List<Spot> = [],
  long_vtables: List<Spot> = [],
  vtables: List<List<u8>> = [],
}

spec fn Ledger.is_sound(self) -> Bool {
  opaque

  are_distinct(@done)
    and @open.strictly_sorted((a, b) => a.at < b.at)
    and (every spot in @open { is_object(@view, spot) and not @done.has(spot) })
    and (every spot in @done { is_object(@view, spot) and @has_covered(spot) })
    and are_distinct(@long_vtables)
    and (every vtable in @long_vtables { counting.vtables(@view).has(vtable) })
    and are_distinct(@vtables)
    and every vtable in @vtables { may_be_made(@view, vtable) }
}

// Whether all that an object links to has been read, and its vtable's extra slots counted.
pub spec fn Ledger.has_covered(self, spot: Spot) -> Bool {
  vtable = vtable_for(@view, spot)
  (every target in @view.outline(spot).links { @done.has(target) })
    and (extra_size(@view, vtable) == 0 or @long_vtables.has(vtable))
}

pub spec fn is_valid(view: View) -> Bool {
  meaning.message_value(view.shapes, view.message) is not none
}

// Whether the result has this vtable, or it's that of an empty table.
pub spec fn may_be_made(view: View, vtable: [u8]) -> Bool {
  opaque

  value = meaning.message_value(view.shapes, view.message) else return true
  canonical.is_vtable_for(view.shapes, value, vtable)
}

// Where the last open object is.
pub spec fn reach(open: [Spot]) -> Int {
  if open.last() is some(spot) { spot.at } else { -1 }
}

pub spec fn Ledger.can_open(self, spot: Spot) -> Bool {
  is_object(@view, spot)
    and @view.shapes.is_target(spot.shape)
    and not @done.has(spot)
    and reach(@open) < spot.at
}

pub spec fn Ledger.opening(self, spot: Spot) -> Ledger { Ledger { ..self, open: @open + [spot] } }

pub spec fn Ledger.can_close(self, spot: Spot) -> Bool {
  @open.last() == spot and @has_covered(spot)
}

pub spec fn Ledger.closing(self, spot: Spot) -> Ledger {
  Ledger { ..self, done: @done + [spot], open: @open.slice(0, @open.size - 1) else [] }
}

// The most nodes that the objects which have been read can take.
pub spec fn Ledger.node_limit(self) -> Int { node_limit(@view, @done) }

spec fn node_limit(view: View, done: [Spot]) -> Int {
  opaque

  claim result >= 0

  object_count(view, done)
}

spec fn Ledger.total(self, only: Int?) -> Int {
  opaque

  sum_of(@done, only, spot => object_size(@view, spot))
    + sum_of(@open, only, spot => object_size(@view, spot))
    + sum_of(@long_vtables, only, vtable => extra_size(@view, vtable))
}

spec fn Ledger.vtables_size(self) -> Int { @vtables.sum(vtable => vtable.size) }

spec fn total_in(first: [u32], other: Map<ShapeId, u32>, shape: Int) -> Int {
  if not 0 <= shape < 1 << 32 { return 0 }
  if first.get(shape) is some(total) { Int(total) } else { Int(other.get(u32(shape)) else 0) }
}

spec fn has_totals(first: [u32], other: Map<ShapeId, u32>, ledger: Ledger) -> Bool {
  opaque

  every shape in 0..ledger.view.shapes.all.size {
    total_in(first, other, shape) == ledger.total(shape) <= ledger.view.message.size
  }
}

// Whether this is `earlier` with `size` more bytes for one shape.
spec fn Ledger.adds(self, earlier: Ledger, shape: Int, size: Int) -> Bool {
  @is_sound()
    and identical(@view, earlier.view)
    and @vtables == earlier.vtables
    and 0 <= shape < @view.shapes.all.size
    and @total(none) == earlier.total(none) + size
    and every each in 0..@view.shapes.all.size {
      @total(each) == earlier.total(each) + if each == shape { size } else { 0 }
    }
}

proof fn object_is_counted(ledger: Ledger, spot: Spot) {
  require ledger.is_sound(), ledger.can_open(spot)

  spec next = ledger.opening(spot)
  spec size = object_size(ledger.view, spot)
  claim next.adds(ledger, spot.shape, size)
}

proof fn slots_are_counted(ledger: Ledger, spot: Spot) {
  spec vtable = vtable_for(ledger.view, spot)
  spec size = extra_size(ledger.view, vtable)
  spec next = Ledger { ..ledger, long_vtables: ledger.long_vtables + [vtable] }

  require ledger.is_sound(),
    is_object(ledger.view, spot),
    not ledger.long_vtables.has(vtable),
    size > 0

  claim next.adds(ledger, spot.shape, size)

  counting.vtables_are_those_of_objects(ledger.view)
}

proof fn ledger_counts_less(ledger: Ledger, only: Int?) {
  spec view = ledger.view

  require ledger.is_sound()

  claim ledger.total(only) <= counting.total(view, only)

  counting.some_count_for_less(
    ledger.done + ledger.open,
    counting.objects(view),
    only,
    spot => object_size(view, spot),
  )
  counting.some_count_for_less(
    ledger.long_vtables,
    counting.vtables(view),
    only,
    vtable => extra_size(view, vtable),
  )
}

proof fn totals_grow(
  first: [u32],
  other: Map<ShapeId, u32>,
  ledger: Ledger,
  next: Ledger,
  shape: Int,
  size: Int,
  limit: Size?,
  at: Size,
) {
  spec view = ledger.view
  spec total = total_in(first, other, shape)

  require has_totals(first, other, ledger), next.adds(ledger, shape, size)

  claim total <= view.message.size
  claim if total + size > view.message.size { is_reason(view, limit, :overlapping(at)) }
  claim if limit is some(bytes) and next.total(none) > view.message.size + bytes {
    is_reason(view, limit, :over_limit)
  }

  ledger_counts_less(next, shape)
}

proof fn vtable_is_counted(ledger: Ledger, vtable: [u8], first: [u32], other: Map<ShapeId, u32>) {
  spec view = ledger.view
  spec next = Ledger { ..ledger, vtables: ledger.vtables + [vtable] }

  require ledger.is_sound(), has_totals(first, other, ledger)
  require may_be_made(view, vtable), not ledger.vtables.has(vtable)

  claim next.is_sound()
    and has_totals(first, other, next)
    and next.total(none) == ledger.total(none)
  claim if is_valid(view) { next.vtables_size() <= counting.canonical_size(view) }

  if meaning.message_value(view.shapes, view.message) is some(value) {
    canonical.vtables_fit(view.shapes, value, next.vtables)
  }
}

proof fn object_is_closed(ledger: Ledger, spot: Spot, first: [u32], other: Map<ShapeId, u32>) {
  spec next = ledger.closing(spot)

  require ledger.is_sound(), has_totals(first, other, ledger), ledger.can_close(spot)

  claim next.is_sound()
    and has_totals(first, other, next)
    and next.total(none) == ledger.total(none)
  claim next.node_limit() == ledger.node_limit() + 1 + ledger.view.vtables(spot).size

  unfold ledger.is_sound()
  prove ledger.open == next.open + [spot]
}

// There's room for the nodes of an open object, unless the message has too many.
pub proof fn open_object_has_room(budget: Budget, spot: Spot) {
  spec ledger = budget.ledger
  spec view = ledger.view

  require ledger.open.has(spot)

  claim not ledger.done.has(spot)
  claim ledger.node_limit() + 1 + view.vtables(spot).size < 1 << 32
    or is_reason(view, budget.limit, :too_large)

  counting.some_add_up_to_less(
    ledger.done + [spot],
    counting.objects(view),
    each => 1 + view.vtables(each).size,
  )
}

proof fn ledger_counts_all(ledger: Ledger, only: Int?) {
  spec view = ledger.view

  require ledger.is_sound(), ledger.done.has(view.root()), ledger.open.size == 0

  claim counting.total(view, only) <= ledger.total(only)

  counting.objects_are_least(view, ledger.done)
  counting.vtables_are_those_of_objects(view)
  counting.some_count_for_less(
    counting.objects(view),
    ledger.done,
    only,
    spot => object_size(view, spot),
  )
  counting.some_count_for_less(
    counting.vtables(view),
    ledger.long_vtables,
    only,
    vtable => extra_size(view, vtable),
  )
}

// Once the root has been read, every object has been charged.
pub proof fn all_is_counted(budget: Budget) {
  spec ledger = budget.ledger
  spec view = ledger.view

  require ledger.done.has(view.root()), ledger.open.size == 0

  claim not counting.overlaps(view)
  claim if budget.limit is some(bytes) { counting.total(view, none) <= view.message.size + bytes }

  ledger_counts_all(ledger, none)
}
