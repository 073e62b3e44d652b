// That the reader charges each object once, when it's first attempted.

part of reader

spec fn ObjectRef.spot(self) -> Spot { Spot { at: @at, shape: @shape } }

spec fn Reader.view(self) -> View { View { shapes: @shapes, message: @message } }

spec fn Reader.may_refuse(self, error: MessageError) -> Bool {
  not @is_valid() or is_reason(@view(), @budget.limit, error)
}

spec fn Reader.agrees_with_ledger(self) -> Bool {
  ledger = @budget.ledger
  identical(ledger.view, @view())
    and is_stack(@view(), @pending)
    and (every object: ObjectRef { @has_read(object) == ledger.done.has(object.spot()) })
    and (every object: ObjectRef {
      @long_vtables.has(object) == ledger.long_vtables.has(object.spot())
    })
    and (every object, _ in @other_nodes { ledger.done.has(object.spot()) })
    and every bytes in ledger.vtables { @vtables.has(bytes) }
}

// The pending objects that have been attempted.
spec fn opened(pending: [Task]) -> [Spot] {
  opaque

  top = pending.last() else return []
  opened(pending[..pending.size - 1]) + if top.is_retry { [top.object.spot()] } else { [] }
}

// Whether each pending object lies beyond the attempted ones that are below it. So none of those
// can be pushed again.
spec fn is_stack(view: View, pending: [Task]) -> Bool {
  opaque

  top = pending.last() else return true
  below = pending[..pending.size - 1]
  is_stack(view, below)
    and is_object(view, top.object.spot())
    and reach(opened(below)) < top.object.at
}

spec fn Reader.has_room_for_nodes(self, unread: Int) -> Bool {
  @graph.nodes.size <= @budget.ledger.node_limit() + unread
}

spec fn Reader.is_between_attempts(self) -> Bool {
  @budget.ledger.open == opened(@pending) and @has_room_for_nodes(0)
}

spec fn Reader.can_charge(self, object: ObjectRef, is_retry: Bool) -> Bool {
  ledger = @budget.ledger
  is_object(@view(), object.spot())
    and @has_room_for_nodes(0)
    and reach(opened(@pending)) <= object.at
    and if is_retry { ledger.open.last() == object.spot() } else { ledger.can_open(object.spot()) }
}

spec fn Reader.is_counting(self, earlier: Reader, object: ObjectRef, is_retry: Bool) -> Bool {
  @can_charge(object, is_retry) and @budget.ledger.open == earlier.budget.ledger.open
}

spec fn Reader.can_close(self, object: ObjectRef) -> Bool {
  @budget.ledger.can_close(object.spot())
    and @has_room_for_nodes(1 + @view().vtables(object.spot()).size)
}

spec fn Reader.has_charged(
  self,
  earlier: Reader,
  object: ObjectRef,
  is_retry: Bool,
  is_read: Bool,
) -> Bool {
  @budget.ledger.open == earlier.budget.ledger.open + (if is_retry { [] } else { [object.spot()] })
    and if is_read {
      @can_close(object) and @pending == earlier.pending
    } else {
      @has_room_for_nodes(0)
    }
}

// Whether the object that's being read is at or before `from`, and may link to `target`.
spec fn Reader.may_visit(self, from: Int, target: Spot) -> Bool {
  reach(@budget.ledger.open) <= from
    and reach(opened(@pending)) <= from
    and (target.at <= from or is_object(@view(), target))
}

spec fn Reader.may_follow(self, link: Int, shape: Int) -> Bool {
  @has_room_for_nodes(0) and @may_visit(link, @view().follow(link, shape))
}

// Whether all that has been charged since is `target`, which has then been read.
spec fn Reader.has_visited(self, earlier: Reader, target: Spot, is_read: Bool) -> Bool {
  ledger = @budget.ledger
  before = earlier.budget.ledger
  identical(ledger, Ledger { ..before, done: ledger.done })
    and (ledger.done == before.done or (is_read and ledger.done == before.done + [target]))
    and (not is_read or (ledger.done.has(target) and @pending == earlier.pending))
    and @has_room_for_nodes(0)
}

spec fn Reader.has_read_all(self, targets: [Spot]) -> Bool {
  every target in targets { @budget.ledger.done.has(target) }
}

spec fn Reader.has_counted_slots(self, object: ObjectRef) -> Bool {
  vtable = counting.vtable_for(@view(), object.spot())
  counting.extra_size(@view(), vtable) == 0 or @budget.ledger.long_vtables.has(vtable)
}

proof fn reading_begins(view: View, ledger: Ledger, root: ObjectRef) {
  spec pending = [Task { object: root }]

  require root.spot() == view.root(), ledger.done.size == 0

  claim is_stack(view, pending) and opened(pending) == [] and ledger.node_limit() == 0
}

proof fn task_is_pushed(view: View, pending: [Task], object: ObjectRef) {
  spec longer = pending + [Task { object }]

  require is_stack(view, pending),
    is_object(view, object.spot()),
    reach(opened(pending)) < object.at

  claim is_stack(view, longer) and opened(longer) == opened(pending)
}

proof fn attempt_begins(current: Budget, before: [Task], after: [Task]) {
  spec view = current.ledger.view

  require before.size > 0, is_stack(view, before), current.ledger.open == opened(before)

  spec last = before.size - 1
  spec top = before[last]
  spec spot = top.object.spot()

  require after == before.with_item_at(last, Task { ..top, is_retry: true })

  claim is_stack(view, after) and is_object(view, spot) and opened(after).last() == spot
  claim opened(after) == opened(before) + if top.is_retry { [] } else { [spot] }
  claim if top.is_retry {
    not current.ledger.done.has(spot)
  } else {
    reach(opened(before)) < spot.at
  }
}

proof fn attempt_ends(view: View, pending: [Task]) {
  require pending.size > 0, is_stack(view, pending), pending[pending.size - 1].is_retry

  spec below = pending[..pending.size - 1]
  claim is_stack(view, below)
    and opened(pending) == opened(below) + [pending[pending.size - 1].object.spot()]
}

proof fn outline_grows(original: StoredTable, members: [Member], low: Int, high: Int) {
  require 0 <= low <= high <= members.size
  decreases high
  claim original.outline(members, low).size() <= original.outline(members, high).size()

  if low < high { outline_grows(original, members, low, high - 1) }
}

proof fn member_is_counted(view: View, spot: Spot, shape: TableShape, index: Int) {
  spec original = view.table_at(spot.at)

  require view.shapes.is_table(spot.shape, shape), 0 <= index < shape.members.size
  require is_object(view, spot), spot.at < view.message.size

  spec member = shape.members[index]
  spec earlier = original.outline(shape.members, index)
  spec outline = original.outline(shape.members, index + 1)
  spec is_present = original.offset(member) > 0
  spec is_link = is_present and member.storage is :link(_)
  claim outline.size() == earlier.size() + if is_present { member.size } else { 0 }
  claim outline.links
    == if is_link { earlier.links + [original.link(member)] } else { earlier.links }
  claim 4 + outline.size() <= counting.object_size(view, spot)
  claim not is_link or is_object(view, original.link(member))

  outline_grows(original, shape.members, index + 1, shape.members.size)
  stored.present_links_are_outlined(original, shape.members, shape.members.size)
  counting.targets_are_objects(view, spot)
}

proof fn vtable_may_be_made(original: StoredTable, current: Graph, id: Int, shape: TableShape) {
  spec shapes = original.shapes
  spec view = View { shapes, message: original.message }
  spec value = object_value(shapes, id, original.message, original.at)

  require shapes.is_table(id, shape), identical(shapes, current.shapes)
  require current.root == root_part(shapes, original.message)
  require not budget.is_valid(view)
    or (value is some(found) and is_part_or_default(current, Part { shape: id, value: found }))

  claim budget.may_be_made(view, packing(shape.members, original.cells(shape)).vtable())

  if budget.is_valid(view) and value is some(found) {
    stored.cells_come_from_the_value(original, id, shape, found)
    canonical.empty_table_has_no_slots(shapes, Part { shape: id, value: found })
    graph.targets_are_parts(current, Part { shape: id, value: found })
  }
}
