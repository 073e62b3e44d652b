// Counts what the reader takes in, and refuses a message before it has cost too much.

part proofs/budget

import ./canonical
import ./counting {
  are_distinct, extra_size, is_object, is_reason, object_count, object_size, sum_of, vtable_for,
}
import ./meaning
import ./shapes { ShapeId, Shapes }
import ./stored { Spot, View }
import ./wire { MessageError }

pub type Budget {
  message_size: Size,
  pub readonly limit: Size?,
  // For each shape, the total size of the objects that have been read as it.
  first_shapes: List<u32>,
  other_shapes: Map<ShapeId, u32> = Map(),
  // Under a limit, the total for all shapes, and that of the canonical vtables that have been made.
  objects_size: Int = 0,
  vtables_size: Int = 0,
  pub readonly ledger: ProofOnly<Ledger>,
}
  claim @message_size == @ledger.view.message.size < 1 << 31 and @ledger.is_sound()
  claim has_totals(@first_shapes, @other_shapes, @ledger)
  claim if @limit is some(bytes) {
    0 <= @objects_size <= @message_size + bytes
      and 0 <= @vtables_size <= bytes
      and @objects_size == @ledger.total(none)
      and @vtables_size == @ledger.vtables_size()
  }

pub fn Budget.new(shapes: Shapes, message: [u8], limit: Size?) -> Budget {
  spec ledger = Ledger { view: View { shapes, message } }
  proved require message.size < 1 << 31
  claim never panics
  claim result.limit == limit and identical(result.ledger, ledger)

  // Under a limit, memory can't grow with the number of shapes.
  listed = if limit is none { shapes.all.size } else { min(shapes.all.size, message.size) }
  first_shapes = List.filled(listed, u32(0))
  Budget { message_size: message.size, limit, first_shapes, ledger: proof_only(ledger) }
}

// Counts the object at `at` against its shape, and against the limit. Objects that don't overlap
// always fit in the message. Those that do could make a small one hold gigabytes of distinct
// values.
pub inline fn Budget.charge_object(edit self, shape: ShapeId, at: Size, size: Size)
    fails MessageError {
  spec spot = Spot { at, shape }
  spec ledger = old @ledger
  proved require ledger.can_open(spot) and size == object_size(ledger.view, spot)
  claim never panics
  claim if succeeds { identical(@ledger, ledger.opening(spot)) }
  claim if fails error { is_reason(ledger.view, @limit, error) }

  proof object_is_counted(ledger, spot)
  @charge(shape, at, size, proof_only(ledger.opening(spot)))
}

// Does the same for the slots that a table's vtable has beyond those of its shape.
pub fn Budget.charge_slots(edit self, shape: ShapeId, at: Size, size: Size) fails MessageError {
  spec ledger = old @ledger
  spec vtable = vtable_for(ledger.view, Spot { at, shape })
  spec next = Ledger { ..ledger, long_vtables: ledger.long_vtables + [vtable] }
  proved require is_object(ledger.view, Spot { at, shape }) and not ledger.long_vtables.has(vtable)
  proved require 0 < size == extra_size(ledger.view, vtable)
  claim never panics
  claim if succeeds { identical(@ledger, next) }
  claim if fails error { is_reason(ledger.view, @limit, error) }

  proof slots_are_counted(ledger, Spot { at, shape })
  @charge(shape, at, size, proof_only(next))
}

inline fn Budget.charge(edit self, shape: ShapeId, at: Size, size: Size, next: ProofOnly<Ledger>)
    fails MessageError {
  proved require next.adds(@ledger, shape, size)
  claim never panics
  claim if succeeds { identical(@ledger, next) }
  claim if fails error { is_reason(next.view, @limit, error) }

  proof totals_grow(@first_shapes, @other_shapes, @ledger, next, shape, size, @limit, at)
  total = @total_for(shape)
  if size > @message_size - total { fail :overlapping(at) }
  if not @has_room(size) { fail :over_limit }

  if shape < @first_shapes.size {
    @first_shapes[shape] = total + u32(size)
  } else {
    @other_shapes[shape] = total + u32(size)
  }

  if @limit is not none { @objects_size += size }
  @ledger = next
}

fn Budget.total_for(self, shape: ShapeId) -> u32 {
  @first_shapes.get(shape) else @other_shapes.get(shape) else 0
}

fn Budget.has_room(self, size: Size) -> Bool {
  limit = @limit else return true
  @objects_size + size <= @message_size + limit
}

// Fails if an object that has yet to be charged is over the limit, going by its size so far.
pub fn Budget.check_room(self, shape: ShapeId, at: Size, size: Size) fails MessageError {
  spec spot = Spot { at, shape }
  proved require @ledger.can_open(spot) and size <= object_size(@ledger.view, spot)
  claim never panics
  claim if fails error { is_reason(@ledger.view, @limit, error) }

  proof object_is_counted(@ledger, spot)
  proof ledger_counts_less(@ledger.opening(spot), none)
  if not @has_room(size) { fail :over_limit }
}

// Counts a canonical vtable that differs from all the earlier ones. Tables that share a vtable may
// each need a long one once their defaults are dropped, so their own sizes don't limit these. But
// the result holds each of them, apart from that of an empty table, which is no larger than the
// result's header.
pub fn Budget.charge_vtable(edit self, vtable: [u8]) fails MessageError {
  spec ledger = old @ledger
  spec next = Ledger { ..ledger, vtables: ledger.vtables + [vtable] }
  proved require may_be_made(ledger.view, vtable) and not ledger.vtables.has(vtable)
  claim never panics
  claim if succeeds { identical(@ledger, next) }
  claim if fails error and is_valid(ledger.view) { is_reason(ledger.view, @limit, error) }

  proof vtable_is_counted(ledger, vtable, @first_shapes, @other_shapes)
  if @limit is some(limit) {
    if @vtables_size + vtable.size > limit { fail :over_limit }
    @vtables_size += vtable.size
  }

  @ledger = proof_only(next)
}

// Tells the proofs that the last object to be charged has now been read. It builds to nothing.
pub fn Budget.close(edit self, spot: ProofOnly<Spot>) {
  proved require @ledger.can_close(spot)
  claim never panics
  claim identical(@ledger, (old @ledger).closing(spot))
  claim @ledger.node_limit() == (old @ledger).node_limit() + 1 + @ledger.view.vtables(spot).size

  proof object_is_closed(@ledger, spot, @first_shapes, @other_shapes)
  @ledger = proof_only(@ledger.closing(spot))
}
