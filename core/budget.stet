// Counts what the reader takes in, and refuses a message before it has cost too much.

import ./shapes { ShapeId }
import ./wire { MessageError }

pub type Budget {
  pub readonly message_size: Size,
  pub readonly limit: Size?,
  // For each shape, the total size of the objects that have been read as it.
  first_shapes: List<u32>,
  other_shapes: Map<ShapeId, u32> = Map(),
  // Under a limit, the total for all shapes, and that of the canonical vtables that have been made.
  pub readonly objects_size: Int = 0,
  pub readonly vtables_size: Int = 0,
}
  claim @message_size < 1 << 31
  claim 0 <= @objects_size <= @message_size + (@limit else 0)
  claim 0 <= @vtables_size <= (@limit else 0)

pub fn Budget.new(message_size: Size, shape_count: Size, limit: Size?) -> Budget {
  proved require message_size < 1 << 31

  // Under a limit, memory can't grow with the number of shapes.
  listed = if limit is none { shape_count } else { min(shape_count, message_size) }
  Budget { message_size, limit, first_shapes: List.filled(listed, u32(0)) }
}

// Counts the size of the object at `at` against its shape, and against the limit. Objects that
// don't overlap always fit in the message. Those that do could make a small one hold gigabytes of
// distinct values.
pub fn Budget.charge(edit self, shape: ShapeId, at: Size, size: Size) fails MessageError {
  claim never panics
  claim if fails {
    fails :overlapping(_) or (fails :over_limit and @limit is not none)
  }

  edit total = if shape < @first_shapes.size {
    @first_shapes[shape]
  } else {
    @other_shapes.get_or_insert(shape, 0)
  }

  if size > @message_size - total { fail :overlapping(at) }
  total += u32(size)
  @check_room(size)
  if @limit is not none { @objects_size += size }
}

// Fails if an object of this size would be over the limit.
pub fn Budget.check_room(self, size: Size) fails MessageError {
  if @limit is some(limit) and @objects_size + size > @message_size + limit { fail :over_limit }
}

// Counts a canonical vtable that differs from all the earlier ones. Tables that share a vtable may
// each need a long one once their defaults are dropped, so their own sizes don't limit these. But
// the result holds each of them, apart from that of an empty table, which is no larger than the
// result's header.
pub fn Budget.charge_vtable(edit self, size: Size) fails MessageError {
  limit = @limit else return
  if @vtables_size + size > limit { fail :over_limit }
  @vtables_size += size
}
