// What a message's objects count for, by the rules in NOTES.md, and so which valid messages may be
// refused. Only claims use this.

part proofs/counting

import ./canonical { canonical_message }
import ./meaning
import ./stored { Spot, View }
import ./wire { MessageError }

// Whether this is a true reason to refuse a valid message.
pub spec fn is_reason(view: View, limit: Int?, error: MessageError) -> Bool {
  opaque

  match error {
    :overlapping(_) => overlaps(view)
    :too_large => canonical_size(view) >= 1 << 31 or object_count(view, objects(view)) >= 1 << 32
    :over_limit => limit is some(bytes) and is_over(view, bytes)
    else => false
  }
}

// Whether the objects of one type add up to more than the message.
pub spec fn overlaps(view: View) -> Bool {
  any shape in 0..view.shapes.all.size { total(view, shape) > view.message.size }
}

pub spec fn is_over(view: View, limit: Int) -> Bool {
  canonical_size(view) > limit or total(view, none) > view.message.size + limit
}

pub spec fn canonical_size(view: View) -> Int {
  value = meaning.message_value(view.shapes, view.message) else return 0
  canonical_message(view.shapes, value).size
}

// Each table counts twice here, since it may need a vtable of its own.
pub spec fn object_count(view: View, spots: [Spot]) -> Int {
  spots.sum(spot => 1 + view.vtables(spot).size)
}

// What the objects of one shape add up to, or those of all shapes if `only` is none.
pub spec fn total(view: View, only: Int?) -> Int {
  opaque

  sum_of(objects(view), only, spot => object_size(view, spot))
    + sum_of(vtables(view), only, vtable => extra_size(view, vtable))
}

pub spec fn sum_of(spots: [Spot], only: Int?, size: fn(Spot) -> Int) -> Int {
  spots.sum(spot => if only is none or only == spot.shape { size(spot) } else { 0 })
}

// A text or a collection counts as its items, and a table as four bytes and its fields.
pub spec fn object_size(view: View, spot: Spot) -> Int {
  view.outline(spot).size() + if view.shape(spot) is :table(_) { 4 } else { 0 }
}

// The slots that a vtable has beyond those of a type that it's used for.
pub spec fn extra_size(view: View, vtable: Spot) -> Int {
  :table(source) = view.shape(vtable) else return 0
  max(Int(view.message.le16(vtable.at) else 0) - 4 - 2 * source.members.size, 0)
}

// The root and all that it leads to, once for each type that they're read as.
pub spec fn objects(view: View) -> [Spot] {
  opaque

  distinct(reached(view, view.message.size))
}

// Their vtables, once for each type of table that uses them.
pub spec fn vtables(view: View) -> [Spot] {
  opaque

  distinct(
    objects(view).filter(spot => view.shape(spot) is :table(_)).map(spot => vtable_for(view, spot))
  )
}

pub spec fn vtable_for(view: View, spot: Spot) -> Spot {
  Spot { ..spot, at: wire.vtable_of(view.message, spot.at) }
}

// All that's within `depth` links of the root. Links lead forward, so no path has more than the
// message has bytes.
spec fn reached(view: View, depth: Int) -> [Spot] {
  decreases max(depth, 0)

  if depth <= 0 { return [view.root()] }
  [view.root()] + reached(view, depth - 1).flat_map(spot => next_to(view, spot))
}

spec fn next_to(view: View, spot: Spot) -> [Spot] {
  view.outline(spot).links.filter(target => target.at > spot.at)
}

spec fn distinct(spots: [Spot]) -> [Spot] {
  claim are_distinct(result)
  claim (every spot in spots { result.has(spot) }) and every spot in result { spots.has(spot) }

  last = spots.last() else return []
  earlier = distinct(spots[..spots.size - 1])
  if earlier.has(last) { earlier } else { earlier + [last] }
}

pub spec fn are_distinct<T: Exact + Equal>(items: [T]) -> Bool {
  every j in 0..items.size {
    every i in 0..j { items[i] != items[j] }
  }
}
