// Puts a table's fields in slot order.

import ../core/description { Field }
import ../core/shapes { slots_for }
import ./location { Location, SchemaError }

pub data Written { field: Field, id: i128?, location: Location }

// `written` is in the schema's order.
pub fn in_order(take written: List<Written>) -> List<Field> fails SchemaError {
  spec given = old written

  claim if succeeds { result.size == given.size }

  // Without ids, the order is the schema's.
  claim if given.all(each => each.id is none) {
    succeeds and every i in 0..given.size { identical(result[i], given[i].field) }
  }

  // Otherwise each field has one, and ends up in that slot.
  claim if succeeds and given.any(each => each.id is not none) {
    every each in given {
      any i in 0..result.size {
        identical(result[i], each.field) and each.id == slots_for(result, i + 1) - 1
      }
    }
  }

  if written.any(each => each.id is not none) {
    written.sort_by(each => each.id else -1)  // One without an id comes first, and is refused.
    check_ids(written)
  }

  written.map(each => each.field)
}

spec fn fields_of(written: [Written]) -> [Field] { written.map(each => each.field) }

fn check_ids(sorted: [Written]) fails SchemaError {
  spec fields = fields_of(sorted)

  claim if succeeds {
    every i in 0..sorted.size { sorted[i].id == slots_for(fields, i + 1) - 1 }
  }

  var taken = 0
  for each in sorted {
    id = each.id
      else fail each.location.error("{each.field.name} needs an id, since another field has one")
    width = if each.field.kind is :union(_) { 2 } else { 1 }
    if id < width - 1 {
      fail each.location.error("{each.field.name} would begin before slot 0")
    }

    first = id - (width - 1)
    if first < taken { fail each.location.error("slot {first} is taken twice") }
    if first > taken { fail each.location.error("no field takes slot {taken}") }
    taken += width
  }
}
