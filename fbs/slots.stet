// Puts a table's fields in slot order.

import ../core/schema { Field }
import ./place { Place, SchemaError }

pub data Written { field: Field, id: i128?, place: Place }

// `written` is in the schema's order.
pub fn in_order(take written: List<Written>) -> List<Field> fails SchemaError {
  if written.any(each => each.id is not none) {
    written.sort_by(each => each.id else -1)  // One without an id comes first, and is refused.
    check_ids(written)
  }

  var fields = List<Field>()
  for each in take written { fields.push(take each.field) }
  fields
}

fn check_ids(sorted: [Written]) fails SchemaError {
  var taken = 0
  for each in sorted {
    id = each.id
      else fail each.place.error("{each.field.name} needs an id, since another field has one")
    width = if each.field.kind is :union(_) { 2 } else { 1 }
    if id < width - 1 {
      fail each.place.error("{each.field.name} would begin before slot 0")
    }

    first = id - (width - 1)
    if first < taken { fail each.place.error("slot {first} is taken twice") }
    if first > taken { fail each.place.error("no field takes slot {taken}") }
    taken += width
  }
}
