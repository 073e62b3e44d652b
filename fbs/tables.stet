// Turns a table's declaration into the fields of a layout.

import ../core/schema { Field, Kind }
import ./defaults
import ./place { SchemaError }
import ./slots { Written }
import ./syntax
import ./types { Types }

pub fn table_fields(declared: [syntax.Field], types: Types) -> List<Field> fails SchemaError {
  slots.in_order(declared.map(each => Written {
    field: table_field(each, types),
    id: each.attributes.id,
    place: each.place,
  }))
}

fn table_field(field: syntax.Field, types: Types) -> Field fails SchemaError {
  if field.length is not none {
    fail field.place.error("only a struct can hold a fixed array")
  }

  base = types.names.find(field.base)
  if field.attributes.collection is not :list and field.vectors == 1 and types.has_key(base) {
    fail field.place.error("{field.name} has to keep its order, since {field.base.name} has a key")
  }

  var kind = types.kind(base)
  for level in reverse 0..field.vectors {
    kind = match if level == 0 { field.attributes.collection } else { :list } {
      :list => :list(kind)
      :bag => :bag(kind)
      :set => :set(kind)
    }
  }

  Field { name: field.name, if_absent: defaults.if_absent(field, kind, types.enum(base)), kind }
}
