// Turns a table's declaration into a table of a layout.

import ../core/description { Field, LayoutError, Table, max_nesting }
import ./defaults
import ./expansion { Expansion }
import ./location { SchemaError }
import ./slots { Written }
import ./syntax
import ./types { Types }

pub fn table_of(
  name: Str,
  declared: [syntax.Field],
  types: Types,
  edit expansion: Expansion,
) -> Table fails SchemaError {
  fields = slots.in_order(declared.map(each => Written {
    field: field_of(name, each, types, edit expansion),
    id: each.attributes.id,
    location: each.location,
  }))

  Table { name, fields }
}

fn field_of(owner: Str, field: syntax.Field, types: Types, edit expansion: Expansion) -> Field
    fails SchemaError {
  if field.length is not none {
    fail field.location.error("only a struct can hold a fixed array")
  }

  if field.vectors > max_nesting {
    fail field.location.error("{LayoutError.too_deep("{owner}.{field.name}")}")
  }

  base = types.names.find(field.base, edit expansion)
  if field.attributes.collection is not :list and field.vectors == 1 and types.has_key(base) {
    fail field.location.error(
      "{field.name} has to keep its order, since {field.base.name} has a key"
    )
  }

  definition = types.definition(base)

  // Compiling a layout spells out the field's full name, and copies the type for each level of
  // vector.
  (kinds, name_bytes) = definition.extent()
  copies = i128(max(field.vectors, 1))
  expansion.add(
    field.location,
    kinds: copies * (kinds + field.vectors),
    name_bytes: copies * name_bytes + owner.size + 1 + field.name.size,
  )

  var kind = definition.kind()
  for level in reverse 0..field.vectors {
    kind = match if level == 0 { field.attributes.collection } else { :list } {
      :list => :list(kind)
      :bag => :bag(kind)
      :set => :set(kind)
    }
  }

  Field { name: field.name, if_absent: defaults.if_absent(field, kind, definition.as_enum()), kind }
}
