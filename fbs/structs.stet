// Measures a schema's structs before their kinds are written out, since sixty short lines can
// describe one of 2^60 bytes.

import ../core/description { Kind, max_nesting }
import ../core/inline_type { InlineType }
import ./defaults
import ./enums { Enum }
import ./expansion { Expansion }
import ./location { SchemaError }
import ./names { Names, TypeId }
import ./syntax { Field }

const max_struct_size = 65_535

// A number, a bool or a struct. `levels` counts the structs on its deepest path, and `kinds`
// counts it and all that's inside it.
pub type Measured {
  form: Form,
  size: Size,
  alignment: Size,
  levels: Size,
  pub readonly kinds: Size,
} where size <= max_struct_size and 1 <= alignment <= 8 and levels <= max_nesting

type Form = scalar(Kind) | struct(List<Run>)

// A member, which is repeated if it's a fixed array.
type Run { item: Frozen<Measured>, count: Size }

pub fn Measured.kind(self) -> Kind {
  match @form {
    :scalar(kind) => kind
    :struct(runs) => :struct(runs.flat_map(run => List.filled(run.count, run.item.kind())))
  }
}

pub fn measure_all(
  names: Names,
  enums: Map<TypeId, Enum>,
  edit expansion: Expansion,
) -> Map<TypeId, Frozen<Measured>> fails SchemaError {
  var measurer = Measurer { names, enums, done: Map() }
  for id, each in names.declarations {
    if each.body is :struct(fields) { _ = measurer.struct(id, fields, [], edit expansion) }
  }

  measurer.done
}

type Measurer {
  names: read Names,
  enums: read Map<TypeId, Enum>,
  done: Map<TypeId, Frozen<Measured>>,
}

// `around` has the structs whose measuring led here, from the outermost.
fn Measurer.struct(
  edit self,
  id: TypeId,
  fields: [Field],
  around: [TypeId],
  edit expansion: Expansion,
) -> Frozen<Measured> fails SchemaError {
  decreases (max_nesting - around.size, 0)

  if @done.get(id) is some(known) { return known }
  if around.has(id) { fail @error(id, "contains itself") }
  if around.size >= max_nesting { fail @too_deep(around[0]) }
  if fields.is_empty() { fail @error(id, "is empty") }

  path = around + [id]
  var runs = List<Run>(), size: Size = 0, alignment: Size = 1, levels: Size = 1, kinds: Size = 1
  for field in fields {
    count = repeats(field)
    item = @member(field, path, edit expansion)
    if count > max_struct_size { fail @too_large(id) }
    size = size.round_up(item.alignment) + Int(count) * item.size
    alignment = max(alignment, item.alignment)
    levels = max(levels, item.levels + 1)
    if size.round_up(alignment) > max_struct_size { fail @too_large(id) }
    kinds += Int(count) * item.kinds
    runs.push(Run { item, count: Int(count) })
  }

  if levels > max_nesting { fail @too_deep(id) }
  measured = Frozen.of(Measured {
    form: :struct(runs),
    size: size.round_up(alignment),
    alignment,
    levels,
    kinds,
  })

  @done[id] = measured
  measured
}

fn Measurer.member(
  edit self,
  field: Field,
  around: [TypeId],
  edit expansion: Expansion,
) -> Frozen<Measured> fails SchemaError {
  decreases (max_nesting - around.size, 1)

  base = @names.find(field.base, edit expansion)
  enum: read Enum? = if base is :declared(id) { @enums.get(id) } else { none }
  kind: read Kind? = if base is :built_in(own) { own } else { enum?.kind }
  if field.default is some(default) and not defaults.is_zero(default, kind, enum) {
    fail field.location.error("{field.name} is in a struct, so it can't have a default")
  }

  if field.vectors == 0 {
    if kind is some(known) and scalar(known) is some(measured) { return measured }
    if base is :declared(id) and @names.declarations[id].body is :struct(fields) {
      // allow(deep-input): `around` grows with each level, and is refused at max_nesting.
      return @struct(id, fields, around, edit expansion)
    }
  }

  fail field.location.error("{field.name} has to be a number, a bool, an enum or a struct")
}

fn scalar(kind: Kind) -> Frozen<Measured>? {
  value = try InlineType.of(kind)
  Frozen.of(Measured {
    form: :scalar(kind),
    size: value.size,
    alignment: value.alignment,
    levels: 0,
    kinds: 1,
  })
}

fn repeats(field: Field) -> i128 fails SchemaError {
  length = field.length else return 1
  if length.integer() is some(count) and count > 0 { return count }
  fail field.location.error("an array can't have {length} items")
}

fn Measurer.too_deep(self, id: TypeId) -> SchemaError {
  @error(id, "has over {max_nesting} levels")
}

fn Measurer.too_large(self, id: TypeId) -> SchemaError {
  @error(id, "exceeds {max_struct_size.with_commas()} bytes")
}

fn Measurer.error(self, id: TypeId, problem: Str) -> SchemaError {
  @names.declarations[id].location.error("the struct {@names.full_names[id]} {problem}")
}
