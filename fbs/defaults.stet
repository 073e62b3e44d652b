// Works out what a schema says that a field's absence means.

import ../core/absence { Absence }
import ../core/description { IfAbsent, Kind }
import ./enums { Enum }
import ./literal { Literal }
import ./location { SchemaError }
import ./syntax { Field }

// `enum` is the one that the field's type names, if any.
pub fn if_absent(field: Field, kind: Kind, enum: read Enum?) -> IfAbsent fails SchemaError {
  spec marks = field.attributes
  spec is_scalar =
    kind is not :text | :list(_) | :bag(_) | :set(_) | :struct(_) | :table(_) | :union(_)

  claim if succeeds {
    (result is :refuse)
      == ((marks.is_required or (marks.is_key and kind is :text)) and not marks.is_deprecated)
  }

  // These three say when a field can be dropped.
  claim if succeeds and result is not :refuse {
    (result is :unset)
      == if field.default is some(given) { given == :word("null") } else { not is_scalar }
  }

  claim if succeeds and field.default is none and result is not :refuse | :unset {
    result is :bool(false) | :int(0) or (result is :float(zero) and zero.bits() == 0)
  }

  claim if succeeds and not is_scalar and result is not :refuse | :unset {
    match field.default {
      some(:string(text)) => kind is :text and result == :text(text)
      some(:empty_vector) => kind is :list(_) | :bag(_) | :set(_) and result is :empty
      else => false
    }
  }

  // Only a default can be at fault, and one is never overruled.
  claim if field.default is none { succeeds } else { fails or result is not :refuse }

  attributes = field.attributes
  is_required = not attributes.is_deprecated
    and (attributes.is_required or (attributes.is_key and kind is :text))

  default = field.default else return if is_required { :refuse } else { unstated(kind) }
  if is_required {
    fail field.location.error("{field.name} is required, so it can't have a default")
  }

  if stated(default, kind, enum) is some(value) and Absence.of(kind, value) is not none {
    return value
  }

  fail field.location.error("the default {default} doesn't fit {field.name}")
}

// Returns whether a default is any number that's zero, or else would mean 0 or false in a table's
// field. `kind` is none for a type that's declared, unless it's an enum.
pub fn is_zero(default: Literal, kind: read Kind?, enum: read Enum?) -> Bool {
  default.f64() == 0.0
    or (kind is some(known) and stated(default, known, enum) is some(:bool(false) | :int(0)))
}

fn unstated(kind: Kind) -> IfAbsent {
  match kind {
    :bool => :bool(false)
    :i8 | :u8 | :i16 | :u16 | :i32 | :u32 | :i64 | :u64 => :int(0)
    :f32 | :f64 => :float(0.0)
    :text | :list(_) | :bag(_) | :set(_) | :struct(_) | :table(_) | :union(_) => :unset
  }
}

// Returns none if it's the wrong sort of value for the kind.
fn stated(default: Literal, kind: Kind, enum: read Enum?) -> IfAbsent? {
  match kind {
    _ if default == :word("null") => :unset
    :bool if default == :word("true") or default.integer() == 1 => :bool(true)
    :bool if default == :word("false") or default.integer() == 0 => :bool(false)
    :i8 | :u8 | :i16 | :u16 | :i32 | :u32 | :i64 | :u64 => {
      :int(try if enum is some(members) { members.value(default) } else { default.integer() })
    }
    :f32 => :float(F64(try default.f32()))
    :f64 => :float(try default.f64())
    :text if default is :string(text) => :text(text)
    :list(_) | :bag(_) | :set(_) if default is :empty_vector => :empty
    else => none
  }
}
