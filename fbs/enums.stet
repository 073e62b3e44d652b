// Numbers an enum's members.

import ../core/absence { Absence }
import ../core/description { Kind }
import ./literal { Literal }
import ./location { SchemaError }
import ./names { built_in }
import ./syntax

pub type Enum { pub readonly kind: Kind, is_flags: Bool, values: Map<Text, i128> }

pub fn Enum.new(source: syntax.Enum) -> Enum fails SchemaError {
  underlying = source.underlying
  kind = integer_kind(underlying.name) else fail underlying.location.error(
    "an enum's type has to be an integer, not {underlying.name}"
  )

  var values = Map<Text, i128>(), next: i128 = 0
  for member in source.members {
    given: i128? = if member.value is some(literal) { literal.integer() } else { next }
    if given is some(number)
        and value_of(number, source.is_flags) is some(value)
        and fits(value, kind) {
      values[member.name] = value
      next = number + 1
    } else {
      fail member.location.error("the value of {member.name} doesn't fit its enum")
    }
  }

  Enum { kind, is_flags: source.is_flags, values }
}

fn integer_kind(name: Str) -> Kind? {
  kind = try built_in(name)
  if fits(0, kind) { kind } else { none }
}

fn fits(value: i128, kind: Kind) -> Bool { Absence.of(kind, :int(value)) is not none }

fn value_of(number: i128, is_flags: Bool) -> i128? {
  if not is_flags { return number }
  if 0 <= number < 64 { u64(1) << Int(number) } else { none }
}

// Returns the number that a default stands for, or none if it names anything but members.
pub fn Enum.value(self, default: Literal) -> i128? {
  match default {
    :string(list) if @is_flags => {
      var bits: u64 = 0
      for name in list.words() { bits |= try u64.of(try @values.get(name)) }
      bits
    }
    :word(name) | :string(name) => @values.get(name)
    :number(_) | :empty_vector => default.integer()
  }
}
