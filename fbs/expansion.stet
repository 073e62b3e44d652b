// Limits what a schema expands to. A layout spells out each field's type, and each name in full, so
// a few kilobytes of text could otherwise ask for more memory than there is.

import ./location { Location, SchemaError }

// This has room for two of the largest struct that the format allows, at its deepest.
pub const default_limit: Size = 300_000_000

// The weights are in proportion to the memory that each takes while a layout is compiled.
const per_kind = 32
const per_name_byte = 4

pub type Expansion { limit: Size, used: Size }

pub fn Expansion.new(limit: Size) -> Expansion { Expansion { limit, used: 0 } }

pub fn Expansion.add(edit self, location: Location, kinds: i128 = 0, name_bytes: i128 = 0)
    fails SchemaError {
  total = @used + per_kind * kinds + per_name_byte * name_bytes
  if total > @limit {
    fail location.error("the schema expands to more than its limit of {@limit.with_commas()}")
  }

  @used = Int(total)
}
