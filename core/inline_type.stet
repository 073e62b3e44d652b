// The kinds that are stored in place, and not behind a link.

import ./schema { Kind }

// `limits` has the largest canonical value of each byte: 0 for padding, 1 for a bool and 255 for
// a number's.
pub data InlineType { size: Size, alignment: Size, limits: List<u8>, has_one_spelling: Bool }

// Returns none for a kind that's stored as a link, and for a struct that isn't valid.
pub fn InlineType.of(kind: Kind) -> InlineType? {
  match kind {
    :bool => InlineType { size: 1, alignment: 1, limits: [1], has_one_spelling: false }
    :i8 | :u8 => number(1)
    :i16 | :u16 => number(2)
    :i32 | :u32 | :f32 => number(4)
    :i64 | :u64 | :f64 => number(8)
    :struct(members) => struct_of(members)
    :text | :table(_) | :list(_) | :bag(_) | :set(_) | :union(_) => none
  }
}

fn number(size: Size) -> InlineType {
  InlineType { size, alignment: size, limits: List.filled(size, u8(255)), has_one_spelling: true }
}

fn struct_of(members: [Kind]) -> InlineType? {
  if members.is_empty() { return none }

  var limits = List<u8>(), alignment = 1
  for kind in members {
    member = try InlineType.of(kind)
    limits.grow_to(limits.size.round_up(member.alignment), 0)
    limits.extend(member.limits)
    alignment = max(alignment, member.alignment)
  }

  limits.grow_to(limits.size.round_up(alignment), 0)
  has_one_spelling = limits.all(limit => limit == 255)
  InlineType { size: limits.size, alignment, limits, has_one_spelling }
}

pub fn InlineType.is_wide(self) -> Bool { @alignment == 8 }

// Puts a series of these values in their canonical form.
pub fn InlineType.normalize(self, edit values: [u8]) {
  if @has_one_spelling { return }
  for start in 0..values.size by @size {
    for offset, limit in @limits { values[start + offset] = min(values[start + offset], limit) }
  }
}

pub fn InlineType.is_normalized(self, values: [u8]) -> Bool {
  if @has_one_spelling { return true }
  for start in 0..values.size by @size {
    for offset, limit in @limits {
      if values[start + offset] > limit { return false }
    }
  }

  true
}
