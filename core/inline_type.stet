// The kinds that are stored in place, and not behind a link.

import ./schema { Kind }

// `limits` has the largest canonical value of each byte: 1 for a bool and 255 for a number's.
pub data InlineType { size: Size, alignment: Size, limits: List<u8>, has_one_spelling: Bool }

// Returns none for a kind that's stored as a link.
pub fn InlineType.of(kind: Kind) -> InlineType? {
  match kind {
    :bool => InlineType { size: 1, alignment: 1, limits: [1], has_one_spelling: false }
    :i8 | :u8 => number(1)
    :i16 | :u16 => number(2)
    :i32 | :u32 | :f32 => number(4)
    :i64 | :u64 | :f64 => number(8)
    :text | :table(_) | :list(_) | :bag(_) | :set(_) => none
  }
}

fn number(size: Size) -> InlineType {
  InlineType { size, alignment: size, limits: List.filled(size, u8(255)), has_one_spelling: true }
}

pub fn InlineType.is_wide(self) -> Bool { @alignment == 8 }

// Puts a series of these values in their canonical form.
pub fn InlineType.normalize(self, edit values: [u8]) {
  if @has_one_spelling { return }
  for start in 0..values.size by @size {
    for offset, limit in @limits { values[start + offset] = min(values[start + offset], limit) }
  }
}

pub fn InlineType.is_normalized(self, values: [u8]) -> Bool {
  if @has_one_spelling { return true }
  for start in 0..values.size by @size {
    for offset, limit in @limits {
      if values[start + offset] > limit { return false }
    }
  }

  true
}
