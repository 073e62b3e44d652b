// The kinds that are stored in place, and not behind a link.

import ./description { Kind }

// `limits` has the largest canonical value of each byte: 0 for padding, 1 for a bool and 255 for
// a number's.
pub type InlineType {
  pub readonly size: Size,
  pub readonly alignment: Size,
  pub readonly limits: List<u8>,
  has_one_spelling: Bool,
} where 1 <= size == limits.size and 1 <= alignment <= 8
  claim if @has_one_spelling {
    every limit in @limits { limit == 255 }
  }

// Returns none for a kind that's stored as a link, and for a struct that isn't valid.
pub fn InlineType.of(kind: Kind) -> InlineType? {
  claim if kind is :u8 { result is some(value) and value.limits == [255] }
  claim if kind is :table(_) { result is none }

  match kind {
    :bool => InlineType { size: 1, alignment: 1, limits: [1], has_one_spelling: false }
    :i8 | :u8 => number(1)
    :i16 | :u16 => number(2)
    :i32 | :u32 | :f32 => number(4)
    :i64 | :u64 | :f64 => number(8)
    :struct(members) => struct_of(members)
    :text | :table(_) | :list(_) | :bag(_) | :set(_) | :union(_) => none
  }
}

fn number(size: Size) -> InlineType {
  require size is 1 | 2 | 4 | 8

  InlineType { size, alignment: size, limits: List.filled(size, u8(255)), has_one_spelling: true }
}

fn struct_of(members: [Kind]) -> InlineType? {
  if members.is_empty() { return none }

  var limits = List<u8>(), alignment = 1
  for kind in members {
    member = try InlineType.of(kind)
    limits.grow_to(limits.size.round_up(member.alignment), 0)
    limits.extend(member.limits)
    alignment = max(alignment, member.alignment)
  }

  limits.grow_to(limits.size.round_up(alignment), 0)
  has_one_spelling = limits.all(limit => limit == 255)
  InlineType { size: limits.size, alignment, limits, has_one_spelling }
}

pub fn InlineType.is_wide(self) -> Bool { @alignment == 8 }

// The canonical form of the byte at `index` in a series of these values.
pub spec fn InlineType.plain_byte(self, values: [u8], index: Int) -> u8 {
  require 0 <= index < values.size

  min(values[index], @limits[index % @size])
}

// The canonical form of a series of these values.
pub spec fn InlineType.plain_form(self, values: [u8]) -> [u8] {
  opaque

  claim result.size == values.size
  claim every i in 0..values.size { result[i] == @plain_byte(values, i) }

  range_list(0, values.size).map(i => @plain_byte(values, i))
}

// Puts a series of these values in their canonical form.
pub fn InlineType.normalize(self, edit values: [u8]) {
  proved require values.size % @size == 0
  claim never panics
  claim values == @plain_form(old values)

  if @has_one_spelling { return }
  for start in 0..values.size by @size {
    invariant every i in 0..values.size {
      values[i] == if i < start { @plain_byte(old values, i) } else { (old values)[i] }
    }

    proof whole_value_at(start, @size, values.size)
    for offset, limit in @limits { values[start + offset] = min(values[start + offset], limit) }
  }
}

pub fn InlineType.is_normalized(self, values: [u8]) -> Bool {
  proved require values.size % @size == 0
  claim never panics
  claim result == (values == @plain_form(values))

  if @has_one_spelling { return true }
  for start in 0..values.size by @size {
    invariant every i in 0..min(start, values.size) { values[i] <= @limits[i % @size] }

    proof whole_value_at(start, @size, values.size)
    for offset, limit in @limits {
      if values[start + offset] > limit { return false }
    }
  }

  true
}

proof fn whole_value_at(start: Int, size: Int, total: Int) {
  require size >= 1, 0 <= start < total, start % size == 0, total % size == 0
  claim start + size <= total
  claim every i in start..start + size { i % size == i - start }
}

pub proof fn items_are_normalized_alone(item: InlineType, values: [u8], start: Int) {
  spec end = start + item.size

  require start % item.size == 0, 0 <= start, end <= values.size

  claim item.plain_form(values)[start..end] == item.plain_form(values[start..end])
  claim item.plain_form(item.plain_form(values)[start..end]) == item.plain_form(values[start..end])
}
