// What a field's absence means, in terms of the bytes that the field could hold instead.

import ./description { IfAbsent, Kind }
import ./inline_type { InlineType }

pub type Absence =
  | unset
  | refused
  | content(List<u8>)  // The same as this value in place, or an object with this content.
  | empty_table

// Returns none if the default isn't a value of the field's kind.
pub fn Absence.of(kind: Kind, if_absent: IfAbsent) -> Absence? {
  // A field gets a default exactly when the layout gives it one.
  claim (result is some(:unset)) == (if_absent is :unset)
  claim (result is some(:refused)) == (if_absent is :refuse)

  // The default is the layout's own.
  claim (result is some(:empty_table)) == (if_absent is :empty and kind is :table(_))
  claim if result is some(:content(bytes)) { spells(bytes, kind, if_absent) }

  match (if_absent, kind) {
    (:unset, _) => :unset
    (:refuse, _) => :refused
    (:bool(flag), :bool) => :content([u8(Int(flag))])
    (:int(number), _) => :content(try int_bytes(kind, number))
    (:float(number), :f64) => :content(number.bits().le_bytes().list())
    (:float(number), :f32) if F32(number).is_finite() == number.is_finite() => {
      :content(F32(number).bits().le_bytes().list())
    }
    (:text(text), :text) => :content(copy text.bytes)
    (:empty, :text | :list(_) | :bag(_) | :set(_)) => :content([])
    (:empty, :struct(_)) => :content(List.filled((try InlineType.of(kind)).size, u8(0)))
    (:empty, :table(_)) => :empty_table
    else => none
  }
}

// Whether a field of this kind holds the layout's default when it has this content.
spec fn spells(content: [u8], kind: Kind, if_absent: IfAbsent) -> Bool {
  match if_absent {
    :unset | :refuse => false
    :bool(flag) => kind is :bool and content == [if flag { 1 } else { 0 }]
    :int(number) => int_value(kind, content) == number
    :float(number) => {
      (kind is :f64 and content.size == 8 and content.load_le64(0) == number.bits())
        or (kind is :f32 and content.size == 4 and content.load_le32(0) == F32(number).bits())
    }
    :text(text) => kind is :text and content == text.bytes
    :empty if kind is :struct(_) => {
      InlineType.of(kind)?.size == content.size and every byte in content { byte == 0 }
    }
    :empty => kind is :text | :list(_) | :bag(_) | :set(_) and content.size == 0
  }
}

// The integer that a reader of this kind sees in the bytes.
spec fn int_value(kind: Kind, bytes: [u8]) -> Int? {
  match (kind, bytes.size) {
    (:u8, 1) => Int(bytes[0])
    (:i8, 1) => signed(bytes[0], 1 << 8)
    (:u16, 2) => Int(bytes.load_le16(0))
    (:i16, 2) => signed(bytes.load_le16(0), 1 << 16)
    (:u32, 4) => Int(bytes.load_le32(0))
    (:i32, 4) => signed(bytes.load_le32(0), 1 << 32)
    (:u64, 8) => Int(bytes.load_le64(0))
    (:i64, 8) => signed(Int(bytes.load_le64(0)), 1 << 64)
    else => none
  }
}

spec fn signed(number: Int, modulus: Int) -> Int {
  if 2 * number < modulus { number } else { number - modulus }
}

fn int_bytes(kind: Kind, number: i128) -> List<u8>? {
  claim if result is some(bytes) { int_value(kind, bytes) == number }

  (size, fits) = match kind {
    :i8 => (1, i8.of(number) is not none)
    :u8 => (1, u8.of(number) is not none)
    :i16 => (2, i16.of(number) is not none)
    :u16 => (2, u16.of(number) is not none)
    :i32 => (4, i32.of(number) is not none)
    :u32 => (4, u32.of(number) is not none)
    :i64 => (8, Int.of(number) is not none)
    :u64 => (8, u64.of(number) is not none)
    else => return none
  }

  if fits { u64.wrap(number).le_bytes()[..size].list() } else { none }
}

// Returns whether a field with this canonical content means the same as an absent one.
pub fn Absence.stands_for(self, content: [u8]) -> Bool {
  claim if self is :unset | :refused { not result }
  claim if self is :content(default) { result == (content == default) }
  claim if self is :empty_table { result == (content.size == 4) }

  match self {
    :unset | :refused => false
    :content(default) => content == default
    :empty_table => content.size == 4  // It has only the link to its vtable.
  }
}
