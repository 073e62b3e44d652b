// What a field's absence means, in terms of the bytes that the field could hold instead.

import ./inline_type { InlineType }
import ./schema { IfAbsent, Kind }

pub type Absence =
  | unset
  | refused
  | content(List<u8>)  // The same as this value in place, or an object with this content.
  | empty_table

// Returns none if the default isn't a value of the field's kind.
pub fn Absence.of(kind: Kind, if_absent: IfAbsent) -> Absence? {
  // A field gets a default exactly when the layout gives it one.
  claim (result is some(:unset)) == (if_absent is :unset)
  claim (result is some(:refused)) == (if_absent is :refuse)

  match (if_absent, kind) {
    (:unset, _) => :unset
    (:refuse, _) => :refused
    (:bool(flag), :bool) => :content([u8(Int(flag))])
    (:int(number), _) => :content(try int_bytes(kind, number))
    (:float(number), :f64) => :content(number.bits().le_bytes().list())
    (:float(number), :f32) if F32(number).is_finite() == number.is_finite() => {
      :content(F32(number).bits().le_bytes().list())
    }
    (:text(text), :text) => :content(copy text.bytes)
    (:empty, :text | :list(_) | :bag(_) | :set(_)) => :content([])
    (:empty, :struct(_)) => :content(List.filled((try InlineType.of(kind)).size, u8(0)))
    (:empty, :table(_)) => :empty_table
    else => none
  }
}

fn int_bytes(kind: Kind, number: i128) -> List<u8>? {
  (size, fits) = match kind {
    :i8 => (1, i8.of(number) is not none)
    :u8 => (1, u8.of(number) is not none)
    :i16 => (2, i16.of(number) is not none)
    :u16 => (2, u16.of(number) is not none)
    :i32 => (4, i32.of(number) is not none)
    :u32 => (4, u32.of(number) is not none)
    :i64 => (8, Int.of(number) is not none)
    :u64 => (8, u64.of(number) is not none)
    else => return none
  }

  if fits { u64.wrap(number).le_bytes()[..size].list() } else { none }
}

// Returns whether a field with this canonical content means the same as an absent one.
pub fn Absence.stands_for(self, content: [u8]) -> Bool {
  claim if self is :unset | :refused { not result }

  match self {
    :unset | :refused => false
    :content(default) => content == default
    :empty_table => content.size == 4  // It has only the link to its vtable.
  }
}
