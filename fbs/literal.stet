// The constants in a schema, and the numbers that they stand for.

import printf

// A number is as it was written, with any sign. So `-inf` is a number, but `inf` is a word.
pub type Literal = number(Text) | word(Text) | string(Text) | empty_vector

pub Literal is Shown {
  fn text(self) -> Text {
    match self {
      :number(text) | :word(text) => text
      :string(text) => "\"{text}\""
      :empty_vector => "[]"
    }
  }
}

// Returns none for anything but a whole number, and for one that's too large for an i128.
pub fn Literal.integer(self) -> i128? {
  :number(text) = self else return none
  (radix, digits) = if hex_digits(text) is some(hex) { (16, hex) } else { (10, unsigned(text)) }
  var magnitude: i128 = 0
  for digit in digits.bytes {
    magnitude = try (try magnitude.checked_mul(radix)).checked_add(try digit.to_digit(radix))
  }

  if text.starts_with("-") { i128(0).checked_sub(magnitude) } else { magnitude }
}

// Returns the nearest F64, or none if the number would round to infinity.
pub fn Literal.f64(self) -> F64? {
  (:number(text) | :word(text)) = self else return none
  if hex_digits(text) is none { return text.to_float() else text.to_inf_or_nan() }
  number = printf.parse_double(text).value
  if number.is_finite() { number } else { none }
}

// This doesn't go by way of the nearest F64, since rounding twice can be one step off.
pub fn Literal.f32(self) -> F32? {
  (:number(text) | :word(text)) = self else return none
  if hex_digits(text) is none {
    return text.to_f32() else text.to_inf_or_nan().map(number => F32(number))
  }

  number = F32(printf.parse_double(exact_in_f64(text)).value)
  if number.is_finite() { number } else { none }
}

fn unsigned(text: Str) -> Str { text.strip_prefix("-") else text.trim_prefix("+") }

fn hex_digits(text: Str) -> Str? {
  unsigned(text).strip_prefix("0x") else unsigned(text).strip_prefix("0X")
}

// Returns a hexadecimal number with at most 13 significant digits that rounds to the same F32. The
// 13th digit is far past an F32's last, so it only has to show whether anything is left.
fn exact_in_f64(text: Str) -> List<u8> {
  var bytes = copy text.bytes, significant = 0, last = 0
  for at, byte in text.bytes {
    if byte is 'p' | 'P' { break }
    digit = byte.to_digit(16) else continue
    if significant > 0 or digit != 0 { significant += 1 }
    if significant <= 13 {
      last = at
    } else if digit != 0 {
      bytes[at] = '0'
      bytes[last] = '1'
    }
  }

  bytes
}
