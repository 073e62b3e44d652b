// Tries messages at the format's limit of 2 GiB. It needs about 10 GB of memory.

import onespelling { Field, Layout, Table }

// Returns a message of this size, whose one text fills all but 25 bytes.
fn one_text(size: Size) -> List<u8> {
  var message = List.filled(size, u8('x'))
  message[..20].copy_from([12, 0, 0, 0, 6, 0, 8, 0, 4, 0, 0, 0, 8, 0, 0, 0, 4, 0, 0, 0])
  message.store_le32(20, u32(size - 25))
  message[size - 1] = 0
  message
}

fn outcome(layout: Layout, size: Size) -> Text {
  canonical = layout.rewrite(one_text(size)) catch e {
    return if e is :too_large { "too large" } else { "{e}" }
  }

  if canonical.size == size and layout.is_canonical(canonical) { "canonical" } else { "wrong" }
}

fn main() {
  layout = Layout.new("A", [Table { name: "A", fields: [Field { name: "x", kind: :text }] }])

  // The second is within the limit, but its canonical form is padded to 2 GiB.
  limit = 1 << 31
  for (size, expected) in [
    (limit - 8, "canonical"),
    (limit - 1, "too large"),
    (limit, "too large"),
  ] {
    found = outcome(layout, size)
    if found != expected { panic("{size} bytes: expected {expected}, but got {found}") }
    Console.print("{size} bytes: {found}")
  }
}
