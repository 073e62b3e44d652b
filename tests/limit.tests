// Which messages a limit refuses. test/memory.stet measures what they cost.

import onespelling { Field, Layout, MessageError, Table }
import ../core/hex { hex }

fn deeds() -> Layout {
  fields: List<Field> = [
    Field { name: "fee", kind: :i32, if_absent: :int(25) },
    Field { name: "owners", kind: :set(:text), if_absent: :empty },
  ]

  Layout.new("Deed", [Table { name: "Deed", fields }])
}

// This is the message in README.md.
const explicit = hex("0c000000  0600 0800 0400 0000  08000000 19000000")

test "a result may be as large as its limit, and no larger" {
  expect deeds().rewrite(explicit, 16) == hex("08000000 00000000  fcffffff  0400 0400")
  expect deeds().rewrite(explicit, each(15, 0)) fails :over_limit
}

test "a limit may be beyond the format's own" {
  limit = each((1 << 31) - 1, 1 << 31, 1 << 32, Size.largest())
  expect deeds().rewrite(explicit, limit) == deeds().rewrite(explicit)
}

test "a damaged message gets the same error under a limit" {
  expect deeds().rewrite(explicit[..18]) fails :out_of_bounds(16)
  expect deeds().rewrite(explicit[..18], 1000) fails :out_of_bounds(16)
}

test "the error says that the limit is the caller's" {
  expect "{MessageError.over_limit}"
    == "the message's objects or its canonical form are over the caller's limit"
}
