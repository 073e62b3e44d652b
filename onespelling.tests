import ./core/hex { hex }

// Returns a layout with the one table A.
fn holding(kinds: [Kind], if_absent: IfAbsent = :unset) -> Layout {
  fields = kinds.map(kind => Field { name: "x", kind, if_absent })
  Layout.new("A", [Table { name: "A", fields }])
}

test "the smallest message" {
  expect holding([]).rewrite(hex("08000000  0400 0400  04000000"))
    == hex("08000000 00000000  fcffffff  0400 0400")
}

test "the canonical form, worked by hand" {
  layout = holding([:bool, :text, :u64, :text, :text])

  // The values are true, "b", 9, "a" and a second "b". The u64 isn't aligned.
  message = hex("""
    14000000  0e00 1900 0400 0500 0900 1100 1500 eeee
    10000000 07 17000000 0900000000000000 13000000 17000000 eeeeee
    01000000 6200 eeee  01000000 6100 eeee  01000000 6200
    """)

  expect layout.rewrite(message) == hex("""
    04000000
    d4ffffff 0900000000000000 10000000 14000000 08000000 01 000000
    01000000 6200 0000  01000000 6100 0000
    0e00 1900 1800 0c00 0400 1000 1400 0000
    """)
}
