import ./bench/layouts { layout_with }
import ./core/hex { hex }
import ./tests/example { empty_root }

test "a root with no fields gives the smallest canonical message" {
  expect layout_with([]).rewrite(hex("08000000  0400 0400  04000000")) == empty_root
}

test "a message gets the canonical form that was worked out by hand" {
  layout = layout_with([:bool, :text, :u64, :text, :text])

  // The values are true, "b", 9, "a" and a second "b". The u64 isn't aligned.
  message = hex("""
    14000000  0e00 1900 0400 0500 0900 1100 1500 eeee
    10000000 07 17000000 0900000000000000 13000000 17000000 eeeeee
    01000000 6200 eeee  01000000 6100 eeee  01000000 6200
    """)

  expect layout.rewrite(message) == hex("""
    04000000
    d4ffffff 0900000000000000 10000000 14000000 08000000 01 000000
    01000000 6200 0000  01000000 6100 0000
    0e00 1900 1800 0c00 0400 1000 1400 0000
    """)
}

// Returns a message whose root has one field, with these bytes and then any object.
fn one_field(field: Str) -> List<u8> { hex("0c000000  0600 0800 0400 0000  08000000 {field}") }

test "a default is dropped only if the layout says that absence means it" {
  (kind, default, field) = each(
    (Kind.u32, IfAbsent.int(0), "00000000"),
    (Kind.i16, IfAbsent.int(-2), "feff"),
    (Kind.bool, IfAbsent.bool(true), "07"),
    (Kind.f32, IfAbsent.float(1.0), "0000803f"),
    (Kind.text, IfAbsent.text("a"), "04000000  01000000 6100"),
    (Kind.text, IfAbsent.empty, "04000000  00000000 00"),
    (Kind.list(:text), IfAbsent.empty, "04000000  00000000"),
    (Kind.table("A"), IfAbsent.empty, "04000000  fcffffff 0400 0400"),
  )

  expect layout_with([kind], default).rewrite(one_field(field)) == empty_root
  expect layout_with([kind], :unset).rewrite(one_field(field)) != empty_root
}

test "zero is kept if the default is something else" {
  expect layout_with([:u32], :int(1)).rewrite(one_field("00000000")) != empty_root
  expect layout_with([:text], :text("a")).rewrite(one_field("04000000  00000000 00")) != empty_root

  // This is -0.0.
  expect layout_with([:f32], :float(0.0)).rewrite(one_field("00000080")) != empty_root
}

test "a table that holds only defaults is empty" {
  nested = one_field("04000000  10000000 04000000  fcffffff 0400 0400")
  expect layout_with([:table("A")], :empty).rewrite(nested) == empty_root
}

test "a list keeps its order, a bag is sorted, and a set also loses its repeats" {
  message = one_field("04000000  04000000 0001 0200 0001 0100")
  (kind, items) = each(
    (Kind.list(:u16), "04000000 0001 0200 0001 0100"),
    (Kind.bag(:u16), "04000000 0100 0200 0001 0001"),
    (Kind.set(:u16), "03000000 0100 0200 0001 0000"),
  )

  expect layout_with([kind]).rewrite(message)
    == hex("04000000  ecffffff 04000000  {items}  0600 0800 0400 0000")
}

test "a set's texts are in byte order, and equal ones count once wherever they're stored" {
  texts = "01000000 62000000  02000000 61620000  01000000 62000000"
  message = one_field("04000000  03000000 0c000000 10000000 14000000  {texts}")
  expect layout_with([:set(:text)]).rewrite(message) == hex("""
    04000000  dcffffff 04000000  02000000 10000000 04000000
    01000000 62000000  02000000 61620000  0600 0800 0400 0000
    """)
}

test "a struct's padding is cleared, and its bools become 0 or 1" {
  layout = layout_with([:struct([:bool, :u32, :struct([:u16, :u8]), :i8])])
  expect layout.rewrite(one_field("07eeeeee 01020304 0506 07ee 08eeeeee"))
    == hex("04000000  ecffffff 01000000 01020304 0506 0700 08000000  0600 1400 0400 0000")
}

// Returns a message whose root has a union with this tag, and perhaps a link to an empty table.
fn with_union(tag: u8, has_link: Bool) -> List<u8> {
  link_offset = if has_link { "0400" } else { "0000" }
  root = "0c000000  0800 0900 0800 {link_offset}  08000000 08000000 {tag.hex(2)}000000"
  hex("{root}  fcffffff 0400 0400")
}

test "a union's tag is part of its value, and a tag of 0 is dropped" {
  layout = layout_with([:union(["A", "A"])])
  expect layout.rewrite(with_union(1, true)) != layout.rewrite(with_union(2, true))
  expect layout.rewrite(with_union(0, false)) == empty_root
}

test "an unknown tag, or half a union, is refused" {
  message = each(with_union(3, true), with_union(0, true), with_union(1, false))
  expect layout_with([:union(["A", "A"])]).rewrite(message) fails :bad_tag(12)
}

test "an identifier is required and kept if the layout has one, and otherwise it's padding" {
  tables: List<Table> = [Table { name: "A", fields: [] }]
  deed = hex("08000000 44454544  fcffffff  0400 0400")
  expect Layout.new("A", tables, "DEED").rewrite(deed) == deed
  expect Layout.new("A", tables, "LIEN").rewrite(deed) fails :wrong_identifier
  expect not Layout.new("A", tables, "LIEN").is_canonical(deed)
  expect Layout.new("A", tables).rewrite(deed) == empty_root
  expect Layout.new("A", tables, each("", "DEEDS")) fails :bad_identifier(_)
}

test "each field keeps its place in a table of up to 64 KB" {
  count = each(42, 8190)  // These need no padding.
  var vtable = List<u8>(), fields = List<u8>()
  vtable.put_le16(u16(4 + 2 * count))
  vtable.put_le16(u16(4 + 8 * count))
  for index in 0..count {
    vtable.put_le16(u16(4 + 8 * index))
    fields.put_le64(u64(index + 1))
  }

  message = hex("04000000") + u32.wrap(-4 - 8 * count).le_bytes() + fields + vtable
  layout = layout_with(List.filled(count, Kind.u64))
  expect layout.rewrite(message) == message and layout.is_canonical(message)
}

// This is the encoding example in FlatBuffers' documentation, written out from memory.
test "a monster that's laid out as FlatBuffers' own builders do it is rewritten" {
  fields: List<Field> = [
    Field { name: "pos", kind: :struct([:f32, :f32, :f32]) },
    Field { name: "mana", kind: :i16, if_absent: :int(150) },
    Field { name: "hp", kind: :i16, if_absent: :int(100) },
    Field { name: "name", kind: :text },
    Field { name: "friendly", kind: :bool, if_absent: :bool(false) },
    Field { name: "inventory", kind: :list(:u8) },
  ]

  message = hex("""
    14000000  1000 1600 0400 0000 1400 1000 0000 0000
    10000000 0000803f 00000040 00004040 08000000 3200 0000  04000000 66726564 00000000
    """)

  expect Layout.new("Monster", [Table { name: "Monster", fields }]).rewrite(message) == hex("""
    08000000 00000000
    dcffffff 14000000 0000803f 00000040 00004040 3200 0000  04000000 66726564 00000000
    0c00 1600 0800 0000 1400 0400
    """)
}

test "the table size in a vtable is ignored, even if a field lies beyond it" {
  message =
    hex("0c000000  0600 {each("0000", "0800", "ffff")} 0400 0000  08000000 0102030405060708")
  expect layout_with([:u64]).rewrite(message)
    == hex("04000000  f4ffffff 0102030405060708  0600 0c00 0400 0000")
}

test "a field that runs past the end is refused" {
  // The vtable is in order, but the table's 16-byte struct would take it in and go further.
  layout = layout_with([:struct([:u32, :u32, :u32, :u32])])
  message = hex("04000000  fcffffff  0600 1400 0400 0000")
  expect layout.rewrite(message) fails :out_of_bounds(8)
  expect not layout.is_canonical(message)
}

test "an empty message isn't valid" {
  expect layout_with([]).rewrite([]) fails :out_of_bounds(0)
  expect not layout_with([]).is_canonical([])
}

test "errors say what's wrong, and where" {
  expect "{MessageError.bad_link(12)}" == "the link at byte 12 doesn't lead forward to an object"
  expect "{LayoutError.unknown_table("Deed")}" == "there's no table named Deed"
}
