// Small messages that would take forever if sharing were expanded, or if overlap were believed.

import onespelling { Field, Kind, Layout, Table }
import ../bench/layouts { layout_with, table_with }
import ../demo/builder { Builder, Cell }
import ./helpers { paths_of }

// Each level is stored twice, and each copy links to both copies of the level below.
fn doubling(levels: Int, is_swapped: Bool) -> List<u8> {
  var message = Builder.new()
  var pair = [message.table([]), message.table([])]
  for _ in 0..levels {
    if is_swapped { pair.reverse() }
    cells = pair.map(address => Cell.link(address))
    first = message.table([:link(message.collection(cells))])
    pair = [first, message.table([:link(message.collection(cells))])]
  }

  message.finish(pair[0])
}

test "a value with 2^20,000 parts is rewritten and checked without expanding it" {
  layout = layout_with([each(Kind.list(:table("A")), :bag(:table("A")))])
  canonical = layout.rewrite(doubling(20_000, false))

  // Each level is left with one table of 8 bytes and one collection of 12.
  expect canonical.size == 20 * 20_000 + 24
  expect layout.rewrite(doubling(20_000, true)) == canonical
  expect layout.is_canonical(canonical)
}

test "two heavily shared values give their first places, out of 2^20,000" {
  a = doubling(20_000, false)
  b = doubling(20_001, true)
  paths = paths_of(layout_with([:list(:table("A"))]).differences(a, b))
  expect paths.size == 20
  expect paths[0] == "A{".x[0]".repeat(20_000)}.x"
  expect paths[19] == "A{".x[0]".repeat(19_995)}.x[1].x[0].x[0].x[1].x[1].x"
  expect paths_of(layout_with([:bag(:table("A"))]).differences(a, b)) == ["A.x"]
}

// The root has a value with 2^20,000 parts, then 50,000 links to one long text, and then a number.
fn shared_parts_before(number: i32) -> List<u8> {
  var message = Builder.new()
  var level = message.table([])
  for _ in 0..20_000 {
    level = message.table([:link(message.collection([:link(level), :link(level)]))])
  }

  texts = message.collection(List.filled(50_000, Cell.link(message.text("x".repeat(5_000_000)))))
  root = message.table([:link(message.collection([:link(level)])), :link(texts), :int32(number)])
  message.finish(root)
}

test "shared parts that are equal are compared once, on the way to a difference" {
  layout = layout_with([each(Kind.list(:table("A")), :bag(:table("A"))), :list(:text), :i32])
  places = layout.differences(shared_parts_before(1), shared_parts_before(2))
  expect paths_of(places) == ["A.x"]
}

test "sorting a set doesn't compare its items' large shared parts again and again" {
  var message = Builder.new()
  long = ["a", "b"].map(last => message.text("x".repeat(500_000) + last))
  items = List.filled_by(30_000, index => {
    Cell.link(message.table([:link(long[index % 2]), :int32(i32(index))]))
  })

  root = message.table([:absent, :absent, :link(message.collection(items))])
  layout = layout_with([:text, :i32, :set(:table("A"))])
  canonical = layout.rewrite(message.finish(root))
  expect canonical.size < 1_500_000 and layout.is_canonical(canonical)
}

test "a long vtable that many tables share is searched once" {
  // The vtable has 32,000 empty slots, and each table is only its distance from there.
  var message = Builder.new()
  _ = message.raw(List.filled(64_000, u8(0)))
  vtable = message.raw(u16(64_004).le_bytes().list() + [4, 0])
  tables = List.filled_by(50_000, index => Cell.link(message.raw(i32_bytes(-4 * (index + 1)))))
  expect tables[0] == :link(vtable + 4)

  root = message.table([:link(message.collection(tables))])
  expect layout_with([:set(:table("A"))]).rewrite(message.finish(root)).size == 40
}

fn i32_bytes(number: Int) -> [u8; 4] { u32.wrap(number).le_bytes() }

test "overlapping collections that add up to more than the message are refused" {
  // Each word is the count of a list that takes in all the words after it.
  var message = Builder.new()
  lists = List.filled_by(10_000, count => Cell.link(message.raw(i32_bytes(count))))
  root = message.table([:link(message.collection(lists))])
  expect layout_with([:list(:list(:u32))]).rewrite(message.finish(root)) fails :overlapping(_)
}

test "overlapping collections of links are refused before their targets pile up" {
  // Each word is both a count of 4,000 and a link to the list that's 4,000 bytes further on.
  var message = Builder.new()
  words = List.filled_by(20_000, _ => message.raw(i32_bytes(4000)))
  root = message.table([:link(words[words.size - 1])])
  layout = layout_with([:list(:list(:list(:u8)))])
  expect layout.rewrite(message.finish(root)) fails :overlapping(_)
}

test "overlapping tables that add up to more than the message are refused" {
  // Each table is four bytes after the last, and has a struct of 8,000.
  var message = Builder.new()
  _ = message.raw(List.filled(8000, u8(0)))
  _ = message.raw([6, 0, 0x44, 0x1f, 4, 0, 0, 0])
  tables = List.filled_by(1000, index => Cell.link(message.raw(i32_bytes(-4 * (index + 1)))))
  root = message.table([:absent, :link(message.collection(tables))])
  layout = layout_with([:struct(List.filled(1000, Kind.u64)), :list(:table("A"))])
  expect layout.rewrite(message.finish(root)) fails :overlapping(_)
}

// Counting a table only once it was complete let 800 KB of these take 900 MB.
test "tables whose fields overlap are refused before their targets pile up" {
  // All 1,000 fields of each table are its one link, which leads to the next. The last leads
  // nowhere, but the message should be refused long before that.
  var message = Builder.new()
  vtable = message.raw(u16(2004).le_bytes().list() + [8, 0] + [u8(4), 0].repeat(1000))
  var next = vtable
  for index in 0..100 {
    _ = message.raw(i32_bytes(if index == 0 { 0 } else { 4 }))
    next = message.raw(i32_bytes(vtable - next - 8))
  }

  layout = layout_with(List.filled(1000, Kind.table("A")))
  expect layout.rewrite(message.finish(next)) fails :overlapping(_)
}

test "overlapping vtables are refused, since their extra slots would each have to be searched" {
  // A vtable of 4,100 bytes ends with empty slots, so two can't overlap unless they begin within
  // the slots that the layout knows. Those are set to 4,100 here, and are read as u8 fields.
  var message = Builder.new()
  _ = message.raw(List.filled(5000, u8(0)))
  vtables = List.filled_by(5, _ => message.raw([4, 16, 4, 16]))
  tables = List.filled_by(5, index => {
    Cell.link(message.raw(i32_bytes(vtables[index] - vtables[4] - 4 * (index + 1))))
  })

  bytes = table_with("B", List.filled(8, Kind.u8))
  layout = Layout.new("A", [table_with("A", [:list(:table("B"))]), bytes])
  alone = message.table([:link(message.collection(tables[4..]))])
  together = message.table([:link(message.collection(tables))])
  expect layout.rewrite(message.finish(alone)) succeeds
  expect layout.rewrite(message.finish(together)) fails :overlapping(_)
}

// The objects count for `total` bytes, and the message is padded to either side of that.
fn expect_limit(layout: Layout, take message: List<u8>, total: Size) {
  expect message.size < total
  message.grow_to(total - 1, 0)
  expect layout.rewrite(message) fails :overlapping(_)
  expect layout.rewrite(message, 1_000_000) fails :overlapping(_)
  message.push(0)
  expect layout.rewrite(message, 1_000_000) == layout.rewrite(message)
}

test "overlapping texts and collections may add up to the message's size, and no more" {
  // Every word is the same count. It also serves as a link, and holds a text's zero byte.
  (kind, count, size) = each(
    (Kind.text, 17, 17),
    (Kind.list(:u8), 17, 17),
    (Kind.set(:u32), 4, 16),
    (Kind.bag(:list(:u8)), 4, 16),
  )

  var message = Builder.new()
  words = List.filled_by(110, _ => Cell.link(message.raw(i32_bytes(count))))
  root = message.table([:link(message.collection(words[10..]))])
  expect_limit(layout_with([:list(kind)]), message.finish(root), 100 * size)
}

test "overlapping tables and their extra slots may add up to the message's size, and no more" {
  // Each counts for four bytes and its struct of 16, and the root for four and its link.
  extra_size = each(0, 6)
  var message = Builder.new()
  _ = message.raw(List.filled(16, u8(0)))
  _ = message.raw([u8(8 + extra_size), 0, 20, 0, 4, 0, 0, 0])
  tables = List.filled_by(100, index => Cell.link(message.raw(i32_bytes(-4 * (index + 1)))))
  root = message.table([:absent, :link(message.collection(tables))])
  layout = layout_with([:struct([:u64, :u64]), :list(:table("A"))])
  expect_limit(layout, message.finish(root), 100 * 20 + 8 + extra_size)
}

test "overlap is counted the same in a layout that has more types than the message has bytes" {
  var message = Builder.new()
  words = List.filled_by(30, _ => Cell.link(message.raw(i32_bytes(17))))
  root = message.table([:link(message.collection(words[10..]))])
  var tables = List.filled_by(1000, index => Table { name: "T{index}", fields: [] })
  tables[0].fields.push(Field { name: "x", kind: :list(:text) })
  expect_limit(Layout.new("T0", tables), message.finish(root), 20 * 17)
}

test "a list that fills most of the message isn't counted again after it has waited for its items" {
  var message = Builder.new()
  item = Cell.link(message.table([]))
  root = message.table([:link(message.collection(List.filled(1000, item)))])
  expect layout_with([:list(:table("A"))]).rewrite(message.finish(root)).size == 4032
}

test "one large object may be linked to as several types" {
  var message = Builder.new()
  text = Cell.link(message.text("x".repeat(1000)))
  root = message.table([text, text, text])
  expect layout_with([:text, :list(:u8), :bag(:u8)]).rewrite(message.finish(root)).size > 3000
}
