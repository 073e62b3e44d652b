// The memory that README.md allows a call under a limit. These count every byte that the call asks
// for, even those that it has freed, so its peak is lower.

import onespelling { Field, Layout, Table }
import random { Rng }
import sim
import ../bench/hostile
import ../bench/workloads { Workload }
import ../demo/builder { Builder, Cell }
import ./free_writer { encode_freely }
import ./helpers { layout_of }
import ./samples

fn expect_promised_memory(layout: Layout, message: [u8], limit: Size) {
  used = sim.bytes_allocated(() => _ = layout.rewrite(message, limit) catch _ {})
  expect used <= 100 * (message.size + limit) + 2000
}

fn expect_promised_comparison(
  layout: Layout,
  a: [u8],
  b: [u8],
  limit: Size,
  count: Size,
  name_bytes: Int = 0,
) {
  var found = 0
  used =
    sim.bytes_allocated(() => found = layout.differences(a, b, limit, count).size catch _ { 0 })
  expect used <= 100 * (a.size + b.size + 2 * limit) + 4000 + found * (2 * limit + 200) + name_bytes
}

// Returns a number from 1 to 2^bits, which is as likely to be small as large.
fn scale(edit rng: Rng, bits: Size) -> Size { rng.between(1, 1 << rng.between(0, bits)) }

fn crafted(edit rng: Rng, way: Int) -> Workload {
  match way {
    0 => hostile.shared_tables(
      scale(edit rng, 8),
      List.filled_by(scale(edit rng, 9), number => u32(number)),
      rng.chance(0.5),
    )
    1 => hostile.flags(10 + scale(edit rng, 11), 10, scale(edit rng, 10))
    2 => hostile.empty_lists(scale(edit rng, 8), scale(edit rng, 9))
    3 => hostile.shared_bytes(scale(edit rng, 5), scale(edit rng, 12))
    4 => hostile.stacked_fields(rng.between(1, 255), rng.between(1, 255))
    5 => hostile.unused_types(scale(edit rng, 12))
    6 => workloads.chain(scale(edit rng, 10))
    else => workloads.register(scale(edit rng, 8))
  }
}

test "no way of multiplying a message's cost takes more memory than is promised" (seed: u64) {
  var rng = random.new(seed)
  for way in 0..8 {
    workload = crafted(edit rng, way)
    for limit in [0, scale(edit rng, 12), scale(edit rng, 20)] {
      expect_promised_memory(workload.layout, workload.message, limit)
    }
  }
}

test "a random message, or the start of one, takes no more memory than is promised" (seed: u64) {
  var rng = random.new(seed)
  blueprint = samples.random_blueprint(edit rng)
  layout = layout_of(blueprint)
  message = encode_freely(blueprint, samples.random_document(edit rng, blueprint), rng.next())
  for size in [message.size, rng.below(message.size)] {
    expect_promised_memory(layout, message[..size], rng.below(message.size))
  }
}

// The second message is crafted in the same way, but at another size. The least limit that both are
// accepted under leaves the comparison the least room.
test "comparing two crafted messages takes no more memory than is promised" (seed: u64) {
  var rng = random.new(seed)
  for way in 0..8 {
    Workload { layout, message, .. } = crafted(edit rng, way)
    other = crafted(edit rng, way).message
    largest = [message, other].map(each => layout.rewrite(each).size catch _ { 0 }).max() else 0
    for limit in [largest, scale(edit rng, 20)] {
      expect_promised_comparison(layout, message, other, limit, scale(edit rng, 7))
    }
  }
}

test "the longest paths take no more memory than is promised, however long their names are" {
  depth = each(0, 1, 1000, 4097)
  count = each(1, 20, 1000)
  layout = hostile.long_paths(10_000, depth).layout
  [a, b] = [1, 2].map(page => layout.rewrite(hostile.long_paths(10_000, depth, u8(page)).message))
    else never
  expect layout.differences(a, b, a.size, count).size == count
  expect_promised_comparison(layout, a, b, a.size, count)
}

// Each table links to the next, and the last has a list of unions.
fn chain_of_types(names: [Text]) -> Layout {
  last = names.size - 1
  var tables = List.filled_by(last, level => Table {
    name: "T{level}",
    fields: [Field { name: names[level], kind: :table("T{level + 1}") }],
  })

  items = Field { name: "items", kind: :list(:table("Item")) }
  tables.push(Table {
    name: "T{last}",
    fields: [items, Field { name: "x".repeat(1_000_000), kind: :u8 }],
  })

  tables.push(Table {
    name: "Item",
    fields: [Field { name: names[last], kind: :union(["Leaf", "Leaf"]) }],
  })

  tables.push(Table { name: "Leaf", fields: [Field { name: "number", kind: :i32 }] })
  Layout.new("T0", tables)
}

// Two of these differ in one item's choice, and inside the other's.
fn chain_message(depth: Size, number: i32) -> List<u8> {
  var message = Builder.new()
  leaf = Cell.link(message.table([:int32(number)]))
  items = [number, 1].map(tag => Cell.link(message.table([:int32(tag), leaf])))
  var level = message.table([:link(message.collection(items))])
  for _ in 0..depth { level = message.table([:link(level)]) }
  message.finish(level)
}

test "a comparison copies each name that its places use once, and no other" {
  names = each(List.filled(4, "y".repeat(1_000_000)), List.filled_by(3000, level => "f{level}"))

  layout = chain_of_types(names)
  [a, b] =
    [1, 2].map(number => layout.rewrite(chain_message(names.size - 1, i32(number)))) else never
  expect layout.differences(a, b).size == 2
  name_bytes = Set.of(names).keys().sum(name => name.size)
  expect_promised_comparison(layout, a, b, max(a.size, b.size), 2, name_bytes)
}
