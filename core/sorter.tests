import random

type Item = (Size, List<u8>)

// Returns the groups that the sorter finds, each as its items.
fn groups(items: [Item]) -> List<List<Item>> {
  var content = List<u8>(), entries = List<Entry>()
  for index, (key, bytes) in items {
    entries.push(Entry {
      key,
      start: content.size,
      size: u32(bytes.size),
      node: u32(index),
      rank: proof_only(key),
    })

    content.extend(bytes)
  }

  var sorter = Sorter.new(), found = List<List<Item>>()
  sorter.sort(edit entries, content)
  for entry in entries {
    if not entry.is_repeat() { found.push([]) }
    found[found.size - 1].push(items[entry.node])
  }

  found
}

fn plain_groups(items: [Item]) -> List<List<Item>> {
  sorted = items.sorted()
  sorted.chunks_by(item => item).map(group => group.list())
}

test "the groups are those of a plain sort" (items: List<Item>) {
  expect groups(items) == plain_groups(items)
}

// Runs of zeros look like a digit's padding, and these end on both sides of a digit or a block.
test "strings with long shared prefixes are told apart" (seed: u64) {
  var rng = random.new(seed)
  items: List<Item> = List.filled_by(rng.below(80), _ => {
    shared = (rng.choice([0, 6, 13, 62, 69, 126]) else 0) + rng.below(3)
    (rng.below(2), List.filled(shared, u8(0)) + List.filled_by(rng.below(3), _ => u8(rng.below(2))))
  })

  expect groups(items) == plain_groups(items)
}
