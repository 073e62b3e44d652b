// Puts the items of bags and sets in order.

pub type Collection = list | bag | set

// Sorts values that are stored in place, and returns how many bytes are left once a set's repeats
// are removed.
pub fn sort_values(edit values: [u8], item_size: Size, collection: Collection) -> Size {
  require item_size >= 1

  if collection is :list or values.size <= item_size { return values.size }
  if item_size > 8 { return sort_large_values(edit values, item_size, collection) }

  var numbers = List.filled_by(values.size / item_size, index => {
    values.chunk(index, item_size).load_le64_padded()
  })

  numbers.sort()
  if collection is :set { numbers.dedup() }
  for index, number in numbers {
    values.chunk(index, item_size).copy_from(number.le_bytes()[..item_size])
  }

  numbers.size * item_size
}

fn sort_large_values(edit values: [u8], item_size: Size, collection: Collection) -> Size {
  unsorted = values.list()
  var items = unsorted.chunks(item_size).list()
  items.sort_with(is_less)
  if collection is :set { items.dedup() }
  for index, item in items { values.chunk(index, item_size).copy_from(item) }
  items.size * item_size
}

// Does the same for links, which are big-endian addresses.
pub fn sort_links(edit links: [u8], collection: Collection) -> Size {
  if collection is :list or links.size <= 4 { return links.size }

  var addresses = List.filled_by(links.size / 4, index => links.load_be32(4 * index))
  addresses.sort()
  if collection is :set { addresses.dedup() }
  for index, address in addresses { links.store_be32(4 * index, address) }
  addresses.size * 4
}

// Returns whether `sort_values` would leave the values as they are.
pub fn is_sorted(values: [u8], item_size: Size, collection: Collection) -> Bool {
  if collection is :list { return true }
  for index in 1..values.size / item_size {
    before = values.chunk(index - 1, item_size)
    item = values.chunk(index, item_size)
    is_in_order = if collection is :set { is_less(before, item) } else { not is_less(item, before) }
    if not is_in_order { return false }
  }

  true
}

// Compares two little-endian numbers of one size.
fn is_less(a: [u8], b: [u8]) -> Bool {
  for at in reverse 0..a.size {
    if a[at] != b[at] { return a[at] < b[at] }
  }

  false
}
