// Puts the items of bags and sets in order.

part proofs/unordered

pub type Collection = list | bag | set

// Whether two collections are equal as values.
pub spec fn Collection.equates<T: Exact + Equal>(self, a: [T], b: [T]) -> Bool {
  match self {
    :list => a == b
    :bag => is_permutation(a, b)
    :set => (every item in a { b.has(item) }) and every item in b { a.has(item) }
  }
}

// Whether the numbers are in the order that FORMAT.md asks for.
pub spec fn Collection.is_in_order(self, numbers: [Int]) -> Bool {
  match self {
    :list => true
    :bag => every i in 1..numbers.size { numbers[i - 1] <= numbers[i] }
    :set => every i in 1..numbers.size { numbers[i - 1] < numbers[i] }
  }
}

pub spec fn Collection.is_sorted_form(self, sorted: [Int], numbers: [Int]) -> Bool {
  @equates(sorted, numbers) and @is_in_order(sorted)
}

pub spec fn Collection.sorted(self, numbers: [Int]) -> [Int] {
  opaque

  claim @is_sorted_form(result, numbers)

  if self is :list { return numbers }
  last = numbers.last() else return []
  sorted = @sorted(numbers[..numbers.size - 1])
  at = sorted.find_where(number => last <= number) else sorted.size
  if self is :set and sorted.get(at) == last {
    sorted
  } else {
    sorted[..at] + [last] + sorted[at..]
  }
}

// Values that are stored in place, each read as one little-endian number.
pub spec fn numbers_in(values: [u8], item_size: Int) -> [Int] {
  require item_size >= 1

  range_list(0, values.size / item_size).map(i => number_at(values, item_size, i))
}

pub spec fn number_at(values: [u8], item_size: Int, index: Int) -> Int {
  little_endian(values.slice(index * item_size, index * item_size + item_size) else [])
}

pub spec fn addresses_in(links: [u8]) -> [Int] {
  claim result.size == links.size / 4
  claim every i in 0..result.size { result[i] == links.load_be32(4 * i) }

  range_list(0, links.size / 4).map(i => Int(links.be32(4 * i) else 0))
}

// Sorts values that are stored in place, and returns how many bytes are left once a set's repeats
// are removed.
pub fn sort_values(edit values: [u8], item_size: Size, collection: Collection) -> Size {
  require item_size >= 1
  proved require values.size % item_size == 0
  claim never panics
  claim result <= values.size and result % item_size == 0 and (result == 0) == (values.size == 0)
  claim collection.is_sorted_form(
    numbers_in(values[..result], item_size),
    numbers_in(old values, item_size),
  )

  if collection is :list or values.size <= item_size { return values.size }
  if item_size > 8 { return sort_large_values(edit values, item_size, collection) }

  proof items_fit(values.size, item_size)
  var numbers = List.filled_by(values.size / item_size, index => {
    values.chunk(index, item_size).load_le64_padded()
  })

  spec unsorted = numbers
  prove numbers_in(values, item_size) == unsorted.map(n => Int(n))
  numbers.sort()
  proof permutation_map(numbers, unsorted, n => Int(n))
  if collection is :set { numbers.dedup() }
  prove collection.is_sorted_form(numbers.map(n => Int(n)), unsorted.map(n => Int(n)))
  prove every number in numbers { number < pow256(item_size) }
  for index, number in numbers {
    invariant every i in 0..index { number_at(values, item_size, i) == numbers[i] }

    spec before = values
    values.chunk(index, item_size).copy_from(number.le_bytes()[..item_size])
    proof low_bytes_suffice(number, item_size)
    proof earlier_items_stay(before, values, item_size, index)
  }

  proof first_items(values, item_size, numbers.size)
  prove numbers_in(values[..numbers.size * item_size], item_size) == numbers.map(n => Int(n))
  numbers.size * item_size
}

fn sort_large_values(edit values: [u8], item_size: Size, collection: Collection) -> Size {
  proved require item_size >= 1 and values.size % item_size == 0 and collection is not :list
  claim never panics
  claim result <= values.size and result % item_size == 0 and (result == 0) == (values.size == 0)
  claim collection.is_sorted_form(
    numbers_in(values[..result], item_size),
    numbers_in(old values, item_size),
  )

  proof items_fit(values.size, item_size)
  unsorted = values.list()
  var items = List.filled_by(values.size / item_size, index => unsorted.chunk(index, item_size))
  spec given = items
  prove every item in items { item.size == item_size }
  prove numbers_in(values, item_size) == as_numbers(given)
  items.sort_with(is_less)
  proof permutation_map(items, given, item => little_endian(item))
  spec sorted = items
  prove every item in sorted { item.size == item_size }
  prove Collection.bag.is_sorted_form(as_numbers(sorted), as_numbers(given))
  if collection is :set { items.dedup() }
  proof dedup_leaves_a_set(sorted, item_size)
  prove every item in items { item.size == item_size }
  prove collection.is_sorted_form(as_numbers(items), as_numbers(given))
  for index, item in items {
    invariant every i in 0..index { number_at(values, item_size, i) == little_endian(items[i]) }

    spec before = values
    values.chunk(index, item_size).copy_from(item)
    proof earlier_items_stay(before, values, item_size, index)
  }

  proof first_items(values, item_size, items.size)
  prove numbers_in(values[..items.size * item_size], item_size) == as_numbers(items)
  items.size * item_size
}

// Does the same for links, which are big-endian addresses.
pub fn sort_links(edit links: [u8], collection: Collection) -> Size {
  require links.size % 4 == 0
  claim never panics
  claim result <= links.size and result % 4 == 0
  claim collection.is_sorted_form(addresses_in(links[..result]), addresses_in(old links))

  if collection is :list or links.size <= 4 { return links.size }

  var addresses = List.filled_by(links.size / 4, index => links.load_be32(4 * index))
  spec unsorted = addresses
  prove addresses_in(links) == unsorted.map(n => Int(n))
  addresses.sort()
  proof permutation_map(addresses, unsorted, n => Int(n))
  if collection is :set { addresses.dedup() }
  prove collection.is_sorted_form(addresses.map(n => Int(n)), unsorted.map(n => Int(n)))
  for index, address in addresses {
    invariant every i in 0..index { links.load_be32(4 * i) == addresses[i] }

    links.store_be32(4 * index, address)
  }

  prove addresses_in(links[..addresses.size * 4]) == addresses.map(n => Int(n))
  addresses.size * 4
}

// Returns whether `sort_values` would leave the values as they are.
pub fn is_sorted(values: [u8], item_size: Size, collection: Collection) -> Bool {
  require item_size >= 1
  claim never panics
  claim result == collection.is_in_order(numbers_in(values, item_size))

  if collection is :list { return true }
  spec numbers = numbers_in(values, item_size)
  for index in 1..values.size / item_size {
    before = values.chunk(index - 1, item_size)
    item = values.chunk(index, item_size)
    prove numbers[index - 1] == little_endian(before) and numbers[index] == little_endian(item)
    is_in_order = if collection is :set { is_less(before, item) } else { not is_less(item, before) }
    if not is_in_order { return false }
  }

  true
}

// Compares two little-endian numbers of one size.
fn is_less(a: [u8], b: [u8]) -> Bool {
  require a.size == b.size
  claim never panics
  claim result == (little_endian(a) < little_endian(b))

  for at in reverse 0..a.size {
    if a[at] != b[at] {
      proof highest_difference_decides(a, b, at)
      return a[at] < b[at]
    }
  }

  false
}

// A collection has one sorted form, so equal values get the same one.
pub proof fn equal_collections_sort_alike(
  collection: Collection,
  a: [Int],
  b: [Int],
  sorted_a: [Int],
  sorted_b: [Int],
) {
  require collection.is_sorted_form(sorted_a, a), collection.is_sorted_form(sorted_b, b)
  claim collection.equates(a, b) == (sorted_a == sorted_b)

  if collection is :bag and collection.equates(a, b) {
    permutation_sorted(sorted_a, sorted_b, (x, y) => x < y)
  }

  if collection is :set and collection.equates(a, b) {
    same_members_sorted(sorted_a, sorted_b, (x, y) => x < y)
  }
}
