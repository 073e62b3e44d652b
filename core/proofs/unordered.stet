part of unordered

pub proof fn items_fit(total: Int, item_size: Int) {
  require item_size >= 1, total >= 0
  claim every i in 0..total / item_size {
    0 <= i * item_size and i * item_size + item_size <= total
  }
}

proof fn earlier_items_stay(before: [u8], after: [u8], item_size: Int, index: Int) {
  require item_size >= 1, index >= 0, index * item_size <= before.size == after.size
  require before[..index * item_size] == after[..index * item_size]
  claim every i in 0..index {
    number_at(after, item_size, i) == number_at(before, item_size, i)
  }
}

proof fn first_items(values: [u8], item_size: Int, count: Int) {
  require item_size >= 1, count >= 0, count * item_size <= values.size
  claim count * item_size / item_size == count and count * item_size % item_size == 0
  claim every i in 0..count {
    number_at(values[..count * item_size], item_size, i) == number_at(values, item_size, i)
  }
}

proof fn low_bytes_suffice(number: u64, size: Int) {
  require 1 <= size <= 8, number < pow256(size)
  claim little_endian(number.le_bytes()[..size]) == number
}

proof fn highest_difference_decides(a: [u8], b: [u8], at: Int) {
  require 0 <= at < a.size == b.size, a[at] != b[at], a[at + 1..] == b[at + 1..]
  claim (little_endian(a) < little_endian(b)) == (a[at] < b[at])
  claim little_endian(a) != little_endian(b)

  if at > 0 { highest_difference_decides(a[1..], b[1..], at - 1) }
}

spec fn as_numbers(items: [[u8]]) -> [Int] { items.map(item => little_endian(item)) }

proof fn dedup_leaves_a_set(items: [[u8]], item_size: Int) {
  require every item in items { item.size == item_size }
  require Collection.bag.is_in_order(as_numbers(items))

  spec kept = items.deduped()
  claim every item in kept { item.size == item_size }
  claim Collection.set.is_in_order(as_numbers(kept))
  claim Collection.set.equates(as_numbers(kept), as_numbers(items))

  prove every item in kept { items.has(item) }
  prove every i in 1..kept.size { little_endian(kept[i - 1]) < little_endian(kept[i]) } by {
    little_endian_same(kept[i - 1], kept[i])
  }
}

pub proof fn equal_after_map<T: Exact + Equal, U: Exact + Equal>(
  collection: Collection,
  a: [T],
  b: [T],
  f: fn(T) -> U,
) {
  require collection.equates(a, b)
  claim collection.equates(a.map(f), b.map(f))
}
