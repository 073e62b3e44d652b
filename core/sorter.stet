// Sorts byte strings and finds the equal ones, by a radix sort from the front. The work is
// proportional to their total size, so unlike a hash table it has no slow input.

// The string is `content[start..start + size]`. Entries are ordered first by `key`, which can't be
// negative, and the sort then reuses that field.
pub data Entry { key: Int, start: Size, size: u32, node: u32 }

// After a sort, returns whether this entry is equal to the one before it.
pub fn Entry.is_repeat(self) -> Bool { @key == repeat_key }

// Entries that are sorted by their keys, which were made from the bytes before `depth`.
type Span { from: Size, to: Size, depth: Size }

// This only holds scratch space, which is kept from one sort to the next.
pub type Sorter { spans: List<Span> = [] }

const repeat_key = -1
const digit_size = 7
const block_size = 64

// Sorted entries point all over memory, so a loop asks for this many to be loaded ahead of it.
pub const lookahead = 16

pub fn Sorter.new() -> Sorter { Sorter {} }

pub fn Sorter.sort(edit self, edit entries: [Entry], content: [u8]) {
  @spans.clear()
  entries.sort_by_int(entry => entry.key)
  if not entries.is_empty() { @spans.push(Span { from: 0, to: entries.size, depth: 0 }) }

  while @spans.pop() is some(span) {
    var from = span.from
    while from < span.to {
      key = entries[from].key
      var to = from + 1
      while to < span.to and entries[to].key == key { to += 1 }

      if to - from == 1 or (span.depth > 0 and is_last_digit(key)) {
        for edit entry in entries[from + 1..to] { entry.key = repeat_key }
        from = to
        continue
      }

      // The tie is settled first, and then the rest of the span is resumed.
      if to < span.to { @spans.push(Span { ..span, from: to }) }
      depth = sort_by_next_digit(edit entries[from..to], content, span.depth)
      @spans.push(Span { from, to, depth })
      break
    }
  }
}

// Takes entries that agree on `agreed` bytes, and returns how many bytes their new keys reach.
fn sort_by_next_digit(edit entries: [Entry], content: [u8], agreed: Size) -> Size {
  var depth = agreed
  while share_block(entries, content, depth) { depth += block_size }

  for index in 0..entries.size {
    if entries.get(index + lookahead) is some(later) { content.prefetch(later.start + depth) }
    edit entry = entries[index]
    entry.key = digit(content[entry.start + depth..entry.start + entry.size])
  }

  entries.sort_by_int(entry => entry.key)
  depth + digit_size
}

fn share_block(entries: [Entry], content: [u8], depth: Size) -> Bool {
  first = entries[0].start + depth
  entries.all(entry => {
    start = entry.start + depth
    depth + block_size <= entry.size
      and content[start..start + block_size] == content[first..first + block_size]
  })
}

// Packs the first seven bytes, padded with zeros, above the size, counted up to eight. The size
// puts "a" before "a\0", and says whether there's more to compare.
fn digit(rest: [u8]) -> Int {
  Int(rest.load_le64_padded().swap_bytes() >> 8) * 16 + min(rest.size, digit_size + 1)
}

fn is_last_digit(key: Int) -> Bool { key % 16 <= digit_size }
