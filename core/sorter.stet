// Sorts byte strings and finds the equal ones, by a radix sort from the front. The work is
// proportional to their total size, so unlike a hash table it has no slow input.

part proofs/sorter

// The string is `content[start..start + size]`. Entries are ordered first by `key`, which can't be
// negative. The sort then reuses that field, so `rank` keeps its first value for the claims.
pub data Entry { key: Int, start: Size, size: u32, node: u32, rank: ProofOnly<Int> }

// After a sort, returns whether this entry is equal to the one before it.
pub fn Entry.is_repeat(self) -> Bool { @key == repeat_key }

pub spec fn Entry.text(self, content: [u8]) -> [u8] {
  content.slice(@start, @start + @size) else []
}

pub spec fn Entry.precedes(self, other: Entry, content: [u8]) -> Bool {
  @rank < other.rank or (@rank == other.rank and @text(content).less(other.text(content)))
}

pub spec fn Entry.ties(self, other: Entry, content: [u8]) -> Bool {
  @rank == other.rank and @text(content) == other.text(content)
}

// Whether two entries are one, before and after its key was reused.
pub spec fn Entry.is_same(self, other: Entry) -> Bool {
  @node == other.node and @start == other.start and @size == other.size and @rank == other.rank
}

pub spec fn have_same_entries(a: [Entry], b: [Entry]) -> Bool {
  a.size == b.size
    and (every entry in a {
      any other in b { entry.is_same(other) }
    })
    and every entry in b {
      any other in a { entry.is_same(other) }
    }
}

// Whether the entries ascend, and the repeats are exactly those that tie with the one before.
pub spec fn is_sorted(entries: [Entry], content: [u8]) -> Bool {
  every i in 0..entries.size {
    if entries[i].key == repeat_key {
      i > 0 and entries[i - 1].ties(entries[i], content)
    } else {
      i == 0 or entries[i - 1].precedes(entries[i], content)
    }
  }
}

// Unfinished entries, up to `to`. They're sorted by keys that were made from the bytes before
// `depth`.
type Span { to: Size, depth: Size }

// This only holds scratch space, which is kept from one sort to the next.
pub type Sorter { spans: List<Span> = [] }

const repeat_key = -1
const digit_size = 7
const block_size = 64

// Sorted entries point all over memory, so a loop asks for this many to be loaded ahead of it.
pub const lookahead = 16

pub fn Sorter.new() -> Sorter { Sorter {} }

pub fn Sorter.sort(edit self, edit entries: [Entry], content: [u8]) {
  proved require are_inside(entries, content)
  proved require every entry in entries { 0 <= entry.key == entry.rank }
  claim never panics
  claim terminates
  claim have_same_entries(entries, old entries)
  claim is_sorted(entries, content)

  @spans.clear()
  entries.sort_by_int(entry => entry.key)
  if not entries.is_empty() { @spans.push(Span { to: entries.size, depth: 0 }) }

  // The entries before `from` are finished, and the last span begins there.
  var from = 0
  while @spans.last() is some(span) {
    decreases (entries.size - from, greatest_depth - (@spans.last()?.depth else 0))
    invariant have_same_entries(entries, old entries) and are_inside(entries, content)

    // What's finished is in order, and comes before all that's pending.
    invariant 0 <= from <= entries.size and is_finished_up_to(entries, content, from)
    invariant are_pending(entries, content, from, @spans)

    spec before = entries
    spec spans = @spans
    to = end_of_tie(entries, from, span.to)
    if to == span.to { @spans.pop() }
    proof after_tie(entries, content, from, to, spans, @spans)

    if to - from == 1 or is_complete(entries[from].key, span.depth) {
      mark_repeats(edit entries[from + 1..to])
      proof tie_is_finished(before, entries, content, from, to, span.depth)
      proof pending_stay(before, entries, content, to, @spans)
      from = to
    } else {
      depth = sort_by_next_digit(edit entries[from..to], content, span.depth)
      proof tie_is_refined(before, entries, content, from, Span { to, depth }, @spans)
      @spans.push(Span { to, depth })
    }

    proof same_entries_chain(old entries, before, entries)
  }
}

// Returns where the entries that have the same key as the one at `from` end.
fn end_of_tie(entries: [Entry], from: Size, limit: Size) -> Size {
  require from < limit <= entries.size
  claim from < result <= limit
  claim every i in from..result { entries[i].key == entries[from].key }
  claim result == limit or entries[result].key != entries[from].key

  key = entries[from].key
  var to = from + 1
  while to < limit and entries[to].key == key { to += 1 }
  to
}

fn mark_repeats(edit entries: [Entry]) {
  claim every i, entry in entries { entry.key == repeat_key and entry.is_same((old entries)[i]) }

  for edit entry in entries { entry.key = repeat_key }
}

// Takes entries that agree on `agreed` bytes, and returns how many bytes their new keys reach.
fn sort_by_next_digit(edit entries: [Entry], content: [u8], agreed: Size) -> Size {
  proved require entries.size > 0 and are_inside(entries, content)
  proved require agree(entries, content, agreed)
  claim never panics
  claim terminates
  claim agreed < result <= greatest_depth
  claim have_same_entries(entries, old entries)
  claim are_keyed(entries, content, result)

  var depth = agreed
  while share_block(entries, content, depth) {
    decreases greatest_depth - depth

    depth += block_size
  }

  for index in 0..entries.size {
    if entries.get(index + lookahead) is some(later) { content.prefetch(later.start + depth) }
    edit entry = entries[index]
    entry.key = digit(content[entry.start + depth..entry.start + entry.size])
  }

  spec keyed = entries
  prove agree(keyed, content, depth)
  entries.sort_by_int(entry => entry.key)
  prove agree(entries, content, depth)
  proof digits_are_keys(entries, content, depth)
  depth + digit_size
}

fn share_block(entries: [Entry], content: [u8], depth: Size) -> Bool {
  proved require entries.size > 0 and are_inside(entries, content)
  proved require agree(entries, content, depth)
  claim never panics
  claim if result { agree(entries, content, depth + block_size) }

  first = entries[0].start + depth
  entries.all(entry => {
    start = entry.start + depth
    depth + block_size <= entry.size
      and content[start..start + block_size] == content[first..first + block_size]
  })
}

// Packs the first seven bytes, padded with zeros, above the size, counted up to eight. The size
// puts "a" before "a\0", and says whether there's more to compare.
fn digit(rest: [u8]) -> Int {
  claim result == digit_of(rest)

  Int(rest.load_le64_padded().swap_bytes() >> 8) * 16 + min(rest.size, digit_size + 1)
}

// Returns whether a key that was made from the bytes before `depth` has taken in all of its string.
fn is_complete(key: Int, depth: Size) -> Bool { depth > 0 and key % 16 <= digit_size }
