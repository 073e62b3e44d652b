part of sorter

const greatest_depth = (1 << 32) + digit_size

pub spec fn are_inside(entries: [Entry], content: [u8]) -> Bool {
  every entry in entries { entry.start + entry.size <= content.size }
}

// Whether the entries have one rank, and their strings all have the same first `depth` bytes.
spec fn agree(entries: [Entry], content: [u8], depth: Int) -> Bool {
  depth >= 0 and every a in entries {
    every b in entries { agree_on(a, b, content, depth) }
  }
}

spec fn agree_on(a: Entry, b: Entry, content: [u8], depth: Int) -> Bool {
  a.rank == b.rank
    and 0 <= depth <= min(a.text(content).size, b.text(content).size)
    and a.text(content)[..depth] == b.text(content)[..depth]
}

// Whether the keys ascend, and say all that the bytes before `depth` do.
spec fn are_keyed(entries: [Entry], content: [u8], depth: Int) -> Bool {
  every j in 0..entries.size {
    every i in 0..=j { keys_are_true(entries[i], entries[j], content, depth) }
  }
}

spec fn keys_are_true(a: Entry, b: Entry, content: [u8], depth: Int) -> Bool {
  if not 0 <= a.key <= b.key { return false }
  if a.key < b.key { return a.precedes(b, content) }
  if depth > 0 and a.key % 16 <= digit_size { return a.ties(b, content) }
  agree_on(a, b, content, depth)
}

// Whether the entries in `from..to` come before all the later ones.
spec fn precede_the_rest(entries: [Entry], content: [u8], from: Int, to: Int) -> Bool {
  0 <= from <= to <= entries.size and every i in from..to {
    every j in to..entries.size { entries[i].precedes(entries[j], content) }
  }
}

spec fn is_finished_up_to(entries: [Entry], content: [u8], end: Int) -> Bool {
  precede_the_rest(entries, content, max(end - 1, 0), end) and is_sorted(entries[..end], content)
}

// Whether the spans, from the last to the first, cover the entries from `from` on.
spec fn are_pending(entries: [Entry], content: [u8], from: Int, spans: [Span]) -> Bool {
  span = spans.last() else return from == entries.size
  is_span(entries, content, from, span)
    and are_pending(entries, content, span.to, spans[..spans.size - 1])
}

spec fn is_span(entries: [Entry], content: [u8], from: Int, span: Span) -> Bool {
  from < span.to
    and span.depth <= greatest_depth
    and precede_the_rest(entries, content, from, span.to)
    and are_keyed(entries[from..span.to], content, span.depth)
}

// What's known once the first run of equal keys is split from the last span.
proof fn after_tie(
  entries: [Entry],
  content: [u8],
  from: Int,
  to: Int,
  spans: [Span],
  rest: [Span],
) {
  require spans.size > 0, are_pending(entries, content, from, spans)

  spec span = spans[spans.size - 1]

  require 0 <= from < to <= span.to <= entries.size
  require every i in from..to { entries[i].key == entries[from].key }
  require to == span.to or entries[to].key != entries[from].key
  require rest == if to == span.to { spans[..spans.size - 1] } else { spans }

  claim precede_the_rest(entries, content, from, to)
  claim are_pending(entries, content, to, rest)
  claim entries[from].key >= 0
  claim if span.depth > 0 and entries[from].key % 16 <= digit_size {
    every i in from + 1..to { entries[i - 1].ties(entries[i], content) }
  } else {
    agree(entries[from..to], content, span.depth)
  }
}

proof fn pending_stay(before: [Entry], after: [Entry], content: [u8], from: Int, spans: [Span]) {
  require 0 <= from <= before.size == after.size
  require every i in from..before.size { identical(before[i], after[i]) }
  require are_pending(before, content, from, spans)
  claim are_pending(after, content, from, spans)

  if spans.last() is some(span) {
    pending_stay(before, after, content, span.to, spans[..spans.size - 1])
  }
}

proof fn tie_is_finished(
  before: [Entry],
  after: [Entry],
  content: [u8],
  from: Int,
  to: Int,
  depth: Int,
) {
  require is_finished_up_to(before, content, from), precede_the_rest(before, content, from, to)
  require from < to, before.size == after.size, before[from].key >= 0
  require every i in from + 1..to { before[i - 1].ties(before[i], content) }
  require every i in 0..before.size {
    after[i].is_same(before[i])
      and after[i].key == if from < i < to { repeat_key } else { before[i].key }
  }

  claim is_finished_up_to(after, content, to)
  claim have_same_entries(after, before)
}

proof fn tie_is_refined(
  before: [Entry],
  after: [Entry],
  content: [u8],
  from: Int,
  span: Span,
  spans: [Span],
) {
  require is_finished_up_to(before, content, from), precede_the_rest(before, content, from, span.to)
  require from < span.to, before.size == after.size, span.depth <= greatest_depth
  require every i in 0..before.size { from <= i < span.to or identical(before[i], after[i]) }
  require have_same_entries(after[from..span.to], before[from..span.to])
  require are_keyed(after[from..span.to], content, span.depth)
  require are_pending(after, content, span.to, spans)
  claim is_finished_up_to(after, content, from)
  claim are_pending(after, content, from, spans + [span])
  claim have_same_entries(after, before)
}

proof fn same_entries_chain(a: [Entry], b: [Entry], c: [Entry]) {
  require have_same_entries(b, a), have_same_entries(c, b)
  claim have_same_entries(c, a)
}

spec fn padded(bytes: [u8], index: Int) -> Int { Int(bytes.get(index) else 0) }

spec fn digit_of(rest: [u8]) -> Int {
  high = ((padded(rest, 0) * 256 + padded(rest, 1)) * 256 + padded(rest, 2)) * 256 + padded(rest, 3)
  low = (padded(rest, 4) * 256 + padded(rest, 5)) * 256 + padded(rest, 6)
  (high * 0x100_0000 + low) * 16 + min(rest.size, 8)
}

proof fn digits_compare(a: [u8], b: [u8]) {
  claim digit_of(a) >= 0 and digit_of(a) % 16 == min(a.size, 8)
  claim if digit_of(a) < digit_of(b) { a.less(b) }
  claim if digit_of(a) == digit_of(b) {
    if a.size <= 7 { a == b } else { b.size > 7 and a[..7] == b[..7] }
  }

  spec same = range_list(0, 7).find_where(i => i >= a.size or i >= b.size or a[i] != b[i]) else 7
  prove 0 <= same <= min(a.size, b.size) and a[..same] == b[..same]
}

proof fn digits_are_keys(entries: [Entry], content: [u8], depth: Int) {
  require agree(entries, content, depth)
  require every entry in entries { entry.key == digit_of(entry.text(content)[depth..]) }
  require entries.sorted((a, b) => a.key < b.key)
  claim are_keyed(entries, content, depth + digit_size)

  prove every j in 0..entries.size {
    every i in 0..=j {
      keys_are_true(entries[i], entries[j], content, depth + digit_size)
    }
  } by {
    digit_is_key(entries[i], entries[j], content, depth)
  }
}

proof fn digit_is_key(a: Entry, b: Entry, content: [u8], depth: Int) {
  require agree_on(a, b, content, depth), a.key <= b.key
  require a.key == digit_of(a.text(content)[depth..]), b.key == digit_of(b.text(content)[depth..])
  claim keys_are_true(a, b, content, depth + digit_size)

  digits_compare(a.text(content)[depth..], b.text(content)[depth..])
  less_past(a.text(content), b.text(content), depth)
}
