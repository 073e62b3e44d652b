// Which messages a limit refuses. test/memory.stet measures what they cost.

import onespelling { Layout, MessageError }
import ../bench/hostile
import ./example { deed_table, empty_root, explicit }

fn deeds() -> Layout { Layout.new("Deed", [deed_table]) }

test "a result may be as large as its limit, and no larger" {
  expect deeds().rewrite(explicit, 16) == empty_root
  expect deeds().rewrite(explicit, each(15, 0)) fails :over_limit
}

test "a limit may be beyond the format's own" {
  limit = each((1 << 31) - 1, 1 << 31, 1 << 32, Size.largest())
  expect deeds().rewrite(explicit, limit) == deeds().rewrite(explicit)
}

test "a damaged message gets the same error under a limit" {
  expect deeds().rewrite(explicit[..18]) fails :out_of_bounds(16)
  expect deeds().rewrite(explicit[..18], 1000) fails :out_of_bounds(16)
}

test "a message is refused for its objects, even if its result is small" {
  var workload = hostile.shared_tables(10, List.filled(80_000, u32(7)), is_set: true)
  workload.message.grow_to(1_000_000, 0)
  layout = workload.layout

  // They count for 44 + 10 × (320,000 + 640,000) bytes.
  expect layout.rewrite(workload.message, 8_600_043) fails :over_limit
  canonical = layout.rewrite(workload.message, 8_600_044)
  expect canonical.size == 240 and layout.rewrite(canonical, 240) == canonical
}

test "a result that's mostly vtables may be as large as its limit" {
  workload = hostile.flags(16, 16, 40_000)
  expect workload.layout.rewrite(workload.message, 2_030_656).size == 2_030_656
  expect workload.layout.rewrite(workload.message, 2_030_655) fails :over_limit
}

test "the error says that the limit is the caller's" {
  expect "{MessageError.over_limit}"
    == "the message's objects or its canonical form are over the caller's limit"
}
