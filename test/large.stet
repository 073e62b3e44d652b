// Runs large messages through a built program.

import ../bench/workloads

// The last two have 2^1,000,000 places, each a million levels down.
fn compare_large_messages() {
  deeds = workloads.register(200_000)
  places = deeds.layout.differences(deeds.message, workloads.register(200_001).message)
  if places.map(place => "{place}") != ["Register.deeds"] { panic("the registers gave {places}") }

  levels = workloads.chain(1_000_000)
  deep = levels.layout.differences(levels.message, workloads.chain(1_000_001).message)
  if deep.size != 20 or "{deep[1]}" != "Node{".left".repeat(1_000_000)}.right" {
    panic("the chains have the wrong places")
  }
}

fn main() {
  compare_large_messages()
  for workload in [
    workloads.register(200_000),
    workloads.chain(1_000_000),
    workloads.scans(100, 100_000),
  ] {
    layout = workload.layout
    canonical = layout.rewrite(workload.message)
    if layout.is_canonical(workload.message) {
      panic("{workload.name}: the input passed the check")
    }

    if not layout.is_canonical(canonical) { panic("{workload.name}: the result failed the check") }
    if layout.rewrite(canonical) != canonical { panic("{workload.name}: a second rewrite differs") }
    Console.print("{workload.name}: {workload.message.size} bytes to {canonical.size}")
  }

  // Zeros that are never touched cost no memory. Under the limit, they're a link that leads
  // nowhere.
  layout = workloads.chain(0).layout
  for size in [(1 << 31) - 1, 1 << 31] {
    _ = layout.rewrite(List.filled(size, u8(0))) catch e {
      if (e is :too_large) == (size == 1 << 31) { continue }
    }

    panic("a message of {size} bytes is on the wrong side of the limit")
  }
}
