// Runs large messages through a built program.

import ../bench/workloads

fn main() {
  for workload in [
    workloads.register(200_000),
    workloads.chain(1_000_000),
    workloads.scans(100, 100_000),
  ] {
    layout = workload.layout
    canonical = layout.rewrite(workload.message)
    if layout.is_canonical(workload.message) {
      panic("{workload.name}: the input passed the check")
    }

    if not layout.is_canonical(canonical) { panic("{workload.name}: the result failed the check") }
    if layout.rewrite(canonical) != canonical { panic("{workload.name}: a second rewrite differs") }
    Console.print("{workload.name}: {workload.message.size} bytes to {canonical.size}")
  }

  // Zeros that are never touched cost no memory. Under the limit, they're a link that leads
  // nowhere.
  layout = workloads.chain(0).layout
  for size in [(1 << 31) - 1, 1 << 31] {
    _ = layout.rewrite(List.filled(size, u8(0))) catch e {
      if (e is :too_large) == (size == 1 << 31) { continue }
    }

    panic("a message of {size} bytes is on the wrong side of the limit")
  }
}
