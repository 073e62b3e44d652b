// Checks the built program's peak memory on crafted messages of about 1 MB.

import unix
import ../bench/hostile
import ../bench/workloads { Workload }

fn peak_memory() -> Int {
  :ok(_, _, peak) = Process.resource_usage() else panic("the peak memory isn't known")
  peak
}

fn expect_cheap_refusal(workload: Workload) {
  is_refused = {
    _ = workload.layout.rewrite(workload.message, 2_000_000)
    false
  } catch e {
    e is :over_limit
  }

  if not is_refused {
    panic("{workload.name}: it wasn't refused as over the limit")
  }

  peak = peak_memory()
  if peak >= 100_000_000 { panic("{workload.name}: it took {peak.with_commas()} bytes") }
}

fn main() {
  tables = hostile.shared_tables(100, List.filled_by(80_000, number => u32(number)))
  expect_cheap_refusal(tables)
  expect_cheap_refusal(hostile.flags(1000, 16, 40_000))

  // This raises the peak, so it has to come last.
  size = tables.layout.rewrite(tables.message).size
  if size != 96_001_024 { panic("without a limit, the result has {size} bytes") }
}
