// Times rewriting and checking.

import ./workloads { Workload }

// Returns the seconds that one call takes, in the best of a few rounds.
fn best_time<E>(calls: Int, work: fn() fails E) -> F64 fails E {
  var best = 24h
  for _ in 0..3 {
    start = Clock.monotonic()
    for _ in 0..calls { work() }
    best = min(best, Clock.monotonic() - start)
  }

  best.float_seconds() / F64(calls)
}

fn speed(size: Size, seconds: F64) -> Text {
  time = if seconds < 0.01 {
    "{(seconds * 1e6).to_fixed(1)} us"
  } else {
    "{(seconds * 1e3).to_fixed(0)} ms"
  }

  "{time} ({(F64(size) / seconds / 1e6).to_fixed(0)} MB/s)"
}

fn report(workload: Workload) {
  Workload { name, layout, message } = workload
  calls = max(1, 50_000_000 / message.size)
  var canonical = List<u8>()
  rewriting = best_time(calls, () => canonical = layout.rewrite(message))
  checking = best_time(calls, () => {
    if not layout.is_canonical(canonical) { panic("the result isn't canonical") }
  })

  Console.print("{name}: {message.size.with_commas()} bytes to {canonical.size.with_commas()}")
  Console.print(
    "  rewrite {speed(message.size, rewriting)}, check {speed(canonical.size, checking)}"
  )
}

fn main() {
  for count in [5, 1000, 1_000_000] { report(workloads.register(count)) }
  report(workloads.chain(1_000_000))
  report(workloads.scans(1000, 100_000))
}
