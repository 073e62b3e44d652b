// The memory that README.md allows a call under a limit. These count every byte that the call asks
// for, even those that it has freed, so its peak is lower.

import onespelling { Layout }
import random { Rng }
import sim
import ../bench/hostile
import ../bench/workloads { Workload }
import ./free_writer { encode_freely }
import ./samples

fn expect_promised_memory(layout: Layout, message: [u8], limit: Size) {
  used = sim.bytes_allocated(() => _ = layout.rewrite(message, limit) catch _ {})
  expect used <= 100 * (message.size + limit) + 2000
}

// Returns a number from 1 to 2^bits, which is as likely to be small as large.
fn scale(edit rng: Rng, bits: Size) -> Size { rng.between(1, 1 << rng.between(0, bits)) }

fn crafted(edit rng: Rng, way: Int) -> Workload {
  match way {
    0 => hostile.shared_tables(
      scale(edit rng, 8),
      List.filled_by(scale(edit rng, 9), number => u32(number)),
      rng.chance(0.5),
    )
    1 => hostile.flags(10 + scale(edit rng, 11), 10, scale(edit rng, 10))
    2 => hostile.empty_lists(scale(edit rng, 8), scale(edit rng, 9))
    3 => hostile.shared_bytes(scale(edit rng, 5), scale(edit rng, 12))
    4 => hostile.stacked_fields(rng.between(1, 255), rng.between(1, 255))
    5 => hostile.unused_types(scale(edit rng, 12))
    6 => workloads.chain(scale(edit rng, 10))
    else => workloads.register(scale(edit rng, 8))
  }
}

test "no way of multiplying a message's cost takes more than is promised" (seed: u64) {
  var rng = random.new(seed)
  for way in 0..8 {
    workload = crafted(edit rng, way)
    for limit in [0, scale(edit rng, 12), scale(edit rng, 20)] {
      expect_promised_memory(workload.layout, workload.message, limit)
    }
  }
}

test "nor does a random message, or the start of one" (seed: u64) {
  var rng = random.new(seed)
  schema = samples.random_schema(edit rng)
  layout = Layout.new(schema.tables[0].name, schema.tables, schema.identifier)
  message = encode_freely(schema, samples.random_document(edit rng, schema), rng.next())
  for size in [message.size, rng.below(message.size)] {
    expect_promised_memory(layout, message[..size], rng.below(message.size))
  }
}
