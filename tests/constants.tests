// Any layout can be a constant. This file doesn't compile if one holds what a constant can't.

import onespelling { Layout }
import random
import ./free_writer { encode_freely }
import ./helpers { layout_of, paths_of }
import ./model { Schema }
import ./plain_places { plain_places }
import ./plain_writer { encode_plainly }
import ./samples
import ./schema_writer { sayable_schema, write_schema }

data Case { schema: Schema, layout: Layout }

// Half are made by hand, and half from a schema's text.
fn random_case(seed: u64) -> Case {
  var rng = random.new(seed)
  if seed % 2 == 0 {
    schema = samples.random_schema(edit rng)
    return Case { schema, layout: layout_of(schema) }
  }

  schema = sayable_schema(edit rng)
  files = write_schema(schema, rng.next())
  Case { schema, layout: Layout.from_schema(files.main, files.includes) }
}

const cases = List.filled_by(40, seed => random_case(u64(seed)) catch _ { panic("it's refused") })

test "all three calls work on a constant layout" (seed: u64) {
  var rng = random.new(seed)
  Case { schema, layout } = cases[rng.below(cases.size)]
  first = samples.random_document(edit rng, schema)
  second = samples.changed_document(edit rng, schema, first)
  a = encode_freely(schema, first, rng.next())
  b = encode_freely(schema, second, rng.next())

  canonical = encode_plainly(schema, first)
  expect layout.rewrite(a) == canonical and layout.is_canonical(canonical)
  expect paths_of(layout.differences(a, b, count: Size.largest()))
    == plain_places(schema, first, second)
}
