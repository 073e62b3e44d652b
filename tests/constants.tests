// Any layout can be a constant. This file doesn't compile if one holds what a constant can't.

import onespelling { Layout }
import random
import ./free_writer { encode_freely }
import ./helpers { layout_of, paths_of }
import ./model { Blueprint }
import ./plain_places { plain_places }
import ./plain_writer { encode_plainly }
import ./samples
import ./schema_writer { sayable_blueprint, write_schema }

data Case { blueprint: Blueprint, layout: Layout }

// Half are made by hand, and half from a schema's text.
fn random_case(seed: u64) -> Case {
  var rng = random.new(seed)
  if seed % 2 == 0 {
    blueprint = samples.random_blueprint(edit rng)
    return Case { blueprint, layout: layout_of(blueprint) }
  }

  blueprint = sayable_blueprint(edit rng)
  files = write_schema(blueprint, rng.next())
  Case { blueprint, layout: Layout.from_schema(files.main, files.includes) }
}

const cases = List.filled_by(40, seed => random_case(u64(seed)) catch _ { panic("it's refused") })

test "all three calls work on a constant layout" (seed: u64) {
  var rng = random.new(seed)
  Case { blueprint, layout } = cases[rng.below(cases.size)]
  first = samples.random_document(edit rng, blueprint)
  second = samples.changed_document(edit rng, blueprint, first)
  a = encode_freely(blueprint, first, rng.next())
  b = encode_freely(blueprint, second, rng.next())

  canonical = encode_plainly(blueprint, first)
  expect layout.rewrite(a) == canonical and layout.is_canonical(canonical)
  expect paths_of(layout.differences(a, b, count: Size.largest()))
    == plain_places(blueprint, first, second)
}
