#!/bin/sh
# Builds and runs a separate program that adds the package, and keeps its layouts in constants.
set -eu

. test/caller_setup.sh
cat > main.stet <<'END'
import records/onespelling { Field, Layout, Table }

const schema = `table Deed { fee:int = 25; } root_type Deed;`

fn make_layout() -> Layout {
  fee = Field { name: "fee", kind: :i32, if_absent: :int(25) }
  Layout.new("Deed", [Table { name: "Deed", fields: [fee] }]) catch e { panic("{e}") }
}

const from_schema = Layout.from_schema(schema) catch error { panic("{error}") }
const by_hand = make_layout()

const implicit: List<u8> = [8, 0, 0, 0, 4, 0, 4, 0, 4, 0, 0, 0]
const higher: List<u8> = [12, 0, 0, 0, 6, 0, 8, 0, 4, 0, 0, 0, 8, 0, 0, 0, 26, 0, 0, 0]
const canonical: List<u8> = [8, 0, 0, 0, 0, 0, 0, 0, 252, 255, 255, 255, 4, 0, 4, 0]

fn try_calls(layout: Layout) {
  if layout.rewrite(implicit) != canonical { panic("the bytes are wrong") }
  if not layout.is_canonical(canonical) { panic("the check says no") }
  paths = layout.differences(higher, implicit).map(place => "{place}")
  if paths != ["Deed.fee"] { panic("the places are {paths}") }
}

fn main() {
  try_calls(from_schema)
  try_calls(by_hand)
}
END

stet build main.stet -o caller
./caller
