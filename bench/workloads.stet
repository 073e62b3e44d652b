// Messages to time, each with its layout.

import onespelling { Field, Layout, Table }
import random
import ../demo/builder { Builder, Cell }

pub data Workload { name: Text, layout: Layout, message: List<u8> }

// A set of deeds. Each has a title of its own, and shares its district and owners with others,
// though the writer hasn't noticed.
pub fn register(deed_count: Size) -> Workload {
  layout = Layout.new("Register", [
    Table { name: "Register", fields: [Field { name: "deeds", kind: :set(:table("Deed")) }] },
    Table {
      name: "Deed",
      fields: [
        Field { name: "parcel", kind: :i64 },
        Field { name: "fee", kind: :i32, if_absent: :int(25) },
        Field { name: "title", kind: :text },
        Field { name: "district", kind: :text },
        Field { name: "owners", kind: :set(:table("Person")), if_absent: :empty },
      ],
    },
    Table {
      name: "Person",
      fields: [Field { name: "name", kind: :text }, Field { name: "born", kind: :i32 }],
    },
  ])

  var message = Builder.new(), rng = random.new(1)
  deeds = List.filled_by(deed_count, parcel => {
    owners = List.filled_by(rng.below(4), _ => {
      person = rng.below(deed_count)
      Cell.link(message.table([
        :link(message.text("Owner {person}")),
        :int32(i32(1930 + person % 70)),
      ]))
    })

    Cell.link(message.table([
      :int64(parcel),
      :int32(i32(25 + rng.below(2))),
      :link(message.text("Lot {rng.below(1_000_000_000)}, as surveyed and recorded")),
      :link(message.text("District {rng.below(40)}")),
      :link(message.collection(owners)),
    ]))
  })

  root = message.table([:link(message.collection(deeds))])
  Workload { name: "{deed_count.with_commas()} deeds", layout, message: message.finish(root) }
}

// Tables that each link twice to the one before, so that the value has 2^depth parts.
pub fn chain(depth: Size) -> Workload {
  fields: List<Field> = [
    Field { name: "left", kind: :table("Node") },
    Field { name: "right", kind: :table("Node") },
  ]
  layout = Layout.new("Node", [Table { name: "Node", fields }])
  var message = Builder.new()
  var node = message.table([])
  for _ in 0..depth { node = message.table([:link(node), :link(node)]) }
  Workload { name: "{depth.with_commas()} shared levels", layout, message: message.finish(node) }
}

// Long texts that differ only at their ends, and are each stored twice.
pub fn scans(count: Size, size: Size) -> Workload {
  layout = Layout.new("Scans", [
    Table { name: "Scans", fields: [Field { name: "pages", kind: :bag(:text) }] },
  ])
  var message = Builder.new()
  blank = ".".repeat(size)
  pages = List.filled_by(count, index => Cell.link(message.text("{blank}{index / 2}")))
  root = message.table([:link(message.collection(pages))])
  Workload { name: "{count.with_commas()} long texts", layout, message: message.finish(root) }
}
