// A records office gets three filings of a deed, and looks for duplicates.

import onespelling { Field, Layout, Table }
import ./builder { Builder, Cell }

fn deed_layout() -> Layout {
  Layout.new("Deed", [
    Table {
      name: "Deed",
      fields: [
        Field { name: "parcel", kind: :i32, if_absent: :refuse },
        Field { name: "owners", kind: :set(:text), if_absent: :empty },
        Field { name: "fee", kind: :i32, if_absent: :int(25) },
        Field { name: "price", kind: :i64 },  // An unknown price isn't a price of 0.
      ],
    },
  ])
}

fn filing(owners: [Str], fee: Cell, price: Cell) -> List<u8> {
  var message = Builder.new()
  names = owners.map(owner => Cell.link(message.text(owner)))
  deed = message.table([:int32(1042), :link(message.collection(names)), fee, price])
  message.finish(deed)
}

fn main() {
  layout = deed_layout()
  filings = [
    filing(["Ada", "Ben"], fee: :absent, price: :absent),
    filing(["Ben", "Ada", "Ben"], fee: :int32(25), price: :absent),
    filing(["Ada", "Ben"], fee: :absent, price: :int64(0)),
  ]

  var first_with = Map<List<u8>, Int>()
  for index, message in filings {
    canonical = layout.rewrite(message)
    first = first_with.get_or_insert(canonical, index)
    verdict = if first == index { "is new" } else { "repeats filing {first + 1}" }
    Console.print("Filing {index + 1} ({message.size} bytes, {canonical.size} canonical) {verdict}")
  }
}
