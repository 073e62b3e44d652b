// Where two messages differ, by example.

import onespelling { ComparisonError, Field, IfAbsent, Kind, Layout, Table }
import ../demo/builder { Builder, Cell }
import ./example { deed_schema, explicit, higher, implicit }
import ./helpers { paths_of }

// Returns the paths, which have to be the same whichever message comes first.
fn paths_both_ways(layout: Layout, a: [u8], b: [u8], count: Size = 100) -> List<Text> {
  places = layout.differences(a, b, count: count)
  expect layout.differences(b, a, count: count) == places
  paths_of(places)
}

fn fees() -> Layout { Layout.from_schema(deed_schema) }

test "an absent field counts as its default" {
  expect paths_both_ways(fees(), explicit, implicit) == []
  expect paths_both_ways(fees(), higher, implicit) == ["Deed.fee"]
}

test "a path and an error both have a table's and a field's whole names, with any dots" {
  fields: List<Field> = [Field { name: "fee.due", kind: :i32, if_absent: :refuse }]
  layout = Layout.new("Land.Deed", [Table { name: "Land.Deed", fields }])
  expect paths_both_ways(layout, explicit, higher) == ["Land.Deed.fee.due"]
  expect layout.rewrite(implicit) fails :missing_field("Land.Deed.fee.due")
}

test "a message that rewriting refuses is at fault, even if no places are asked for" {
  count = each(20, 0)
  expect fees().rewrite([1, 2, 3]) fails :out_of_bounds(0)
  expect fees().differences(implicit, [1, 2, 3], count: count) fails :second(:out_of_bounds(0))
  expect fees().differences([1, 2, 3], implicit, count: count) fails :first(:out_of_bounds(0))
}

test "if rewriting refuses both messages, the first is at fault" {
  expect fees().differences([1, 2, 3], []) fails :first(:out_of_bounds(0))
  expect fees().differences(explicit[..18], []) fails :first(:out_of_bounds(16))
}

test "a comparison's limit is the one for rewriting" {
  expect fees().differences(explicit, implicit, limit: 15) fails :first(:over_limit)
  expect fees().differences(explicit, implicit, limit: each(16, 1000)) == []
}

test "the error says which message is at fault" {
  expect "{ComparisonError.first(:wrong_identifier)}"
    == "the first message is refused: the message doesn't have the layout's identifier"
  expect "{ComparisonError.second(:missing_field("Deed.fee"))}"
    == "the second message is refused: the required field Deed.fee is absent"
}

fn deeds() -> Layout {
  Layout.from_schema(`
    namespace Land;
    struct Point { x:int; y:int; }
    table Sale { price:long = null; buyer:string; }
    table Gift { donor:string; }
    union Kind { Sale, Gift }
    table Deed {
      filed:long; fee:int = 25; owners:[string] = [] (set); sales:[Sale] = [];
      kind:Kind; at:Point; pages:[ubyte];
    }
    root_type Deed;
    `)
}

data Sale { price: Int? = none, buyer: Text? = none }

type Transfer = unknown | sale(Sale) | gift

data Deed {
  filed: Int? = none,
  fee: i32? = none,
  owners: List<Text>? = none,
  sales: List<Sale>? = none,
  kind: Transfer = :unknown,
  at: (Int, Int)? = none,
  pages: List<u8>? = none,
}

fn add_sale(edit message: Builder, sale: Sale) -> Cell {
  price = sale.price.map(number => Cell.int64(number)) else :absent
  buyer = sale.buyer.map(name => Cell.link(message.text(name))) else :absent
  :link(message.table([price, buyer]))
}

fn filing(deed: Deed) -> List<u8> {
  var message = Builder.new(), slots = List.filled(8, Cell.absent)
  if deed.filed is some(time) { slots[0] = :int64(time) }
  if deed.fee is some(fee) { slots[1] = :int32(fee) }
  if deed.owners is some(names) {
    slots[2] = :link(message.collection(names.map(name => Cell.link(message.text(name)))))
  }

  if deed.sales is some(sales) {
    slots[3] = :link(message.collection(sales.map(sale => add_sale(edit message, sale))))
  }

  (slots[4], slots[5]) = match deed.kind {
    :unknown => (Cell.absent, Cell.absent)
    :sale(sale) => (Cell.int32(1), add_sale(edit message, sale))
    :gift => (Cell.int32(2), Cell.link(message.table([])))
  }

  if deed.at is some((x, y)) { slots[6] = :int64(x + (y << 32)) }
  if deed.pages is some(pages) {
    _ = message.raw(pages)
    slots[7] = :link(message.raw(u32(pages.size).le_bytes()))
  }

  root = message.table(slots)
  message.finish(root)
}

fn between(a: Deed, b: Deed, count: Size = 100) -> List<Text> {
  paths_both_ways(deeds(), filing(a), filing(b), count)
}

test "a set differs as a whole, and not by its order or repeats" {
  first = Deed { filed: 100, fee: 25, owners: ["Ada", "Ben"] }
  expect between(first, Deed { filed: 101, owners: ["Ben", "Ada", "Ben"] }) == ["Land.Deed.filed"]
  expect between(first, Deed { filed: 101, owners: ["Ben", "Cy"] })
    == ["Land.Deed.filed", "Land.Deed.owners"]
  expect between(first, Deed { filed: 100 }) == ["Land.Deed.owners"]
}

test "places come depth first, and a longer list gives one more" {
  first = Deed {
    at: (1, 2),
    sales: [Sale { price: 0, buyer: "Ada" }, Sale { price: 7, buyer: "Ben" }],
  }

  second = Deed {
    at: (3, 4),
    sales: [Sale { buyer: "Ada" }, Sale { price: 8, buyer: "Cy" }, Sale {}, Sale {}],
  }

  all = between(first, second)
  expect all == [
    "Land.Deed.sales[0].price",
    "Land.Deed.sales[1].price",
    "Land.Deed.sales[1].buyer",
    "Land.Deed.sales[2]",
    "Land.Deed.at",
  ]

  expect between(first, second, 2) == all[..2]
}

test "a union is compared as its table only if the choices are the same" {
  first = Deed { kind: :sale(Sale { price: 7 }) }
  expect between(first, Deed { kind: :sale(Sale { price: 8 }) }) == ["Land.Deed.kind.price"]
  expect between(first, Deed { kind: each(Transfer.gift, :unknown) }) == ["Land.Deed.kind"]
}

test "an absent list is empty only if that's its default" {
  expect between(Deed {}, Deed { sales: [Sale {}], pages: [1] })
    == ["Land.Deed.sales[0]", "Land.Deed.pages"]
  expect between(Deed {}, Deed { sales: [], pages: [] }) == ["Land.Deed.pages"]
}

test "the caller gets the first 20 places, unless it asks for another number" {
  ones = filing(Deed { pages: List.filled(30, u8(1)) })
  twos = filing(Deed { pages: List.filled(30, u8(2)) })
  all = List.filled_by(30, index => "Land.Deed.pages[{index}]")
  expect paths_of(deeds().differences(ones, twos)) == all[..20]
  expect paths_both_ways(deeds(), ones, twos, each(100, Size.largest())) == all
  expect paths_both_ways(deeds(), ones, twos, 0) == []
}

fn holding_last(price: Cell) -> List<u8> {
  var message = Builder.new()
  root = message.table([:link(message.table([price]))])
  message.finish(root)
}

test "an absent table that means an empty one is compared field by field" {
  layout = Layout.new("Deed", [
    Table {
      name: "Deed",
      fields: [Field { name: "last", kind: :table("Sale"), if_absent: :empty }],
    },
    Table { name: "Sale", fields: [Field { name: "price", kind: :i64, if_absent: :int(0) }] },
  ])

  expect paths_both_ways(layout, implicit, holding_last(:int64(7))) == ["Deed.last.price"]
  expect paths_both_ways(layout, implicit, holding_last(:int64(0))) == []
}

test "floats differ by their bits" {
  layout = Layout.from_schema(`table Sale { x:double; } table Deed { last:Sale; } root_type Deed;`)
  nan = holding_last(:int64(0x7ff8 << 48))
  expect paths_both_ways(layout, nan, holding_last(:int64(0x7ff9 << 48))) == ["Deed.last.x"]
  expect paths_both_ways(layout, holding_last(:int64(0)), holding_last(:int64(Int.min_value())))
    == ["Deed.last.x"]
}
