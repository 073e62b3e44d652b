// Objects that differ in just one detail, with each flaw at each of its chances. The check's
// comparison only reaches its last steps on objects like these, and random values seldom have them.

import onespelling { Kind }
import ../bench/layouts { table_with }
import ./helpers { layout_of }
import ./model { Blueprint, Value, is_link, size_of }
import ./plain_writer { Flaw, count_chances, encode_plainly }

fn expect_each_flaw_to_be_noticed(blueprint: Blueprint, value: Value) {
  layout = layout_of(blueprint)
  canonical = encode_plainly(blueprint, value)
  expect layout.is_canonical(canonical)
  for flaw in Flaw.all {
    for chance in 0..count_chances(blueprint, value, flaw) {
      message = encode_plainly(blueprint, value, flaw, chance)
      expect layout.rewrite(message) == canonical
      expect layout.is_canonical(message) == (message == canonical)
    }
  }
}

fn filled_with(kind: Kind, byte: u8) -> Value {
  :bytes(List.filled(if is_link(kind) { 1 } else { size_of(kind) }, byte))
}

// Twins link to the same text with the greatest address, so that only their content orders them.
test "each flaw is noticed in tables that differ in one field, or in whether they have it" {
  kinds: List<Kind> = [:u64, :f64, :text, :text, :text, :u32, :u16, :u8]
  fields = kinds.map(kind => some(filled_with(kind, 'b')))
  index = each(0..kinds.size)
  var twin = copy fields
  twin[index] = each(some(filled_with(kinds[index], 'a')), none)

  blueprint = Blueprint {
    tables: [table_with("A", [:table("B"), :table("B")]), table_with("B", kinds)],
  }

  expect_each_flaw_to_be_noticed(blueprint, :fields([Value.fields(fields), Value.fields(twin)]))
}

test "each flaw is noticed in lists of links that differ in one item, or where one ends" {
  items = List.filled(20, filled_with(:text, 'b'))
  index = each(0..items.size)
  var twin = copy items
  if each(true, false) { twin[index] = filled_with(:text, 'a') } else { twin.truncate(index) }

  blueprint = Blueprint { tables: [table_with("A", [:list(:text), :list(:text)])] }
  expect_each_flaw_to_be_noticed(blueprint, :fields([Value.items(items), Value.items(twin)]))
}

test "a text that only begins with its field's default isn't taken for that default" {
  text = "a".repeat(1 + each(1, 1 << 8, 1 << 16))
  blueprint = Blueprint { tables: [table_with("A", [:text], :text("a"))] }
  expect_each_flaw_to_be_noticed(blueprint, :fields([Value.bytes(text.into_bytes())]))
}
