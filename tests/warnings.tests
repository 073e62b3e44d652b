// Answers that may surprise a user, which README.md warns of.

import onespelling { Layout }
import ./example { empty_root, explicit, higher, implicit }
import ./helpers { paths_of }
import ./schema_helpers { fields_of }

fn fees() -> Layout {
  Layout.from_schema(`table Deed { fee:int = 25; } root_type Deed;`)
}

test "a second filing in the same buffer is padding, and is lost" {
  expect fees().rewrite(explicit + higher) == empty_root
  expect fees().differences(explicit + higher, implicit) == []

  expect fees().rewrite(higher + explicit) == fees().rewrite(higher)
  expect paths_of(fees().differences(higher + explicit, implicit)) == ["Deed.fee"]
}

fn marked(identifier: Str) -> List<u8> { concat([[12, 0, 0, 0], identifier, implicit[4..]]) }

test "with no identifier in the layout, filings marked DEED and LIEN are duplicates" {
  expect fees().rewrite(marked(each("DEED", "LIEN"))) == empty_root
}

fn filing_around(deed: [u8]) -> List<u8> {
  concat([
    [12, 0, 0, 0, 6, 0, 8, 0, 4, 0, 0, 0, 8, 0, 0, 0, 4, 0, 0, 0, u8(deed.size), 0, 0, 0],
    deed,
  ])
}

test "a nested_flatbuffer is compared as plain bytes" {
  layout = Layout.from_schema(`
    table Deed { fee:int = 25; }
    table Filing { deed:[ubyte] (nested_flatbuffer: "Deed"); }
    root_type Filing;
    `)

  expect paths_of(layout.differences(filing_around(explicit), filing_around(implicit)))
    == ["Filing.deed[0]", "Filing.deed[4]", "Filing.deed[6]", "Filing.deed[12]"]
}

fn with_buyer_named(name: Str) -> Layout {
  Layout.from_schema("""
    table {name} \{ id:int; } table Seller \{ id:int; }
    table Deed \{ to:{name}; by:Seller; } root_type Deed;
    """)
}

test "a stored message may need rewriting after a table is renamed" {
  // This is a deed from seller 2 to buyer 1.
  stored: List<u8> = [
    4, 0, 0, 0, 228, 255, 255, 255, 16, 0, 0, 0, 4, 0, 0, 0, 232, 255, 255, 255, 2, 0, 0, 0,
    240, 255, 255, 255, 1, 0, 0, 0, 8, 0, 12, 0, 4, 0, 8, 0, 6, 0, 8, 0, 4, 0, 0, 0,
  ]

  rewritten: List<u8> = [
    4, 0, 0, 0, 228, 255, 255, 255, 8, 0, 0, 0, 12, 0, 0, 0, 232, 255, 255, 255, 1, 0, 0, 0,
    240, 255, 255, 255, 2, 0, 0, 0, 8, 0, 12, 0, 4, 0, 8, 0, 6, 0, 8, 0, 4, 0, 0, 0,
  ]

  expect with_buyer_named(each("Buyer", "Purchaser")).is_canonical(stored)
  expect not with_buyer_named("Vendee").is_canonical(stored)
  expect with_buyer_named("Vendee").rewrite(stored) == rewritten
}

test "an attribute counts as yes, even if its value is false" {
  layout = Layout.from_schema(`table T { a:string (required: false); } root_type T;`)
  expect layout.rewrite(implicit) fails :missing_field("T.a")

  flags = `enum E:ubyte (bit_flags: false) { A, B } table T { e:E = B; }`
  expect fields_of(flags)[0].if_absent == :int(2)
  expect fields_of(`table T { a:string (key: false); }`)[0].if_absent == :refuse
  expect fields_of(`table T { a:string (required, deprecated: false); }`)[0].if_absent == :unset
}
