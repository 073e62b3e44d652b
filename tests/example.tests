// README.md's example, which many tests use.

import onespelling { Field, Table }

pub const deed_schema = `table Deed { fee:int = 25; owners:[string] = [] (set); } root_type Deed;`

// The table that the schema describes, made by hand.
pub const deed_table = Table {
  name: "Deed",
  fields: [
    Field { name: "fee", kind: :i32, if_absent: :int(25) },
    Field { name: "owners", kind: :set(:text), if_absent: :empty },
  ],
}

// These deeds have the default fee written out, the fee left out, and a fee of 26.
pub const explicit: List<u8> = [12, 0, 0, 0, 6, 0, 8, 0, 4, 0, 0, 0, 8, 0, 0, 0, 25, 0, 0, 0]
pub const implicit: List<u8> = [8, 0, 0, 0, 4, 0, 4, 0, 4, 0, 0, 0]
pub const higher: List<u8> = [12, 0, 0, 0, 6, 0, 8, 0, 4, 0, 0, 0, 8, 0, 0, 0, 26, 0, 0, 0]

// The canonical form of the first two, and of any root that has no field present.
pub const empty_root: List<u8> = [8, 0, 0, 0, 0, 0, 0, 0, 252, 255, 255, 255, 4, 0, 4, 0]
