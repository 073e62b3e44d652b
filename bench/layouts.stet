// Short ways to write a table or a layout whose fields' names don't matter. The tests use them too.

import onespelling { Field, IfAbsent, Kind, Layout, Table }

// Returns a table that has a field of each kind. They're all named x.
pub fn table_with(name: Str, kinds: [Kind], if_absent: IfAbsent = :unset) -> Table {
  Table { name, fields: kinds.map(kind => Field { name: "x", kind, if_absent }) }
}

// Returns a layout that has just one such table, which is named A.
pub fn layout_with(kinds: [Kind], if_absent: IfAbsent = :unset) -> Layout {
  Layout.new("A", [table_with("A", kinds, if_absent)])
}
