import ../bench/layouts { table_with }
import ./description { IfAbsent, Kind }
import ./shapes { Shapes }

// Returns the shapes inside the layout that `layout_with` makes.
pub fn shapes_with(kinds: [Kind], if_absent: IfAbsent = :unset) -> Shapes {
  shapes.compile("A", [table_with("A", kinds, if_absent)])
}
