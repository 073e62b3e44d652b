import ./description { Field, Table }
import ./hex { hex }
import ./shape_helpers { shapes_with }

// A table whose two fields link to the one text "hi".
const shared_text =
  hex("0c000000  0800 0c00 0400 0800  08000000 08000000 04000000  02000000 686900")

test "an object with two links to it is read once" {
  (graph, root) = read_graph(shapes_with([:text, :text]), shared_text)
  expect graph.nodes.size == 3
  expect graph.content_of(0) == "hi"
  expect graph.content_of(root) == hex("01000000 00000000 00000000")
}

test "an object that's linked to as two types is read as each" {
  (graph, _) = read_graph(shapes_with([:text, :list(:bool)]), shared_text)
  expect graph.content_of(0) == "hi" and graph.content_of(1) == [1, 1]
}

test "a table's fields are packed, and its vtable is trimmed" {
  // The bool is at offset 4 and the u16 at 7, and there are two empty slots.
  message = hex("10000000  0c00 0900 0400 0700 0000 0000  0c000000 05 eeee 3412")
  (graph, root) = read_graph(shapes_with([:bool, :u16, :u8]), message)
  expect graph.content_of(root) == hex("00000000 3412 01")
  expect graph.content_of(0) == hex("0800 0700 0600 0400")
}

test "a field that the layout lacks is refused" {
  expect read_graph(shapes_with([:text]), shared_text) fails :unknown_field(12)
}

test "a field that the layout lacks is refused, even after empty slots" {
  gap = "0000".repeat(each(0..4))
  vtable = "{(6 + gap.size / 2).hex(2)}00 0500 {gap} {each("0400", "0001")}"
  message = hex("04000000  f8ffffff 07000000  {vtable}")
  expect read_graph(shapes_with([]), message) fails :unknown_field(4)
}

test "a vtable that's too long for two types of table is searched for each" {
  // A has two slots and B has none. The root and its B share a vtable of three, whose first is set.
  message = hex("04000000  f0ffffff 04000000  f8ffffff 04000000  0a00 0800 0400 0000 0000")
  fields: List<Field> = [Field { name: "b", kind: :table("B") }, Field { name: "x", kind: :u8 }]
  both = shapes.compile("A", [Table { name: "A", fields }, Table { name: "B", fields: [] }])
  expect read_graph(both, message) fails :unknown_field(12)
}

test "a required field has to be present" {
  expect read_graph(shapes_with([:text, :text], :refuse), shared_text) succeeds
  with_a_third = shapes_with([:text, :text, :u8], :refuse)
  expect read_graph(with_a_third, shared_text) fails :missing_field("A.x")
}

test "a message that's cut short anywhere is refused" {
  for size in 0..shared_text.size {
    expect read_graph(shapes_with([:text, :text]), shared_text[..size]) fails MessageError
  }
}
