import ./hex { hex }
import ./reader
import ./shape_helpers { shapes_with }

test "a result that's too large is refused, even if its input wasn't" {
  empty = shapes_with([])
  (input, root) = reader.read_graph(empty, hex("08000000  0400 0400  04000000"))
  expect write(empty, input, root, size_limit: 16).size == 16
  expect write(empty, input, root, size_limit: each(3, 7, 15)) fails :too_large
}
