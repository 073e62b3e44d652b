test "a link has to lead forward to at least four bytes" {
  expect follow([4, 0, 0, 0, 9, 9, 9, 9], 0) == 4
  expect follow([5, 0, 0, 0, 9, 9, 9, 9], 0) fails :bad_link(0)
  expect follow([0, 0, 0, 0, 9, 9, 9, 9], 0) fails :bad_link(0)
  expect follow([252, 255, 255, 255, 9, 9, 9, 9], 0) fails :bad_link(0)
  expect follow([4, 0, 0], 0) fails :out_of_bounds(0)
}

test "a count can't promise more than the message holds" {
  expect items([2, 0, 0, 0, 1, 2, 3, 4, 5], 0, 2) == [1, 2, 3, 4]
  expect items([3, 0, 0, 0, 1, 2, 3, 4, 5], 0, 2) fails :out_of_bounds(0)
  expect items([255, 255, 255, 255, 1], 0, 65_535) fails :out_of_bounds(0)
}

test "a text needs its zero byte" {
  expect text([2, 0, 0, 0, 'h', 'i', 0], 0) == "hi"
  expect text([2, 0, 0, 0, 'h', 'i', '!'], 0) fails :unterminated_text(0)
  expect text([2, 0, 0, 0, 'h', 'i'], 0) fails :unterminated_text(0)
}

test "a vtable may come before or after its table" {
  before: List<u8> = [6, 0, 5, 0, 4, 0, 6, 0, 0, 0, 7]
  after: List<u8> = [251, 255, 255, 255, 7, 6, 0, 5, 0, 4, 0]
  for found in [fields(before, 6), fields(after, 0)] {
    expect found.offset(0) == 4 and found.offset(1) == 0
  }
}

test "a vtable needs a possible position and size" {
  expect fields([1, 0, 0, 0], 0) fails :bad_vtable(0)
  expect fields([252, 255, 255, 255, each(2, 5, 8), 0, 4, 0, 0, 0], 0) fails :bad_vtable(0)
}
