// That the check compares two objects as their keys do.

part of check

spec fn Object.as_written(self, view: View) -> canonical.Object { object_at(view, @spot(view)) }

// Whether this object's content, from the offset `from` on, is what `written` says.
spec fn Object.spells(self, message: [u8], written: canonical.Object, from: Int) -> Bool {
  start = @content_at + from
  links_at = start + written.form.before.size
  links_end = links_at + 4 * @link_count
  from >= 0
    and @content_end == links_end + written.form.after.size <= message.size < 1 << 31
    and @link_count == written.links.size
    and (if @link_count == 0 { written.form.after.size == 0 } else { @links_at == links_at })
    and message[start..links_at] == written.form.before
    and message[links_end..@content_end] == written.form.after
    and every i, address in written.links {
      0 <= address < 1 << 31
        and links_at + 4 * i + message.load_le32(links_at + 4 * i) == message.size - address
    }
}

proof fn object_is_spelled(view: View, object: Object) {
  spec spot = object.spot(view)
  spec written = object.as_written(view)
  spec is_table = view.shape(spot) is :table(_)
  spec vtable = wire.vtable_of(view.message, spot.at)

  require object.describes(view, spot), view.message.size < 1 << 31

  claim object.spells(view.message, written, if is_table { 4 } else { 0 })
  claim written.greatest() == view.message.size - object.nearest_target
  claim written.source.shape == object.shape < view.shapes.all.size
  claim if is_table {
    wire.has_vtable(view.message, spot.at) and written.vtable == [view.message.size - vtable]
  } else {
    written.vtable == []
  }

  arrangement.tidy_object_is_written(view, spot)
  spec addresses = arrangement.addresses(view, view.targets(spot))
  prove written.vtable + written.links == addresses
}

// Whether two objects have one vtable or none, and their links begin at the same offset.
spec fn line_up(a: canonical.Object, b: canonical.Object) -> Bool {
  a.vtable == b.vtable
    and if a.links.size == b.links.size {
      a.links.size == 0 or a.form.before.size == b.form.before.size
    } else {
      a.form.before.size + a.form.after.size + b.form.before.size + b.form.after.size == 0
    }
}

proof fn objects_line_up(view: View, a: Spot, b: Spot) {
  require is_tidy(view, a), is_tidy(view, b)
  claim if a.shape == b.shape and object_at(view, a).vtable == object_at(view, b).vtable {
    line_up(object_at(view, a), object_at(view, b))
  }

  arrangement.tidy_object_is_written(view, a)
  arrangement.tidy_object_is_written(view, b)
  if view.shape(a) is :table(source)
      and view.table_at(a.at).slots() == view.table_at(b.at).slots() {
    slots_give_the_outline(
      view.table_at(a.at),
      view.table_at(b.at),
      source.members,
      source.members.size,
    )
  }
}

proof fn slots_give_the_outline(
  a: stored.StoredTable,
  b: stored.StoredTable,
  members: [Member],
  count: Int,
) {
  require a.slots() == b.slots(), 0 <= count <= members.size
  decreases count
  claim a.outline(members, count).before == b.outline(members, count).before
  claim a.outline(members, count).links.size == b.outline(members, count).links.size

  if count > 0 { slots_give_the_outline(a, b, members, count - 1) }
}

proof fn start_is_ignored(start: [u8], a: [u8], b: [u8]) {
  claim (start + a).less(start + b) == a.less(b)
}

proof fn word_decides(a: Int, a_rest: [u8], b: Int, b_rest: [u8]) {
  require 0 <= a < 1 << 32, 0 <= b < 1 << 32, a != b
  claim (big_words([a]) + a_rest).less(big_words([b]) + b_rest) == (a < b)

  prove big_words([a]).load_be32(0) == a and big_words([b]).load_be32(0) == b
}

proof fn words_may_be_split(numbers: [Int], count: Int) {
  require 0 <= count <= numbers.size
  claim big_words(numbers) == big_words(numbers[..count]) + big_words(numbers[count..])
}

proof fn vtables_compare(a: canonical.Object, b: canonical.Object) {
  require a.vtable.size == b.vtable.size == 1,
    0 <= a.vtable[0] < 1 << 32,
    0 <= b.vtable[0] < 1 << 32
  claim a.vtable[0] == b.vtable[0] or a.content().less(b.content()) == (a.vtable[0] < b.vtable[0])

  if a.vtable[0] != b.vtable[0] {
    spec a_rest = a.form.before + big_words(a.links) + a.form.after
    spec b_rest = b.form.before + big_words(b.links) + b.form.after
    word_decides(a.vtable[0], a_rest, b.vtable[0], b_rest)
  }
}

// What decides between two objects whose first `count` links are equal.
proof fn contents_compare(a: canonical.Object, b: canonical.Object, count: Int) {
  require line_up(a, b), 0 <= count <= min(a.links.size, b.links.size)
  require every i in 0..count { a.links[i] == b.links[i] }
  require (every link in a.links { 0 <= link < 1 << 32 }),
    every link in b.links { 0 <= link < 1 << 32 }
  require a.links.size > 0 or a.form.after.size == 0, b.links.size > 0 or b.form.after.size == 0

  spec is_less = a.content().less(b.content())
  claim if a.form.before != b.form.before {
    is_less == a.form.before.less(b.form.before)
  } else if count < min(a.links.size, b.links.size) {
    a.links[count] == b.links[count] or is_less == (a.links[count] < b.links[count])
  } else if a.links.size != b.links.size {
    is_less == (a.links.size < b.links.size)
  } else {
    is_less == a.form.after.less(b.form.after)
  }

  spec a_links = big_words(a.links) + a.form.after
  prove a.content() == big_words(a.vtable) + (a.form.before + a_links)
  if a.form.before != b.form.before {} else {
    links_compare(a.links, a.form.after, b.links, b.form.after, count)
  }
}

proof fn links_compare(a: [Int], a_rest: [u8], b: [Int], b_rest: [u8], count: Int) {
  require 0 <= count <= min(a.size, b.size), every i in 0..count { a[i] == b[i] }
  require (every link in a { 0 <= link < 1 << 32 }), every link in b { 0 <= link < 1 << 32 }
  require a.size == b.size or a_rest.size + b_rest.size == 0

  spec is_less = (big_words(a) + a_rest).less(big_words(b) + b_rest)
  claim if count < min(a.size, b.size) {
    a[count] == b[count] or is_less == (a[count] < b[count])
  } else if a.size != b.size {
    is_less == (a.size < b.size)
  } else {
    is_less == a_rest.less(b_rest)
  }

  spec a_left = big_words(a[count..]) + a_rest
  spec b_left = big_words(b[count..]) + b_rest
  words_may_be_split(b, count)
  start_is_ignored(big_words(a[..count]), a_left, b_left)
  if count < min(a.size, b.size) and a[count] != b[count] {
    spec a_next = big_words(a[count..][1..]) + a_rest
    spec b_next = big_words(b[count..][1..]) + b_rest
    words_may_be_split(a[count..], 1)
    words_may_be_split(b[count..], 1)
    word_decides(a[count], a_next, b[count], b_next)
  }
}
