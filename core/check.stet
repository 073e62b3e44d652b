// Checks that a message is canonical, in one scan from its first byte to its last.
//
// Links lead forward, so by the time that the scan reaches an object, a link has given its shape.
// Each object is compared only with the one before it. If their keys fall strictly all the way,
// then the order is right and no two objects are equal.

part proofs/check, proofs/check_order, proofs/check_accepts

import ./absence { Absence }
import ./arrangement {
  is_chain, is_padding, is_tidy, is_tidy_field, mentioned, object_at, written_spots,
}
import ./canonical { big_words, canonical_message }
import ./counting { is_compact }
import ./meaning { message_value }
import ./shapes { Member, ShapeId, Shapes, TableShape, vtable_shape }
import ./stored { Spot, View }
import ./unordered { Collection }
import ./wire { MessageError }

pub fn is_canonical(shapes: Shapes, message: [u8]) -> Bool {
  claim never panics
  claim terminates
  claim if result {
    message_value(shapes, message) is some(value) and message == canonical_message(shapes, value)
  }

  claim if result { is_compact(View { shapes, message }) }
  claim if arrangement.is_as_written(View { shapes, message }) { result }

  proof written_message_has_a_plan(View { shapes, message })
  if message.size % 8 != 0 { return false }
  header_size = wire.check_header(message, shapes.identifier) catch _ { return false }

  var scanner = Scanner { shapes, message, shape_at: List.filled(message.size / 4, u32(0)) }
  scanner.scan(header_size) catch _ { return false }
  true
}

// A scan fails with this, or with a MessageError.
type NotCanonical {}

fn ensure(holds: Bool) fails NotCanonical {
  if not holds { fail NotCanonical {} }
}

// What the scan has learned about an object. Positions are from the start of the message.
type Object {
  shape: ShapeId,
  content_at: Size,
  content_end: Size,
  nearest_target: Size,  // This is the message's size if there are no links.
  links_at: Size = 0,
  link_count: Size = 0,
  is_wide: Bool = false,
}

type Scanner {
  shapes: read Shapes,
  message: [u8],
  // For each four bytes of the message, 1 more than the shape that's linked to there, or 0.
  shape_at: List<u32>,
  unreached: Int = 0,  // How many objects have been linked to, but not yet scanned.
  noted: ProofOnly<List<Spot>> = proof_only([]),  // The target of each link so far.
}

fn Scanner.scan(edit self, header_size: Size) {
  spec view = (old self).view()
  proved require @is_sound(0) and @unreached == @count_noted() and @noted.size == 0
  proved require appears_at(@message, @shapes.identifier, 4)
    and header_size == 4 + @shapes.identifier.size
  claim never panics
  claim terminates
  claim if succeeds {
    message_value(view.shapes, view.message) is some(value)
      and view.message == canonical_message(view.shapes, value)
  }

  claim if succeeds { is_compact(view) }
  claim if has_plan(view) { succeeds }

  proof plan_begins(view)
  _ = @follow(0, @shapes.root)
  spec var done: [Spot] = []
  proof plan_is_followed(self, done)
  var at = @skip_padding(header_size, is_wide: true), previous: Object? = none
  proof scan_begins(self, at)
  while at < @message.size {
    decreases @message.size - at
    invariant at % 4 == 0 and at <= @message.size and @is_sound(at) and @reads_as(old self)
    invariant @has_scanned(done, at) and is_last_of(previous, view, done)
    invariant not has_plan(view) or keeps_to_plan(view, done, at)

    proof next_object_is_noted(self, done, at)
    ensure(@shape_at[at / 4] != 0)
    spec earlier = self
    spec spot = Spot { at, shape: @shape_at[at / 4] - 1 }
    object = @scan_object(at, @shape_at[at / 4] - 1)
    ensure(not object.is_wide or at % 8 == 4)
    if previous is some(before) { ensure(@has_lower_key(object, before)) }

    proof plan_is_followed(self, done + [spot])

    // A text's zero byte has been checked.
    end = object.content_end + Int(@shapes.all[object.shape] is :text)
    at = @skip_padding(end, object.is_wide)
    previous = object
    spec later = self
    @unreached -= 1
    proof scan_goes_on(earlier, later, self, done, spot, at)
    spec done = done + [spot]
  }

  // Any other link led into the middle of an object.
  proof scan_ends(self, done)
  proof plan_ends(view, done)
  ensure(@unreached == 0)
  proof arrangement.arranged_message_is_canonical(view, done)
  proof arrangement.arranged_message_is_compact(view, done)
}

// Returns where the next object has to begin. Only a wide one can need four bytes more padding.
fn Scanner.skip_padding(self, end: Size, is_wide: Bool) -> Size fails NotCanonical {
  proved require @has_index() and end <= @message.size
  claim never panics
  claim if succeeds { is_padding(@message, end, result, is_wide) }

  var next = end.round_up(4)
  if is_wide and next < @message.size and @shape_at[next / 4] == 0 { next += 4 }
  ensure(@message[end..next].all(byte => byte == 0))
  next
}

// Notes that an object with this shape has to begin at `at`.
fn Scanner.expect_object(edit self, at: Size, shape: ShapeId) fails NotCanonical {
  proved require @is_sound(@message.size) and can_begin(@shapes, @message, at, shape)
  claim never panics
  claim if succeeds { @follows_from(old self, [Spot { at, shape }]) }
  claim if (old self).expects(Spot { at, shape }) { succeeds }

  proof planned_object_can_be_noted(self, Spot { at, shape })
  ensure(at % 4 == 0)
  known = replace(edit @shape_at[at / 4], shape + 1)
  ensure(known == 0 or known == shape + 1)
  @unreached += Int(known == 0)
  @noted = proof_only(@noted + [Spot { at, shape }])
}

fn Scanner.follow(edit self, at: Size, shape: ShapeId) -> Size {
  proved require @is_sound(@message.size) and @shapes.is_target(shape)
  claim never panics
  claim if succeeds {
    @follows_from(old self, [Spot { at: result, shape }])
      and arrangement.can_follow(@message, at)
      and result == at + stored.word_at(@message, at)
  }

  claim if arrangement.can_follow(old @message, at)
      and (old self).expects((old self).view().follow(at, shape)) {
    succeeds
  }

  target = wire.follow(@message, at)
  @expect_object(target, shape)
  target
}

fn Scanner.scan_object(edit self, at: Size, shape: ShapeId) -> Object {
  spec view = (old self).view()
  spec spot = Spot { at, shape }
  proved require @is_sound(@message.size) and can_begin(@shapes, @message, at, shape)
  claim never panics
  claim if succeeds {
    @follows_from(old self, view.targets(spot)) and result.describes(view, spot)
  }

  // This follows from the last claim, but a program that adds the package can't find that proof.
  claim if succeeds {
    at < result.content_end
      and result.content_end + Int(@shapes.all[result.shape] is :text) <= @message.size
  }

  claim if (old self).expects(spot) { succeeds }

  proof planned_object_is_tidy(view, spot)
  proof unfold is_tidy(view, spot)
  proof unfold view.outline(spot)
  match @shapes.all[shape] {
    // Each table that uses a vtable has checked all of it.
    :vtable => @leaf(shape, at, @message.load_le16(at))
    :text => @leaf(shape, at + 4, wire.text(@message, at).size)
    :values(collection, item) => {
      values = wire.items(@message, at, item.size)
      ensure(item.is_normalized(values) and unordered.is_sorted(values, item.size, collection))
      Object { ..@leaf(shape, at + 4, values.size), is_wide: item.is_wide() }
    }
    :links(collection, target) => @scan_links(at, shape, collection, target)
    :table(table_shape) => @scan_table(at, shape, table_shape)
  }
}

fn Scanner.leaf(self, shape: ShapeId, content_at: Size, size: Size) -> Object {
  Object { shape, content_at, content_end: content_at + size, nearest_target: @message.size }
}

fn Scanner.scan_links(
  edit self,
  at: Size,
  shape: ShapeId,
  collection: Collection,
  item: ShapeId,
) -> Object {
  spec view = (old self).view()
  spec spot = Spot { at, shape }
  proved require @is_sound(@message.size) and @shapes.all.get(shape) == :links(collection, item)
  claim never panics
  claim if succeeds {
    @follows_from(old self, view.targets(spot)) and result.describes(view, spot)
  }

  claim if (old self).expects(spot) { succeeds }

  proof planned_object_is_tidy(view, spot)
  proof unfold is_tidy(view, spot)
  proof unfold view.outline(spot)
  size = wire.items(@message, at, 4).size
  var object = Object { ..@leaf(shape, at + 4, size), links_at: at + 4, link_count: size / 4 }
  spec items = view.items(at, item, size / 4)
  for index in 0..size / 4 {
    invariant @follows_from(old self, items[..index])
    invariant not (old self).expects(spot) or are_planned(view, @noted)
    invariant is_nearest(object.nearest_target, items[..index], @message.size)
    invariant every i in 0..index { arrangement.can_follow(@message, at + 4 + 4 * i) }
    invariant collection.is_in_order(arrangement.addresses(view, items)[..index])
    invariant collection is :list or index == 0 or object.nearest_target == items[index - 1].at

    target = @follow(at + 4 + 4 * index, item)

    // Addresses ascend, so each target is the nearest so far.
    ensure(match collection {
      :list => true
      :bag => target <= object.nearest_target
      :set => target < object.nearest_target
    })

    object.nearest_target = min(object.nearest_target, target)
    prove items[..index + 1] == items[..index] + [Spot { at: target, shape: item }]
  }

  object
}

fn Scanner.scan_table(edit self, at: Size, shape: ShapeId, table_shape: TableShape) -> Object {
  spec view = (old self).view()
  spec spot = Spot { at, shape }
  proved require @is_sound(@message.size) and @shapes.is_table(shape, table_shape)
  claim never panics
  claim if succeeds {
    @follows_from(old self, view.targets(spot)) and result.describes(view, spot)
  }

  // This also follows from the last claim, but a program that adds the package needs it spelled out
  // to prove that the check never panics. test/caller_proofs.sh tries that.
  claim if succeeds {
    result.shape == shape and at < result.content_end <= @message.size
  }

  claim if (old self).expects(spot) { succeeds }

  proof planned_object_is_tidy(view, spot)
  proof unfold is_tidy(view, spot)
  proof unfold view.outline(spot)
  source = wire.fields(@message, at)
  ensure(source.vtable_at > at)
  @expect_object(source.vtable_at, vtable_shape)

  var object = Object {
    shape,
    content_at: at,
    content_end: at + 4,
    nearest_target: source.vtable_at,
  }

  spec original = view.table_at(at)
  spec members = table_shape.members
  prove source.slots == original.slots()
  proof unfold original.outline(members, 0)
  proof stored.present_links_are_outlined(original, members, members.size)
  var slot_count = 0
  for index, member in table_shape.members {
    spec outline = original.outline(members, index)

    invariant @follows_from(old self, view.vtables(spot) + outline.links)
    invariant not (old self).expects(spot) or are_planned(view, @noted)
    invariant object.has_outline(at + 4, outline) and slot_count == outline.slot_count
    invariant object.content_end <= @message.size and slot_count <= members.size
    invariant is_nearest(object.nearest_target, view.vtables(spot) + outline.links, @message.size)
    invariant every i in 0..index {
      is_tidy_field(original, members[i], original.outline(members, i))
    }

    proof stored.one_more_member(original, members, index)
    proof stored.links_come_together(original, table_shape, index)
    proof unfold is_tidy_field(original, member, outline)
    offset = source.offset(member.slot)
    if offset == 0 {
      member.allow_absence(table_shape, source)
      continue
    }

    field_at = object.content_end
    ensure(field_at == at + offset)
    match member.storage {
      :value(value) => {
        bytes = @message.slice(field_at, field_at + value.size) else fail NotCanonical {}
        ensure(value.is_normalized(bytes) and not member.absence.stands_for(bytes))
        object.is_wide = object.is_wide or value.is_wide()
      }
      :link(link) => {
        target = @follow(field_at, link.shape(source, member.slot))
        ensure(not @is_default(target, member.absence))
        if object.link_count == 0 { object.links_at = field_at }
        object.link_count += 1
        object.nearest_target = min(object.nearest_target, target)
      }
    }

    object.content_end += member.size
    slot_count = max(slot_count, member.slot + 1)
  }

  ensure(source.slots.size == 2 * slot_count)
  ensure(@message.load_le16(source.vtable_at + 2) == object.content_end - at)
  object
}

// Looks ahead at the start of the object at `at`. The answer only matters if that's canonical.
fn Scanner.is_default(self, at: Size, absence: Absence) -> Bool fails MessageError {
  proved require at + 4 <= @message.size
  claim never panics
  claim (succeeds and not result) == arrangement.looks_kept(@message, at, absence)

  match absence {
    :unset | :refused => false
    :content(default) =>
      @message.load_le32(at) == default.size and @message[at + 4..].starts_with(default)
    :empty_table => wire.fields(@message, at).slots.is_empty()
  }
}

// Compares by the three keys in FORMAT.md. A greater position is a lower address.
fn Scanner.has_lower_key(self, a: Object, b: Object) -> Bool {
  spec view = @view()
  proved require a.describes(view, a.spot(view)) and b.describes(view, b.spot(view))
  proved require @message.size < 1 << 31
  claim never panics
  claim succeeds and result == a.as_written(view).precedes(b.as_written(view))

  proof object_is_spelled(view, a)
  proof object_is_spelled(view, b)
  proof objects_line_up(view, a.spot(view), b.spot(view))
  if a.nearest_target != b.nearest_target { return a.nearest_target > b.nearest_target }
  if a.shape != b.shape { return a.shape < b.shape }

  if @shapes.all[a.shape] is :table(_) {
    a_vtable = wire.fields(@message, a.content_at).vtable_at
    b_vtable = wire.fields(@message, b.content_at).vtable_at
    proof vtables_compare(a.as_written(view), b.as_written(view))
    if a_vtable != b_vtable { return a_vtable > b_vtable }
    return @has_lower_content(a, b, 4)
  }

  @has_lower_content(a, b, 0)
}

// Takes two tables with one vtable, or two other objects with one shape, so their links line up.
fn Scanner.has_lower_content(self, a: Object, b: Object, from: Size) -> Bool {
  spec first = a.as_written(@view())
  spec second = b.as_written(@view())
  proved require a.spells(@message, first, from) and b.spells(@message, second, from)
  proved require line_up(first, second)
  claim never panics
  claim result == first.content().less(second.content())

  a_bytes = @message[a.content_at..a.content_end]
  b_bytes = @message[b.content_at..b.content_end]
  link_count = min(a.link_count, b.link_count)
  if link_count == 0 { return a_bytes[from..].less(b_bytes[from..]) }

  links_at = a.links_at - a.content_at
  links_end = links_at + 4 * link_count
  if a_bytes[from..links_at] != b_bytes[from..links_at] {
    return a_bytes[from..links_at].less(b_bytes[from..links_at])
  }

  for index in 0..link_count {
    // The links so far lead to the same objects.
    invariant every i in 0..index { first.links[i] == second.links[i] }

    proof contents_compare(first, second, index)
    offset = links_at + 4 * index
    a_target = a.content_at + a_bytes.load_le32(offset)
    b_target = b.content_at + b_bytes.load_le32(offset)
    if a_target != b_target { return a_target > b_target }
  }

  proof contents_compare(first, second, link_count)
  a_bytes[links_end..].less(b_bytes[links_end..])
}
