// Rewrites FlatBuffers messages into one canonical form, so that equal values have equal bytes.
// FORMAT.md defines the form.

pub module

import ./core/canonical { canonical_message }
import ./core/check
import ./core/counting
import ./core/description
import ./core/meaning
import ./core/pairs { Messages }
import ./core/paths
import ./core/places
import ./core/reader
import ./core/shapes { Shapes }
import ./core/stored { View }
import ./core/wire
import ./core/writer
import ./fbs/expansion
import ./fbs/loader { Loaded }
import ./fbs/location

pub type Table = description.Table
pub type Field = description.Field
pub type Kind = description.Kind
pub type IfAbsent = description.IfAbsent
pub type LayoutError = description.LayoutError
pub type MessageError = wire.MessageError
pub type SchemaError = location.SchemaError
pub type Place = places.Place
pub type ComparisonError = places.ComparisonError

// A checked description of one type of message. Make it once, and use it for many messages.
pub type Layout { shapes: Shapes }

// `root` names the table that a message begins with. Tables may refer to each other in any order.
// If there's an `identifier`, a message has to have those four bytes after its first four.
pub fn Layout.new(root: Str, tables: [Table], identifier: Str? = none) -> Layout fails LayoutError {
  claim terminates

  Layout { shapes: shapes.compile(root, tables, identifier) }
}

// Makes a layout from the text of a FlatBuffers schema. No file is opened, so `includes` has the
// text of each included one, under its path from the main text's folder. An `include` is looked
// for in its own file's folder, and then exactly as it's written.
//
// Each field gets its own copy of its type, so a short schema can expand to a huge layout. `limit`
// bounds that, as README.md says.
pub fn Layout.from_schema(
  text: Str,
  includes: Map<Text, Text> = Map(),
  limit: Size = expansion.default_limit,
) -> Layout fails SchemaError {
  claim terminates

  Layout { shapes: loader.load(text, includes, limit).shapes }
}

// What a schema says, as the arguments of Layout.new. The tables have their full dotted names.
pub data Schema { root: Text, tables: List<Table>, identifier: Text? }

// Reads a schema as Layout.from_schema does, for a caller who wants to inspect or adjust it.
pub fn Schema.parse(
  text: Str,
  includes: Map<Text, Text> = Map(),
  limit: Size = expansion.default_limit,
) -> Schema fails SchemaError {
  claim terminates

  Loaded { root, tables, identifier, .. } = loader.load(text, includes, limit)
  Schema { root, tables, identifier }
}

// Returns the canonical form of a message. Under one layout, two messages get the same bytes
// exactly when their values are equal.
//
// With a `limit`, in bytes, it fails with :over_limit if the result would be larger than that, or
// if the message's objects add up to more than its size plus the limit. Its memory then stays
// within a fixed multiple of that sum, which README.md gives.
pub fn Layout.rewrite(self, message: [u8], limit: Size? = none) -> List<u8> fails MessageError {
  spec value = meaning.message_value(@shapes, message)
  spec view = View { shapes: @shapes, message }

  // No bytes can crash or hang the caller.
  claim never panics
  claim terminates

  // The message is valid, and the result is a valid one with the same value.
  claim if succeeds {
    value is not none and meaning.message_value(@shapes, result) == value
  }

  // The result depends on nothing but that value.
  claim if succeeds and value is some(found) { result == canonical_message(@shapes, found) }

  // The check says yes to the result.
  claim if succeeds { @is_canonical(result) }

  claim if succeeds and limit is some(bytes) { result.size <= bytes }

  // A valid message is refused only for its cost, and the error gives a true reason.
  claim if fails error and value is not none { counting.is_reason(view, limit, error) }

  // It's always refused if its objects overlap too much, or it's over the limit.
  claim if succeeds { not counting.overlaps(view) }
  claim if succeeds and limit is some(bytes) { not counting.is_over(view, bytes) }

  (graph, root) = reader.read_graph(@shapes, message, limit)

  // The writer takes the lower of the caller's limit and the format's, and says :too_large for
  // either. If it was the caller's, a higher one may help, so that has an error of its own.
  size_limit = min(limit else wire.max_message_size, wire.max_message_size)
  writer.write(@shapes, graph, root, size_limit) catch :too_large {
    fail if limit == size_limit { :over_limit } else { :too_large }
  }
}

// Returns whether `rewrite`, without a limit, would give these same bytes back. So it's false for a
// damaged message. This makes one pass, and stops at the first difference.
pub fn Layout.is_canonical(self, message: [u8]) -> Bool {
  claim never panics
  claim terminates

  // A yes means that the message is valid, and has the very bytes that its value gets.
  claim if result {
    meaning.message_value(@shapes, message) is some(value)
      and message == canonical_message(@shapes, value)
  }

  check.is_canonical(@shapes, message)
}

// Returns the first `count` places where two messages' values differ, depth first. The messages
// needn't be canonical. This fails if `rewrite` would refuse either of them under the `limit`.
pub fn Layout.differences(
  self,
  first: [u8],
  second: [u8],
  limit: Size? = none,
  count: Size = 20,
) -> List<Place> fails ComparisonError {
  claim never panics
  claim terminates

  // It refuses just what `rewrite` does, with the same error, and blames the first of two.
  claim if @rewrite(first, limit) fails error { fails :first(found) and found == error }
  claim if @rewrite(first, limit) succeeds and @rewrite(second, limit) fails error {
    fails :second(found) and found == error
  }

  claim if @rewrite(first, limit) succeeds and @rewrite(second, limit) succeeds { succeeds }

  claim if succeeds { result.size <= count }

  // The harm to rule out is that a clerk is told that nothing differs when something does, or the
  // other way around.
  claim if succeeds and count > 0 {
    result.is_empty() == (@rewrite(first, limit) == @rewrite(second, limit))
  }

  claim if succeeds and count > 0 {
    result.is_empty()
      == (meaning.message_value(@shapes, first) == meaning.message_value(@shapes, second))
  }

  a = @rewrite(first, limit) catch error { fail :first(error) }
  b = @rewrite(second, limit) catch error { fail :second(error) }
  if a == b { return [] }

  messages = Messages { shapes: @shapes, first: a, second: b }
  proof paths.only_equal_values_have_no_paths(messages)
  places.find(messages, count)
}

// The harm to rule out is that a duplicate check takes two different records for one.
pub proof fn different_values_get_different_bytes(
  layout: Layout,
  a: [u8],
  b: [u8],
  a_limit: Size?,
  b_limit: Size?,
) {
  claim if layout.rewrite(a, a_limit) returns first
      and layout.rewrite(b, b_limit) returns second
      and first == second {
    meaning.message_value(layout.shapes, a) == meaning.message_value(layout.shapes, b)
  }
}

// The other harm is that it misses a duplicate. This also says that a limit never changes the
// bytes.
pub proof fn equal_values_get_the_same_bytes(
  layout: Layout,
  a: [u8],
  b: [u8],
  a_limit: Size?,
  b_limit: Size?,
) {
  require meaning.message_value(layout.shapes, a) == meaning.message_value(layout.shapes, b)
  claim if layout.rewrite(a, a_limit) returns first and layout.rewrite(b, b_limit) returns second {
    first == second
  }
}

pub proof fn rewriting_again_changes_nothing(
  layout: Layout,
  message: [u8],
  first_limit: Size?,
  second_limit: Size?,
) {
  claim if layout.rewrite(message, first_limit) returns once {
    if layout.rewrite(once, second_limit) returns twice { twice == once }
  }
}

pub proof fn result_is_accepted_under_its_limit(layout: Layout, message: [u8], limit: Size?) {
  claim if layout.rewrite(message, limit) returns once {
    layout.is_canonical(once) and layout.rewrite(once, limit) == once
  }
}

pub proof fn canonical_message_is_unchanged(layout: Layout, message: [u8], limit: Size?) {
  claim if layout.is_canonical(message) and (limit is not some(bytes) or message.size <= bytes) {
    layout.rewrite(message, limit) == message
  }
}

// What's accepted under a limit is accepted without one, short of the format's count of objects.
pub proof fn a_limit_only_refuses(layout: Layout, message: [u8], limit: Size) {
  spec view = View { shapes: layout.shapes, message }

  require counting.object_count(view, counting.objects(view)) < 1 << 32

  claim if layout.rewrite(message, limit) returns limited { layout.rewrite(message) == limited }
}

pub proof fn check_says_yes_exactly_when_nothing_changes(layout: Layout, message: [u8]) {
  claim if layout.is_canonical(message) { layout.rewrite(message) == message }
  claim if layout.rewrite(message) returns same and same == message { layout.is_canonical(message) }
}

// A wrong yes would hide a duplicate, since the message would be stored as it is.
pub proof fn canonical_messages_have_one_spelling(layout: Layout, a: [u8], b: [u8]) {
  require meaning.message_value(layout.shapes, a) == meaning.message_value(layout.shapes, b)
  claim if layout.is_canonical(a) and layout.is_canonical(b) { a == b }
}

// This also says that a limit never changes the places.
pub proof fn places_depend_only_on_the_values(
  layout: Layout,
  a: [u8],
  b: [u8],
  other_a: [u8],
  other_b: [u8],
  limit: Size?,
  other_limit: Size?,
  count: Size,
) {
  require meaning.message_value(layout.shapes, a) == meaning.message_value(layout.shapes, other_a)
  require meaning.message_value(layout.shapes, b) == meaning.message_value(layout.shapes, other_b)
  claim if layout.differences(a, b, limit, count) returns found
      and layout.differences(other_a, other_b, other_limit, count) returns other {
    found == other
  }
}

pub proof fn either_message_may_come_first(
  layout: Layout,
  a: [u8],
  b: [u8],
  limit: Size?,
  count: Size,
) {
  claim if layout.differences(a, b, limit, count) returns found {
    layout.differences(b, a, limit, count) == found
  }

  if layout.rewrite(a, limit) returns first and layout.rewrite(b, limit) returns second {
    paths.order_is_ignored(Messages { shapes: layout.shapes, first, second })
  }
}

pub proof fn asking_for_fewer_gives_the_first_places(
  layout: Layout,
  a: [u8],
  b: [u8],
  limit: Size?,
  count: Size,
  fewer: Size,
) {
  require fewer <= count
  claim if layout.differences(a, b, limit, count) returns found {
    layout.differences(a, b, limit, fewer) == found[..min(fewer, found.size)]
  }
}

// Inspecting a schema shows the very layout that it gives.
pub proof fn schema_gives_the_layout_of_its_tables(
  text: Str,
  includes: Map<Text, Text>,
  limit: Size,
) {
  claim if Schema.parse(text, includes, limit) returns schema
      and Layout.from_schema(text, includes, limit) returns layout
      and Layout.new(schema.root, schema.tables, schema.identifier) returns by_hand {
    identical(layout, by_hand)
  }
}
