// The paths that pairs.stet's verdicts lead to, found by plain recursion with all sharing expanded.
// Only claims use this.

import ./meaning { message_value }
import ./pairs { Messages, Pair }
import ./places { Step }
import ./shapes { Shapes }

pub spec fn all_paths(messages: Messages) -> [[Step]] {
  require messages.are_valid()

  paths_from(messages, messages.roots(), 0, [])
}

// The paths inside a pair, from this index on. `prefix` leads to the pair.
pub spec fn paths_from(messages: Messages, pair: Pair, index: Int, prefix: [Step]) -> [[Step]] {
  opaque

  decreases (messages.bytes_after(pair), max((1 << 31) - index, 0))

  if is_whole(messages, pair) {
    return if matches_from(messages, pair, index) { [] } else { [prefix] }
  }

  if not messages.has_index(pair, index) { return [] }
  path = prefix + [step_at(messages, pair, index)]
  later = paths_from(messages, pair, index + 1, prefix)
  match messages.verdict(pair, index) {
    :same => later
    :different => [path] + later
    :depends_on(inner) => paths_from(messages, inner, 0, path) + later
  }
}

// Whether no difference turns up inside a pair, from this index on.
pub spec fn matches_from(messages: Messages, pair: Pair, index: Int) -> Bool {
  opaque

  decreases (messages.bytes_after(pair), max((1 << 31) - index, 0))

  if not messages.has_index(pair, index) { return true }
  matches_from(messages, pair, index + 1) and match messages.verdict(pair, index) {
    :same => true
    :different => false
    :depends_on(inner) => matches_from(messages, inner, 0)
  }
}

pub spec fn is_whole(messages: Messages, pair: Pair) -> Bool {
  shape = messages.shapes.all.get(pair.shape) else return true
  shape is :vtable | :text | :values(:bag | :set, _) | :links(:bag | :set, _)
}

pub spec fn step_at(messages: Messages, pair: Pair, index: Int) -> Step {
  step_in(messages.shapes, pair.shape, index)
}

pub spec fn step_in(shapes: Shapes, shape: Int, index: Int) -> Step {
  opaque

  if shapes.all.get(shape) is some(:table(source)) and source.slots.get(index) is some(member) {
    :field(Frozen.of(source.members[member].name))
  } else {
    :item(if 0 <= index < 1 << 31 { index } else { 0 })
  }
}

pub proof fn only_equal_values_have_no_paths(messages: Messages) {
  require messages.are_valid()
  claim if all_paths(messages).size == 0 {
    message_value(messages.shapes, messages.first)
      == message_value(messages.shapes, messages.second)
  }

  only_a_match_has_no_paths(messages, messages.roots(), 0, [])
  if all_paths(messages).size == 0 { matching_objects_have_one_value(messages, messages.roots()) }
}

pub proof fn only_a_match_has_no_paths(messages: Messages, pair: Pair, index: Int, prefix: [Step]) {
  decreases (messages.bytes_after(pair), max((1 << 31) - index, 0))
  claim (paths_from(messages, pair, index, prefix).size == 0) == matches_from(messages, pair, index)

  if messages.has_index(pair, index) {
    only_a_match_has_no_paths(messages, pair, index + 1, prefix)
    if messages.verdict(pair, index) is :depends_on(inner) {
      only_a_match_has_no_paths(messages, inner, 0, prefix + [step_at(messages, pair, index)])
    }
  }
}

proof fn matching_objects_have_one_value(messages: Messages, pair: Pair) {
  require messages.has(pair), matches_from(messages, pair, 0)
  decreases (messages.bytes_after(pair), 1 << 32)
  claim messages.have_one_value(pair)

  matching_indexes_agree(messages, pair, 0)
  pairs.agreeing_objects_have_one_value(messages, pair)
}

proof fn matching_indexes_agree(messages: Messages, pair: Pair, index: Int) {
  require messages.has(pair), index >= 0, matches_from(messages, pair, index)
  decreases (messages.bytes_after(pair), max((1 << 31) - index, 0))
  claim every i in index..messages.width(pair) { messages.agree(messages.verdict(pair, i)) }

  if messages.has_index(pair, index) {
    matching_indexes_agree(messages, pair, index + 1)
    if messages.verdict(pair, index) is :depends_on(inner) {
      matching_objects_have_one_value(messages, inner)
    }
  }
}

pub proof fn order_is_ignored(messages: Messages) {
  require messages.are_valid()
  claim all_paths(messages.swapped()) == all_paths(messages)

  swapped_pairs_have_the_same_paths(messages, messages.roots(), 0, [])
}

proof fn swapped_pairs_have_the_same_paths(
  messages: Messages,
  pair: Pair,
  index: Int,
  prefix: [Step],
) {
  spec other = messages.swapped()

  decreases (messages.bytes_after(pair), max((1 << 31) - index, 0))

  claim matches_from(other, pair.swapped(), index) == matches_from(messages, pair, index)
  claim paths_from(other, pair.swapped(), index, prefix)
    == paths_from(messages, pair, index, prefix)

  pairs.order_is_ignored(messages, pair, index)
  if messages.has_index(pair, index) {
    swapped_pairs_have_the_same_paths(messages, pair, index + 1, prefix)
    if messages.verdict(pair, index) is :depends_on(inner) {
      swapped_pairs_have_the_same_paths(
        messages,
        inner,
        0,
        prefix + [step_at(messages, pair, index)],
      )
    }
  }
}
