// Finds the places where two canonical messages differ, depth first.

part proofs/places

import ./pairs { Messages, Pair, Verdict }
import ./paths { matches_from, paths_from }
import ./shapes { Shape, ShapeId }
import ./shared_names { SharedNames }
import ./wire { MessageError }

// A place in a message's value, which is shown as a path such as `Deed.sales[2].price`. It shares
// its names with the comparison's other places, so long ones cost little until it's shown.
pub type Place { root: Frozen<Text>, steps: List<Step> }

pub type Step = field(Frozen<Text>) | item(Size)

pub Place is Equal

pub Place is Shown {
  fn text(self) -> Text {
    var path = copy @root.value
    for step in @steps {
      match step {
        :field(name) => path.add(".{name.value}")
        :item(index) => path.add("[{index}]")
      }
    }

    path
  }
}

// Which of two messages was refused, and why.
pub type ComparisonError = first(MessageError) | second(MessageError)

pub ComparisonError is Shown {
  fn text(self) -> Text {
    match self {
      :first(error) => "the first message is refused: {error}"
      :second(error) => "the second message is refused: {error}"
    }
  }
}

// Whether these are the first `count` places, or all of them if there are fewer.
pub spec fn are_the_first(found: [Place], messages: Messages, count: Int) -> Bool {
  messages.are_valid()
    and found.size == min(count, paths.all_paths(messages).size)
    and begin_with(messages, paths.all_paths(messages), found)
}

pub spec fn begin_with(messages: Messages, all: [[Step]], found: [Place]) -> Bool {
  found.size <= all.size and every i, place in found {
    place.steps == all[i]
      and messages.shapes.all[messages.shapes.root] is :table(source)
      and place.root.value == source.name
  }
}

pub fn find(messages: Messages, count: Size) -> List<Place> {
  proved require messages.are_valid()
  claim never panics
  claim terminates
  claim are_the_first(result, messages, count)

  :table(source) = messages.shapes.all[messages.shapes.root] else panic("the root is a table")
  root = Frozen.of(source.name)

  var walk = Walk { messages, names: SharedNames.new(messages.shapes) }, found = List<Place>()
  walk.enter(messages.roots())
  spec all = paths.all_paths(messages)
  proof walk_begins(messages, walk.stack)
  while found.size < count and not walk.stack.is_empty() {
    decreases work_left(messages, walk.stack)

    // The places so far are the first ones, and the stack stands for the rest.
    invariant walk.is_sound() and begin_with(messages, all, found)
    invariant paths_left(messages, walk.stack) == all[found.size..]

    if walk.advance() is some(steps) { found.push(Place { root, steps }) }
  }

  found
}

// The indexes before `next` have been compared, though the last of them may still be on the stack.
type Visit { pair: Pair, next: u32, width: u32 }

type Walk {
  messages: Messages,
  // The pairs on the way down from the roots. Having our own stack lets a message be of any depth.
  stack: List<Visit> = [],
  // How many of those, from the bottom, are known to differ.
  differing: Size = 0,
  // An object has at most one equal in the other message, so this makes sharing cheap. A pair that
  // differs is compared again each time that it's reached, but then it gives another place.
  equal: Set<Pair> = Set(),
  names: SharedNames,
}

fn Walk.enter(edit self, pair: Pair) {
  proved require @messages.has(pair)

  @stack.push(Visit { pair, next: 0, width: u32(@messages.width(pair)) })
}

// Compares one more index, or leaves a pair that has none left. Returns the steps to any place that
// this finds.
fn Walk.advance(edit self) -> List<Step>? {
  spec messages = old @messages
  spec before = old @stack
  proved require @is_sound() and @stack.size > 0
  claim never panics
  claim @is_sound() and work_left(messages, @stack) < work_left(messages, before)
  claim paths_left(messages, before)
    == if result is some(steps) {
      [steps] + paths_left(messages, @stack)
    } else {
      paths_left(messages, @stack)
    }

  top = @stack.size - 1
  Visit { pair, next, width } = @stack[top]
  if next == width {
    proof finished_visit_has_nothing_left(messages, before, before[top])
    if top >= @differing { @equal.add(pair) }
    @stack.truncate(top)
    @differing = min(@differing, top)
    return none
  }

  @stack[top].next += 1
  spec after = @stack
  proof index_is_passed(messages, before, after, messages.verdict(pair, next))
  match @messages.compare(pair, next) {
    :same => {}
    :different => return @report()
    :depends_on(inner) => if not @equal.has(inner) {
      @enter(inner)
      proof inner_pair_is_entered(messages, before, after, @stack[top + 1])
    }
  }

  none
}

// Returns the steps to the difference that was just found. If that's inside something that differs
// as a whole, they lead to that, and the rest of it is skipped.
fn Walk.report(edit self) -> List<Step> {
  proved require every visit in @stack { is_visit(@messages, visit) and visit.next > 0 }
  proved require identical(@names.shapes, @messages.shapes)
  claim never panics
  claim identical(@names.shapes, @messages.shapes)
  claim @stack == outside(@messages, old @stack) and @differing == @stack.size
  claim result == steps_of(@messages, @stack)
  claim work_left(@messages, @stack) <= work_left(@messages, old @stack)

  shapes = @messages.shapes.all
  if @stack.find_where(visit => differs_as_a_whole(shapes[visit.pair.shape])) is some(depth) {
    @stack.truncate(depth)
  }

  proof fewer_visits_are_less_work(@messages, old @stack, @stack.size)
  @differing = @stack.size
  @stack.map(visit => step_to(edit @names, visit.pair.shape, visit.next - 1))
}

fn differs_as_a_whole(shape: Shape) -> Bool {
  shape is not :table(_) | :values(:list, _) | :links(:list, _)
}

fn step_to(edit names: SharedNames, shape: ShapeId, index: Size) -> Step {
  proved require shape < names.shapes.all.size
  proved require names.shapes.all[shape] is not :table(source) or index < source.slots.size
  claim identical(names.shapes, old names.shapes)
  claim if index < 1 << 31 { result == paths.step_in(names.shapes, shape, index) }

  if names.shapes.all[shape] is :table(_) {
    :field(names.of_slot(shape, index))
  } else {
    :item(index)
  }
}
