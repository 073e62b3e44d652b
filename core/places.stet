// Finds the places where two canonical messages differ, depth first.

import ./pairs { Messages, Pair }
import ./shapes { Shape }
import ./wire { MessageError }

// A place in a message's value, which is shown as a path such as `Deed.sales[2].price`. It shares
// its names with the layout, so long ones cost nothing until it's shown.
pub type Place { root: Frozen<Text>, steps: List<Step> }

pub type Step = field(Frozen<Text>) | item(Size)

pub Place is Equal

pub Place is Shown {
  fn text(self) -> Text {
    var path = copy @root.value
    for step in @steps {
      match step {
        :field(name) => path.add(".{name.value}")
        :item(index) => path.add("[{index}]")
      }
    }

    path
  }
}

// Which of two messages was refused, and why.
pub type ComparisonError = first(MessageError) | second(MessageError)

pub ComparisonError is Shown {
  fn text(self) -> Text {
    match self {
      :first(error) => "the first message is refused: {error}"
      :second(error) => "the second message is refused: {error}"
    }
  }
}

// Returns the first `count` places.
pub fn find(messages: Messages, count: Size) -> List<Place> {
  :table(source) = messages.shapes.all[messages.shapes.root] else panic("the root is a table")
  root = Frozen.of(source.name)

  var walk = Walk { messages }, found = List<Place>()
  walk.enter(messages.roots())
  while found.size < count and not walk.stack.is_empty() {
    if walk.advance() is some(steps) { found.push(Place { root, steps }) }
  }

  found
}

// The indexes before `next` have been compared, though the last of them may still be on the stack.
type Visit { pair: Pair, next: u32, width: u32 }

type Walk {
  messages: Messages,
  // The pairs on the way down from the roots. Having our own stack lets a message be of any depth.
  stack: List<Visit> = [],
  // How many of those, from the bottom, are known to differ.
  differing: Size = 0,
  // An object has at most one equal in the other message, so this makes sharing cheap. A pair that
  // differs is compared again each time that it's reached, but then it gives another place.
  equal: Set<Pair> = Set(),
}

fn Walk.enter(edit self, pair: Pair) {
  @stack.push(Visit { pair, next: 0, width: u32(@messages.width(pair)) })
}

// Compares one more index, or leaves a pair that has none left. Returns the steps to any place that
// this finds.
fn Walk.advance(edit self) -> List<Step>? {
  top = @stack.size - 1
  Visit { pair, next, width } = @stack[top]
  if next == width {
    if top >= @differing { @equal.add(pair) }
    @stack.truncate(top)
    @differing = min(@differing, top)
    return none
  }

  @stack[top].next += 1
  match @messages.compare(pair, next) {
    :same => {}
    :different => return @report()
    :depends_on(inner) => if not @equal.has(inner) { @enter(inner) }
  }

  none
}

// Returns the steps to the difference that was just found. If that's inside something that differs
// as a whole, they lead to that, and the rest of it is skipped.
fn Walk.report(edit self) -> List<Step> {
  shapes = @messages.shapes.all
  if @stack.find_where(visit => differs_as_a_whole(shapes[visit.pair.shape])) is some(depth) {
    @stack.truncate(depth)
  }

  @differing = @stack.size
  @stack.map(visit => step_to(shapes[visit.pair.shape], visit.next - 1))
}

fn differs_as_a_whole(shape: Shape) -> Bool {
  shape is not :table(_) | :values(:list, _) | :links(:list, _)
}

fn step_to(shape: Shape, index: Size) -> Step {
  if shape is :table(source) { :field(source.slots[index].field_name) } else { :item(index) }
}
