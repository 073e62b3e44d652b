// Reads a message into a graph. An object is read once for each shape that it's linked to as,
// however many links lead to it.

import ./graph { Graph, Node, NodeId }
import ./inline_type { InlineType }
import ./shapes { Member, ShapeId, Shapes, TableShape, vtable_shape }
import ./table_draft { TableDraft, Turn }
import ./unordered { Collection }
import ./wire { Fields, MessageError }

// Returns the graph and its root.
pub fn read_graph(shapes: Shapes, message: [u8]) -> (Graph, NodeId) fails MessageError {
  _ = wire.check_header(message, shapes.identifier)

  root = Place { at: u32(wire.follow(message, 0)), shape: shapes.root }
  var reader = Reader {
    shapes,
    message,
    graph: Graph { shapes: proof_only(shapes) },
    node_at: List.filled(message.size / 4, u32(0)),
    bytes_read: List.filled(shapes.all.size, 0),
  }

  reader.pending.push(Task { place: root })
  while not reader.pending.is_empty() { reader.attempt() }

  id = reader.find(root) else panic("the root is read before it leaves the stack")
  _ = reader.graph.link_to(id)
  (take reader.graph, id)
}

type Place { at: u32, shape: ShapeId }

type Task { place: Place, is_retry: Bool = false }

type Reader {
  shapes: read Shapes,
  message: [u8],
  graph: Graph,
  // The objects that are waiting to be read. Having our own stack lets a message be of any depth.
  pending: List<Task> = [],
  // For each four bytes of the message, 1 more than the node that was read there first, or 0.
  node_at: List<u32>,
  // The rest, which are unaligned or were read as a second shape.
  other_nodes: Map<Place, NodeId> = Map(),
  // For each shape, the total size of the objects that have been read as it.
  bytes_read: List<Int>,
  // The vtables that have more slots than a shape does, and are known to leave those empty.
  long_vtables: Set<Place> = Set(),
  vtables: Map<List<u8>, NodeId> = Map(),
  // The collection of links, or the table, that's being put together.
  links: List<u8> = [],
  draft: TableDraft = TableDraft.new(),
}

// Reads the object on top of the stack, unless it links to some that have to be read first. Those
// are then all pushed above it, so its second attempt succeeds.
fn Reader.attempt(edit self) fails MessageError {
  place = @pending[@pending.size - 1].place
  is_retry = replace(edit @pending[@pending.size - 1].is_retry, true)
  if @find(place) is none {
    id = match @shapes.all[place.shape] {
      :table(shape) => @read_table(place, shape, is_retry)
      :links(_, target) => @read_links(place, target, is_retry)
      else => panic("a leaf is read at once, and never waits")
    }

    @remember(place, id else return)
  }

  @pending.pop()
}

fn Reader.find(self, place: Place) -> NodeId? {
  if place.at % 4 == 0 {
    first = @node_at[place.at / 4]
    if first == 0 { return none }
    if @graph.nodes[first - 1].shape == place.shape { return first - 1 }
  }

  @other_nodes.get(place)
}

fn Reader.remember(edit self, place: Place, id: NodeId) {
  if place.at % 4 == 0 and @node_at[place.at / 4] == 0 {
    @node_at[place.at / 4] = id + 1
  } else {
    @other_nodes[place] = id
  }
}

// Counts an object's size against its shape. Objects that don't overlap always fit in the message.
// Those that do could make a small one hold gigabytes of distinct values.
fn Reader.charge(edit self, place: Place, size: Size) fails MessageError {
  @bytes_read[place.shape] += size
  if @bytes_read[place.shape] > @message.size { fail :overlapping(place.at) }
}

// Returns the node that the link at `at` leads to, or none if that's been left pending.
fn Reader.resolve(edit self, at: Size, shape: ShapeId) -> NodeId? fails MessageError {
  place = Place { at: u32(wire.follow(@message, at)), shape }
  if @find(place) is some(id) { return id }

  id = match @shapes.all[shape] {
    :text => @read_leaf(place, wire.text(@message, place.at))
    :values(collection, item) => @read_values(place, collection, item)
    else => {
      @pending.push(Task { place })
      return none
    }
  }

  @remember(place, id)
  id
}

fn Reader.read_leaf(edit self, place: Place, content: [u8]) -> NodeId fails MessageError {
  @charge(place, content.size)
  @graph.add(
    Node { size: u32(content.size), shape: place.shape, value: proof_only(content) },
    content,
  )
}

fn Reader.read_values(edit self, place: Place, collection: Collection, item: InlineType) -> NodeId
    fails MessageError {
  values = wire.items(@message, place.at, item.size)
  @charge(place, values.size)
  @graph.add_values(place.shape, collection, item, values)
}

fn Reader.read_links(edit self, place: Place, target: ShapeId, is_retry: Bool) -> NodeId?
    fails MessageError {
  links = wire.items(@message, place.at, 4)
  if not is_retry { @charge(place, links.size) }

  var is_complete = true, height = u32(0)
  @links.clear()
  for index in 0..links.size / 4 {
    id = @resolve(Int(place.at) + 4 + 4 * index, target) else {
      is_complete = false
      continue
    }

    height = max(height, @graph.link_to(id))
    @links.put_le32(id)
  }

  if not is_complete { return none }
  size = u32(links.size)
  node = Node { size, shape: place.shape, height, link_count: size / 4, value: proof_only([]) }
  @graph.add(node, @links)
}

fn Reader.read_table(edit self, place: Place, shape: TableShape, is_retry: Bool) -> NodeId?
    fails MessageError {
  source = wire.fields(@message, place.at)
  slot_count = min(source.slots.size / 2, shape.members.size)
  @refuse_extra_slots(place, source, slot_count)
  @draft.begin(place.shape, proof_only(shape), slot_count)

  var is_complete = true, stored_size = 4
  for index, member in shape.members {
    if source.offset(member.slot) == 0 {
      member.allow_absence(source)
      continue
    }

    stored_size += member.size
    if not @read_field(source, member, proof_only(Turn { shape, index })) { is_complete = false }
  }

  // This can't wait for the retry, or overlapping tables would pile their targets up on the stack.
  if not is_retry { @charge(place, stored_size) }
  if not is_complete { return none }

  @draft.close_vtable(proof_only(shape))
  vtable = @share_vtable()
  @draft.link_to_vtable(vtable, proof_only(shape))
  @graph.add(@draft.node, @draft.content)
}

// Adds a field that's present to the draft. Returns false if it links to an object that's pending.
inline fn Reader.read_field(
  edit self,
  source: Fields,
  member: Member,
  turn: ProofOnly<Turn>,
) -> Bool fails MessageError {
  at = source.at + source.offset(member.slot)
  match member.storage {
    :value(value) => {
      stored = @message.slice(at, at + value.size) else fail :out_of_bounds(at)
      @draft.put_value(member, value, stored, turn)
    }
    :link(target) => {
      id = @resolve(at, target.shape(source, member.slot)) else return false
      if not member.absence.stands_for(@graph.content_of(id)) {
        @draft.put_link(member, id, @graph.link_to(id), turn)
      }
    }
  }

  true
}

// Returns the node for the vtable that's been put together.
fn Reader.share_vtable(edit self) -> NodeId fails MessageError {
  vtable = @draft.vtable
  if @vtables.get(vtable) is some(id) { return id }
  node = Node { size: u32(vtable.size), shape: vtable_shape, value: proof_only(vtable[4..]) }
  id = @graph.add(node, vtable)
  @vtables[vtable] = id
  id
}

// Dropping a field that the layout lacks would give different values the same bytes.
fn Reader.refuse_extra_slots(edit self, place: Place, source: Fields, slot_count: Size)
    fails MessageError {
  extra = source.slots[2 * slot_count..]
  if extra.is_empty() or not @long_vtables.add(Place { ..place, at: u32(source.vtable_at) }) {
    return
  }

  @charge(place, extra.size)
  if extra.any(byte => byte != 0) { fail :unknown_field(place.at) }
}
