// Reads a message into a graph. An object is read once for each shape that it's linked to as,
// however many links lead to it.

import ./graph { Graph, Node, NodeId }
import ./inline_type { InlineType }
import ./shapes { ShapeId, Shapes, TableShape, vtable_shape }
import ./unordered { Collection }
import ./wire { Fields, MessageError }

// Returns the graph and its root.
pub fn read_graph(shapes: Shapes, message: [u8]) -> (Graph, NodeId) fails MessageError {
  _ = wire.check_header(message, shapes.identifier)

  root = Place { at: u32(wire.follow(message, 0)), shape: shapes.root }
  var reader = Reader {
    shapes,
    message,
    graph: Graph { shapes: proof_only(shapes) },
    node_at: List.filled(message.size / 4, u32(0)),
    bytes_read: List.filled(shapes.all.size, 0),
  }

  reader.pending.push(Task { place: root })
  while not reader.pending.is_empty() { reader.attempt() }

  id = reader.find(root) else panic("the root is read before it leaves the stack")
  _ = reader.graph.link_to(id)
  (take reader.graph, id)
}

type Place { at: u32, shape: ShapeId }

type Task { place: Place, is_retry: Bool = false }

type Reader {
  shapes: read Shapes,
  message: [u8],
  graph: Graph,
  // The objects that are waiting to be read. Having our own stack lets a message be of any depth.
  pending: List<Task> = [],
  // For each four bytes of the message, 1 more than the node that was read there first, or 0.
  node_at: List<u32>,
  // The rest, which are unaligned or were read as a second shape.
  other_nodes: Map<Place, NodeId> = Map(),
  // For each shape, the total size of the objects that have been read as it.
  bytes_read: List<Int>,
  // The vtables that have more slots than a shape does, and are known to leave those empty.
  long_vtables: Set<Place> = Set(),
  vtables: Map<List<u8>, NodeId> = Map(),
  // The contents that are being put together.
  content: List<u8> = [],
  vtable: List<u8> = [],
}

// Reads the object on top of the stack, unless it links to some that have to be read first. Those
// are then all pushed above it, so its second attempt succeeds.
fn Reader.attempt(edit self) fails MessageError {
  place = @pending[@pending.size - 1].place
  is_retry = replace(edit @pending[@pending.size - 1].is_retry, true)
  if @find(place) is none {
    id = match @shapes.all[place.shape] {
      :table(shape) => @read_table(place, shape, is_retry)
      :links(_, target) => @read_links(place, target, is_retry)
      else => panic("a leaf is read at once, and never waits")
    }

    @remember(place, id else return)
  }

  @pending.pop()
}

fn Reader.find(self, place: Place) -> NodeId? {
  if place.at % 4 == 0 {
    first = @node_at[place.at / 4]
    if first == 0 { return none }
    if @graph.nodes[first - 1].shape == place.shape { return first - 1 }
  }

  @other_nodes.get(place)
}

fn Reader.remember(edit self, place: Place, id: NodeId) {
  if place.at % 4 == 0 and @node_at[place.at / 4] == 0 {
    @node_at[place.at / 4] = id + 1
  } else {
    @other_nodes[place] = id
  }
}

// Counts an object's size against its shape. Objects that don't overlap always fit in the message.
// Those that do could make a small one hold gigabytes of distinct values.
fn Reader.charge(edit self, place: Place, size: Size) fails MessageError {
  @bytes_read[place.shape] += size
  if @bytes_read[place.shape] > @message.size { fail :overlapping(place.at) }
}

// Returns the node that the link at `at` leads to, or none if that's been left pending.
fn Reader.resolve(edit self, at: Size, shape: ShapeId) -> NodeId? fails MessageError {
  place = Place { at: u32(wire.follow(@message, at)), shape }
  if @find(place) is some(id) { return id }

  id = match @shapes.all[shape] {
    :text => @read_leaf(place, wire.text(@message, place.at))
    :values(collection, item) => @read_values(place, collection, item)
    else => {
      @pending.push(Task { place })
      return none
    }
  }

  @remember(place, id)
  id
}

fn Reader.read_leaf(edit self, place: Place, content: [u8]) -> NodeId fails MessageError {
  @charge(place, content.size)
  @graph.add(
    Node { size: u32(content.size), shape: place.shape, value: proof_only(content) },
    content,
  )
}

fn Reader.read_values(edit self, place: Place, collection: Collection, item: InlineType) -> NodeId
    fails MessageError {
  values = wire.items(@message, place.at, item.size)
  @charge(place, values.size)
  @graph.add_values(place.shape, collection, item, values)
}

fn Reader.read_links(edit self, place: Place, target: ShapeId, is_retry: Bool) -> NodeId?
    fails MessageError {
  links = wire.items(@message, place.at, 4)
  if not is_retry { @charge(place, links.size) }

  var is_complete = true, height = u32(0)
  @content.clear()
  for offset in 0..links.size by 4 {
    id = @resolve(Int(place.at) + 4 + offset, target) else {
      is_complete = false
      continue
    }

    height = max(height, @graph.link_to(id))
    @content.put_le32(id)
  }

  if not is_complete { return none }
  @add_parent(place.shape, height, 0, links.size / 4)
}

fn Reader.read_table(edit self, place: Place, shape: TableShape, is_retry: Bool) -> NodeId?
    fails MessageError {
  source = wire.fields(@message, place.at)
  slot_count = min(source.slots.size / 2, shape.members.size)
  @refuse_extra_slots(place, source, slot_count)

  @content.clear()
  @content.put_le32(0)
  @vtable.clear()
  @vtable.grow_by(4 + 2 * slot_count, 0)

  var is_complete = true, height = u32(1), links_end = 0, link_count = 0, vtable_size = 4
  var is_wide = false, stored_size = 4
  for member in shape.members {
    offset = source.offset(member.slot)
    if offset == 0 {
      member.allow_absence(source)
      continue
    }

    stored_size += member.size
    at = Int(place.at) + offset
    start = @content.size
    match member.storage {
      :value(value) => {
        @content.extend(@message.slice(at, at + value.size) else fail :out_of_bounds(at))
        value.normalize(edit @content[start..])
        if member.absence.stands_for(@content[start..]) {
          @content.truncate(start)
          continue
        }

        is_wide = is_wide or value.is_wide()
      }
      :link(target) => {
        id = @resolve(at, target.shape(source, member.slot)) else {
          is_complete = false
          continue
        }

        if member.absence.stands_for(@graph.content_of(id)) { continue }
        height = max(height, @graph.link_to(id))
        @content.put_le32(id)
        links_end = @content.size
        link_count += 1
      }
    }

    @vtable.store_le16(4 + 2 * member.slot, u16(start))
    vtable_size = max(vtable_size, 6 + 2 * member.slot)
  }

  // This can't wait for the retry, or overlapping tables would pile their targets up on the stack.
  if not is_retry { @charge(place, stored_size) }
  if not is_complete { return none }

  @vtable.truncate(vtable_size)
  @vtable.store_le16(0, u16(vtable_size))
  @vtable.store_le16(2, u16(@content.size))
  vtable = @share_vtable()
  @content.store_le32(0, vtable)
  @add_parent(place.shape, height, links_end - 4 * link_count, link_count, is_wide)
}

// Returns the node for the vtable that's been put together.
fn Reader.share_vtable(edit self) -> NodeId fails MessageError {
  if @vtables.get(@vtable) is some(id) { return id }
  node = Node { size: u32(@vtable.size), shape: vtable_shape, value: proof_only(@vtable[4..]) }
  id = @graph.add(node, @vtable)
  @vtables[@vtable] = id
  id
}

// Dropping a field that the layout lacks would give different values the same bytes.
fn Reader.refuse_extra_slots(edit self, place: Place, source: Fields, slot_count: Size)
    fails MessageError {
  extra = source.slots[2 * slot_count..]
  if extra.is_empty() or not @long_vtables.add(Place { ..place, at: u32(source.vtable_at) }) {
    return
  }

  @charge(place, extra.size)
  if extra.any(byte => byte != 0) { fail :unknown_field(place.at) }
}

// Adds a node for the content that's been put together.
fn Reader.add_parent(
  edit self,
  shape: ShapeId,
  height: u32,
  links_at: Size,
  link_count: Size,
  is_wide: Bool = false,
) -> NodeId fails MessageError {
  @graph.add(
    Node {
      value: proof_only([]),
      size: u32(@content.size),
      shape,
      height,
      links_at: u32(links_at),
      link_count: u32(link_count),
      is_wide,
      is_table: @shapes.all[shape] is :table(_),
    },
    @content,
  )
}
