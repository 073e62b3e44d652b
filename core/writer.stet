// Writes a graph as the canonical message, backward from its end.
//
// The nodes are taken one height at a time. By then all that they link to has an address, so two
// nodes have equal values exactly when their shapes and contents are equal, and one sort both
// orders them and finds those to share. This is the order in FORMAT.md, since a taller node always
// has a greater address among its links.

import ./graph { Graph, Node, NodeId }
import ./heights { sort_by_height }
import ./shapes { Shape, Shapes }
import ./sorter { Entry, Sorter, lookahead }
import ./unordered
import ./wire { MessageError }

// `size_limit` is the format's, except in tests.
pub fn write(
  shapes: Shapes,
  take graph: Graph,
  root: NodeId,
  size_limit: Size = wire.max_message_size,
) -> List<u8> fails MessageError {
  largest = graph.content.size + max_overhead * (graph.nodes.size + 1)
  var output = Output { buffer: List.filled(min(largest, size_limit), u8(0)) }
  var addresses = List.filled(graph.nodes.size, u32(0))
  var sorter = Sorter.new(), entries = List<Entry>()

  (by_height, ends) = sort_by_height(graph.nodes, graph.tallest)
  var from = 0
  for end in ends {
    entries.clear()
    for index in from..end {
      if by_height.get(index + 2 * lookahead) is some(later) { graph.nodes.prefetch(later) }
      if by_height.get(index + lookahead) is some(later) {
        graph.content.prefetch(graph.nodes[later].start)
      }

      entries.push(prepare(shapes, edit graph, by_height[index], addresses))
    }

    sorter.sort(edit entries, graph.content)
    output.add_sorted(shapes, graph, entries, edit addresses)
    from = end
  }

  output.finish(addresses[root], shapes.identifier)
}

// The most that's added to a node's content, or that the header takes: 8 bytes and some padding.
const max_overhead = 16

// Gives a node the content by which it's ordered, and returns its entry for the sort.
fn prepare(shapes: Shapes, edit graph: Graph, id: NodeId, addresses: [u32]) -> Entry {
  edit node = graph.nodes[id]
  edit content = graph.content[node.start..node.start + node.size]
  greatest = link_by_address(node, edit content, addresses)
  if shapes.all[node.shape] is :links(collection, _) {
    node.size = u32(unordered.sort_links(edit content, collection))
    node.link_count = node.size / 4
  }

  key = Int(greatest) * shapes.all.size + node.shape
  Entry { key, start: node.start, size: node.size, node: id, rank: proof_only(key) }
}

// Replaces each link in a node's content with its target's address, and returns the greatest.
fn link_by_address(node: Node, edit content: [u8], addresses: [u32]) -> u32 {
  var greatest = u32(0)
  each_link(node, at => {
    address = addresses[content.load_le32(at)]
    content.store_be32(at, address)
    greatest = max(greatest, address)
  })

  greatest
}

// Calls `visit` with the offset of each link in a node's content.
inline fn each_link(node: Node, visit: fn(Int)) {
  if node.is_table { visit(0) }
  for index in 0..node.link_count { visit(node.links_at + 4 * index) }
}

// The message so far is the last `used` bytes of the buffer, and the rest of it is zeros.
type Output { buffer: List<u8>, used: Size = 0 }

// Extends the message to `size` bytes, and returns where it then begins in the buffer.
fn Output.grow_to(edit self, size: Size) -> Size fails MessageError {
  if size > @buffer.size { fail :too_large }
  @used = size
  @buffer.size - size
}

// Writes one object for each group of equal entries, and gives them all its address.
fn Output.add_sorted(
  edit self,
  shapes: Shapes,
  graph: Graph,
  entries: [Entry],
  edit addresses: [u32],
) fails MessageError {
  for index, entry in entries {
    if entries.get(index + lookahead) is some(later) {
      addresses.prefetch(later.node)
      if not later.is_repeat() {
        graph.nodes.prefetch(later.node)
        graph.content.prefetch(later.start)
        graph.content.prefetch(later.start + later.size)
      }
    }

    if not entry.is_repeat() {
      node = graph.nodes[entry.node]
      @add_object(node, shapes.all[node.shape], graph.content_of(entry.node))
    }

    addresses[entry.node] = u32(@used)
  }
}

fn Output.add_object(edit self, node: Node, shape: Shape, content: [u8]) fails MessageError {
  count: Int? = match shape {
    :vtable | :table(_) => none
    :text => content.size
    :values(_, item) => content.size / item.size
    :links(_, _) => content.size / 4
  }

  count_size = if count is none { 0 } else { 4 }
  size = count_size + content.size + Int(shape is :text)  // A text ends with a zero.
  start = @grow_to(next_address(@used, size, node.is_wide))
  if count is some(items) { @buffer.store_le32(start, u32(items)) }

  edit stored = @buffer[start + count_size..start + count_size + content.size]
  stored.copy_from(content)

  // A link is its own address minus its target's. A table holds the negative of that for its
  // vtable.
  address = @used - count_size
  each_link(node, at => {
    distance = address - at - content.load_be32(at)
    is_vtable = at == 0 and node.is_table
    stored.store_le32(at, if is_vtable { u32.wrap(-distance) } else { u32(distance) })
  })
}

// Returns the address of an object that's written when the message has `used` bytes.
fn next_address(used: Size, size: Size, is_wide: Bool) -> Size {
  // It doesn't overlap the last object, its values are aligned, and no lower address would do.
  claim result >= used + size
  claim if is_wide { (result - 4) % 8 == 0 } else { result % 4 == 0 }
  claim result - (used + size) < if is_wide { 8 } else { 4 }

  end = used + size
  if is_wide { (end + 4).round_up(8) - 4 } else { end.round_up(4) }
}

// Adds the header, and returns the message.
fn Output.finish(edit self, root_address: u32, identifier: [u8]) -> List<u8> fails MessageError {
  start = @grow_to((@used + 4 + identifier.size).round_up(8))
  @buffer.store_le32(start, u32(@used - root_address))
  @buffer[start + 4..start + 4 + identifier.size].copy_from(identifier)
  copy @buffer[start..]
}
