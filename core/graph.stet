// A message's objects, with their contents in canonical form but not yet shared or ordered.

part proofs/graph, proofs/graph_forms

import ./absence { Absence }
import ./canonical { Form, Part, form_of, parts_of }
import ./inline_type { InlineType }
import ./meaning { collection_value, offset_of, plain_items, slots_in, table_value, target_of }
import ./shapes { Member, ShapeId, Shapes, TableShape, can_link_to, vtable_shape }
import ./unordered { Collection, numbers_in }
import ./wire { MessageError }

pub type NodeId = u32

// A node's content is as FORMAT.md defines it, except that each link is a little-endian NodeId. A
// table's content begins with one more link, to its vtable, which `link_count` leaves out.
pub data Node {
  start: Size = 0,
  size: u32,
  shape: ShapeId,
  height: u32 = 0,  // The longest path of links down to a leaf.
  links_at: u32 = 0,
  link_count: u32 = 0,
  is_wide: Bool = false,  // Whether it holds a value that's aligned to 8.
  is_table: Bool = false,
  is_needed: Bool = false,     // This stays false for a default that's only ever dropped.
  value: ProofOnly<List<u8>>,  // As meaning.stet spells it.
}

// Counts a table's link to its vtable too.
pub fn Node.total_links(self) -> Int { Int(@link_count) + Int(@is_table) }

// Returns where one of those links is in the node's content.
pub fn Node.link_offset(self, index: Size) -> Int {
  if @is_table and index == 0 { 0 } else { @links_at + 4 * (index - Int(@is_table)) }
}

// Each node comes after all that it links to. `tallest` is the greatest height.
pub data Graph {
  shapes: ProofOnly<Shapes>,
  root: ProofOnly<Part?>,  // The message's value, if it turns out to have one.
  nodes: List<Node> = [],
  content: List<u8> = [],
  tallest: u32 = 0,
}

// The reader stores 1 more than an id in a u32.
pub const max_nodes = (1 << 32) - 1

// Adds a node with this content, and sets its `start`.
pub fn Graph.add(edit self, node: Node, content: [u8]) -> NodeId fails MessageError {
  proved require @is_sound() and node.is_sound(@shapes, content, @nodes)
  proved require node.has_its_form(@shapes, content, @nodes)
  proved require node.height <= @nodes.size and not node.is_needed
  claim never panics
  claim if succeeds {
    @has_added(old self, result, node.shape, node.value)
  } else {
    fails :too_large and old @nodes.size >= max_nodes
  }

  start = @content.size
  @content.extend(content)
  proof content_may_grow(old self, self)
  @push(Node { ..node, start })
}

// Adds a collection of values that are stored in place, and puts it in its canonical form.
pub fn Graph.add_values(
  edit self,
  shape: ShapeId,
  collection: Collection,
  item: InlineType,
  values: [u8],
) -> NodeId fails MessageError {
  spec value = collection_value(collection, plain_items(item, values))
  proved require @is_sound() and @shapes.all.get(shape) == :values(collection, item)
  proved require values.size % item.size == 0 and values.size < 1 << 31
  claim never panics
  claim if succeeds {
    value is some(found) and @has_added(old self, result, shape, found)
  } else {
    fails :too_large and old @nodes.size >= max_nodes
  }

  start = @content.size
  @content.extend(values)
  item.normalize(edit @content[start..])
  size = unordered.sort_values(edit @content[start..], item.size, collection)
  proof sorting_keeps_the_value(collection, item, values, @content[start..start + size])
  proof content_may_grow(old self, self)
  is_wide = item.is_wide()
  node = Node { start, size: u32(size), shape, is_wide, value: proof_only(value else []) }
  proof values_have_their_form(
    @shapes,
    node,
    collection,
    item,
    values,
    node.bytes(@content),
    @nodes,
  )
  @push(node)
}

fn Graph.push(edit self, node: Node) -> NodeId fails MessageError {
  proved require @is_sound() and node.start + node.size <= @content.size
  proved require every earlier in @nodes { earlier.start + earlier.size <= node.start }
  proved require node.is_sound(@shapes, node.bytes(@content), @nodes) and node.height <= @nodes.size
  proved require node.has_its_form(@shapes, node.bytes(@content), @nodes) and not node.is_needed
  claim never panics
  claim if succeeds {
    @has_added(old self, result, node.shape, node.value)
  } else {
    fails :too_large and old @nodes.size >= max_nodes
  }

  if @nodes.size >= max_nodes { fail :too_large }
  @nodes.push(node)
  @tallest = max(@tallest, node.height)
  prove every each in @nodes { @is_sound_at(each) } by {
    nodes_may_grow(@shapes, each, each, each.bytes(@content), old @nodes, @nodes)
  }

  u32(@nodes.size - 1)
}

pub fn Graph.content_of(self, id: NodeId) -> [u8] {
  proved require id < @nodes.size and @nodes[id].start + @nodes[id].size <= @content.size
  claim never panics

  @content[@nodes[id].start..@nodes[id].start + @nodes[id].size]
}

// Records that a node links to `target`, and returns the least height that the node can then have.
pub fn Graph.link_to(edit self, target: NodeId) -> u32 {
  proved require @is_sound() and target < @nodes.size and @has_part(@nodes[target].as_part())
  claim never panics
  claim @is_sound() and @extends(old self) and @nodes.size == old @nodes.size
  claim @nodes[target].is_needed and result == @nodes[target].height + 1 <= @nodes.size

  node = @nodes[target]
  proof vtable_is_a_node(@shapes, node, node.bytes(@content), @nodes)
  proof targets_are_parts(self, node.as_part())
  if not node.is_needed {
    @nodes[target].is_needed = true
    if node.is_table { @nodes[@content.load_le32(node.start)].is_needed = true }
  }

  prove every id, each in @nodes { @is_sound_at(each) } by {
    nodes_may_grow(@shapes, (old @nodes)[id], each, each.bytes(@content), old @nodes, @nodes)
  }

  node.height + 1
}
