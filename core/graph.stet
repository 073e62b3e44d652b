// A message's objects, with their contents in canonical form but not yet shared or ordered.

import ./shapes { ShapeId }

pub type NodeId = u32

// A node's content is as FORMAT.md defines it, except that each link is a little-endian NodeId. A
// table's content begins with one more link, to its vtable, which `link_count` leaves out.
pub data Node {
  start: Size,
  size: u32,
  shape: ShapeId,
  height: u32 = 0,  // The longest path of links down to a leaf.
  links_at: u32 = 0,
  link_count: u32 = 0,
  is_wide: Bool = false,  // Whether it holds a value that's aligned to 8.
  is_table: Bool = false,
  is_needed: Bool = false,  // This stays false for a default that's only ever dropped.
}

// Each node comes after all that it links to.
pub data Graph { nodes: List<Node> = [], content: List<u8> = [] }

pub fn Graph.add(edit self, node: Node) -> NodeId {
  @nodes.push(node)
  u32(@nodes.size - 1)
}

pub fn Graph.add_leaf(edit self, shape: ShapeId, content: [u8]) -> NodeId {
  start = @content.size
  @content.extend(content)
  @add(Node { start, size: u32(content.size), shape })
}

pub fn Graph.content_of(self, id: NodeId) -> edit [u8] {
  @content[@nodes[id].start..@nodes[id].start + @nodes[id].size]
}

// Records that a node links to `target`, and returns the least height that the node can then have.
pub fn Graph.link_to(edit self, target: NodeId) -> u32 {
  node = @nodes[target]
  if not node.is_needed {
    @nodes[target].is_needed = true
    if node.is_table { @nodes[@content.load_le32(node.start)].is_needed = true }
  }

  node.height + 1
}
