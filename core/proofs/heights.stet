part of heights

// Whether each needed node is in `sorted` once, among those of its own height.
pub spec fn is_by_height(sorted: [NodeId], ends: [u32], nodes: [Node]) -> Bool {
  (every height, end in ends {
    start_of(ends, height) <= end <= sorted.size
      and every at in start_of(ends, height)..end { is_placed(sorted[at], at, height, nodes) }
  })
    and every id, node in nodes {
      not node.is_needed
        or (node.height < ends.size
          and start_of(ends, node.height) <= position(nodes, id) < ends[node.height]
          and sorted[position(nodes, id)] == id)
    }
}

pub spec fn start_of(ends: [u32], height: Int) -> Int { Int(ends.get(height - 1) else 0) }

pub spec fn is_placed(id: Int, at: Int, height: Int, nodes: [Node]) -> Bool {
  0 <= id < nodes.size
    and nodes[id].is_needed
    and nodes[id].height == height
    and position(nodes, id) == at
}

// Where a needed node goes.
pub spec fn position(nodes: [Node], id: Int) -> Int {
  node = nodes.get(id) else return 0
  count_below(nodes, node.height) + count_at(nodes, id, node.height)
}

// How many of the nodes before `end` are needed, and have this height.
spec fn count_at(nodes: [Node], end: Int, height: Int) -> Int {
  claim 0 <= result <= max(end, 0)

  node = nodes.get(end - 1) else return 0
  count_at(nodes, end - 1, height) + Int(node.is_needed and node.height == height)
}

spec fn count_below(nodes: [Node], height: Int) -> Int {
  opaque

  claim 0 <= result <= nodes.size and (height > 0 or result == 0)

  nodes.count(node => node.is_needed and node.height < height)
}

proof fn heights_adjoin(nodes: [Node], height: Int) {
  claim count_below(nodes, height + 1)
    == count_below(nodes, height) + count_at(nodes, nodes.size, height)
}

proof fn counts_grow(nodes: [Node], low: Int, high: Int, height: Int) {
  require 0 <= low <= high <= nodes.size
  decreases high
  claim count_at(nodes, low, height) <= count_at(nodes, high, height)

  if low < high { counts_grow(nodes, low, high - 1, height) }
}

// The node's position is past all that the lower heights take, and before the taller ones.
proof fn heights_are_apart(nodes: [Node], id: Int, limit: Int) {
  require 0 <= id < nodes.size, nodes[id].is_needed

  spec own = Int(nodes[id].height)
  claim every height in own + 1..=limit { position(nodes, id) < count_below(nodes, height) } by {
    counts_grow(nodes, id + 1, nodes.size, own)
  }

  claim every height in 0..own {
    count_below(nodes, height) + count_at(nodes, id, height) <= position(nodes, id)
  }
}

// Whether these are all the needed nodes of one height, if they begin at position `from`.
pub spec fn is_level(ids: [NodeId], from: Int, height: Int, nodes: [Node]) -> Bool {
  (every i, id in ids { is_placed(id, from + i, height, nodes) }) and every id, node in nodes {
    if node.is_needed and node.height == height {
      ids.get(position(nodes, id) - from) is some(found) and found == id
    }
  }
}
