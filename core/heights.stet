// A counting sort of the needed nodes, by their heights.

part proofs/heights

import ./graph { Node, NodeId }

// Returns the needed nodes from the lowest to the tallest, and where each height's nodes end.
pub fn sort_by_height(nodes: [Node], tallest: u32) -> (List<NodeId>, List<u32>) {
  proved require tallest <= nodes.size < 1 << 32 and every node in nodes { node.height <= tallest }
  claim never panics
  claim result.1.size == tallest + 1 and is_by_height(result.0, result.1, nodes)

  var next = List.filled(Int(tallest) + 1, u32(0)), total = u32(0)
  for id, node in nodes {
    invariant every height, count in next { count == count_at(nodes, id, height) }

    if node.is_needed { next[node.height] += 1 }
  }

  for height in 0..next.size {
    invariant total == count_below(nodes, height)
    invariant every i, count in next {
      count == if i < height { count_below(nodes, i) } else { count_at(nodes, nodes.size, i) }
    }

    proof heights_adjoin(nodes, height)
    total += replace(edit next[height], total)
  }

  var sorted = List.filled(total, u32(0))
  for id, node in nodes {
    invariant every height, end in next {
      end == count_below(nodes, height) + count_at(nodes, id, height)
    }

    invariant every height, end in next {
      every at in count_below(nodes, height)..end {
        at < sorted.size and is_placed(sorted[at], at, height, nodes)
      }
    }

    if not node.is_needed { continue }
    proof heights_are_apart(nodes, id, next.size)
    sorted[next[node.height]] = u32(id)
    next[node.height] += 1
  }

  (sorted, next)
}
