part of writer

spec fn Output.written(self) -> [u8] { @buffer.slice(@buffer.size - @used, @buffer.size) else [] }

spec fn Output.is_sound(self) -> Bool {
  @used <= @buffer.size < 1 << 31 and every i in 0..@buffer.size - @used { @buffer[i] == 0 }
}

spec fn is_tail(tail: [u8], bytes: [u8]) -> Bool {
  tail.size <= bytes.size and bytes[bytes.size - tail.size..] == tail
}

// The value of the object at an address. That depends only on the bytes from there to the end.
spec fn value_at(shapes: Shapes, shape: Int, written: [u8], address: Int) -> [u8]? {
  opaque

  claim result is none or 4 <= address <= written.size

  if 4 <= address <= written.size {
    object_value(shapes, shape, written[written.size - address..], 0)
  } else {
    none
  }
}

spec fn is_written(shapes: Shapes, node: Node, address: Int, written: [u8]) -> Bool {
  value_at(shapes, node.shape, written, address) == some(node.value)
}

spec fn are_written_below(original: Graph, height: Int, addresses: [u32], written: [u8]) -> Bool {
  addresses.size == original.nodes.size and every id, node in original.nodes {
    if node.is_needed and node.height < height {
      is_written(original.shapes, node, addresses[id], written)
    }
  }
}

// Whether the only nodes that have changed are those that come before this height and position.
spec fn is_untouched_from(current: Graph, original: Graph, height: Int, at: Int) -> Bool {
  current.nodes.size == original.nodes.size
    and are_apart(current.nodes, current.content.size)
    and every id, node in original.nodes {
      current.nodes[id].shape == node.shape
        and current.nodes[id].value == node.value
        and if node.height > height
            or (node.height == height and node.is_needed and position(original.nodes, id) >= at) {
              identical(current.nodes[id], node)
                and node.bytes(current.content) == node.bytes(original.content)
            } else {
              true
            }
    }
}

spec fn has_changed_only(after: Graph, before: Graph, id: Int) -> Bool {
  if not 0 <= id < before.nodes.size == after.nodes.size { return false }
  node = before.nodes[id]
  after.content.size == before.content.size
    and (every i in 0..before.nodes.size { i == id or identical(after.nodes[i], before.nodes[i]) })
    and (every at in 0..before.content.size {
      node.start <= at < node.start + node.size or after.content[at] == before.content[at]
    })
    and after.nodes[id].start == node.start
    and after.nodes[id].size <= node.size
    and after.nodes[id].shape == node.shape
    and after.nodes[id].value == node.value
}

spec fn address_at(content: [u8], at: Int) -> Int {
  if 0 <= at <= content.size - 4 { Int(content.load_be32(at)) } else { -1 }
}

spec fn address_of(addresses: [u32], id: Int) -> Int { Int(addresses.get(id) else 0) }

// Whether a node's links are ids, and all of their nodes are in `base`.
spec fn is_ready(shapes: Shapes, node: Node, content: [u8], addresses: [u32], base: [u8]) -> Bool {
  base.size < 1 << 31
    and node.spells_value(
      shapes,
      content,
      (at, shape) => value_at(shapes, shape, base, address_of(addresses, id_at(content, at))),
    )
    and every at in 0..content.size {
      not node.has_link_at(at)
        or (0 <= id_at(content, at) < addresses.size
          and 4 <= addresses[id_at(content, at)] <= base.size)
    }
}

// Whether a node's links are addresses in `base`.
spec fn is_addressed(shapes: Shapes, node: Node, content: [u8], base: [u8]) -> Bool {
  opaque

  node.spells_value(
    shapes,
    content,
    (at, shape) => value_at(shapes, shape, base, address_at(content, at)),
  )
    and every at in 0..content.size {
      not node.has_link_at(at) or 4 <= address_at(content, at) <= base.size
    }
}

spec fn is_prepared(shapes: Shapes, entry: Entry, current: Graph, progress: Progress) -> Bool {
  node = current.nodes.get(entry.node) else return false
  entry.start == node.start
    and entry.size == node.size
    and node.start + node.size <= current.content.size
    and entry.rank >= 0
    and shape_in(entry.rank, shapes.all.size) == node.shape
    and is_addressed(shapes, node, node.bytes(current.content), progress.bytes)
    and is_object(node, node.bytes(current.content), progress.object(shapes, node.as_part()))
    and entry.rank == rank_of(shapes, progress.object(shapes, node.as_part()))
}

spec fn are_prepared(
  entries: [Entry],
  current: Graph,
  original: Graph,
  progress: Progress,
) -> Bool {
  every entry in entries { is_prepared(original.shapes, entry, current, progress) }
}

spec fn shape_in(key: Int, shape_count: Int) -> Int {
  opaque

  key % max(shape_count, 1)
}

proof fn node_is_ready(original: Graph, node: Node, addresses: [u32], base: [u8]) {
  spec content = node.bytes(original.content)
  spec shapes = original.shapes

  require original.is_sound(), any each in original.nodes { identical(each, node) }
  require node.is_needed,
    are_written_below(original, node.height, addresses, base),
    base.size < 1 << 31

  claim is_ready(shapes, node, content, addresses, base)

  prove node.is_sound(shapes, content, original.nodes)
  graph.links_may_be_respelled(
    shapes,
    node,
    content,
    (at, shape) => value_of(original.nodes, id_at(content, at), shape),
    content,
    (at, shape) => value_at(shapes, shape, base, address_of(addresses, id_at(content, at))),
  )
}

proof fn addresses_keep_the_value(
  shapes: Shapes,
  node: Node,
  by_id: [u8],
  content: [u8],
  addresses: [u32],
  base: [u8],
) {
  require is_ready(shapes, node, by_id, addresses, base),
    node.differ_only_in_links(by_id, content),
    content.size == by_id.size
  require every at in 0..content.size {
    not node.has_link_at(at) or address_at(content, at) == addresses[id_at(by_id, at)]
  }

  claim is_addressed(shapes, node, content, base)

  graph.links_may_be_respelled(
    shapes,
    node,
    by_id,
    (at, shape) => value_at(shapes, shape, base, address_of(addresses, id_at(by_id, at))),
    content,
    (at, shape) => value_at(shapes, shape, base, address_at(content, at)),
  )
}

proof fn sorted_links_keep_the_value(
  shapes: Shapes,
  before: Node,
  after: Node,
  unsorted: [u8],
  sorted: [u8],
  base: [u8],
) {
  require is_addressed(shapes, before, unsorted, base),
    sorted.size == after.size == 4 * after.link_count,
    after.size <= before.size
  require identical(after, Node { ..before, size: after.size, link_count: after.link_count })
  require shapes.all.get(before.shape) is some(:links(collection, _))
    and collection.equates(unordered.addresses_in(sorted), unordered.addresses_in(unsorted))
  claim is_addressed(shapes, after, sorted, base)

  spec a = unordered.addresses_in(sorted)
  spec b = unordered.addresses_in(unsorted)
  if shapes.all[before.shape] is :links(collection, item) {
    meaning.equal_items(collection, a, b, address => value_at(shapes, item, base, address))
    prove graph.item_values(
      item,
      a.size,
      (at, shape) => value_at(shapes, shape, base, address_at(sorted, at)),
    ) == a.map(address => value_at(shapes, item, base, address))
    prove graph.item_values(
      item,
      b.size,
      (at, shape) => value_at(shapes, shape, base, address_at(unsorted, at)),
    ) == b.map(address => value_at(shapes, item, base, address))
  }

  prove every at in 0..sorted.size {
    if at % 4 == 0 { 4 <= address_at(sorted, at) <= base.size }
  } by {
    prove address_at(sorted, at) == a[at / 4]
  }
}

proof fn others_are_kept(
  before: Graph,
  after: Graph,
  original: Graph,
  entries: [Entry],
  added: Entry,
  progress: Progress,
) {
  spec id = Int(added.node)

  require id < original.nodes.size, has_changed_only(after, before, id)

  spec height = Int(original.nodes[id].height)

  require is_untouched_from(before, original, height, position(original.nodes, id))
  require are_prepared(entries, before, original, progress),
    every entry in entries { entry.node != id }

  claim is_untouched_from(after, original, height, position(original.nodes, id) + 1)
  claim are_prepared(entries, after, original, progress)
}

// This is why two nodes may share one object.
proof fn ties_have_one_value(
  shapes: Shapes,
  current: Graph,
  a: Entry,
  b: Entry,
  progress: Progress,
) {
  require is_prepared(shapes, a, current, progress),
    is_prepared(shapes, b, current, progress),
    a.ties(b, current.content)
  claim current.nodes[a.node].shape == current.nodes[b.node].shape
  claim current.nodes[a.node].value == current.nodes[b.node].value
}

proof fn tail_keeps_its_objects(shapes: Shapes, tail: [u8], written: [u8]) {
  require is_tail(tail, written)
  claim every address in 4..=tail.size {
    every shape in 0..1 << 32 {
      value_at(shapes, shape, written, address) == value_at(shapes, shape, tail, address)
    }
  }
}

proof fn height_is_written(
  current: Graph,
  original: Graph,
  height: Int,
  entries: [Entry],
  known: [u32],
  addresses: [u32],
  base: [u8],
  written: [u8],
) {
  require are_written_below(original, height, known, base), is_tail(base, written)
  require current.nodes.size == addresses.size == known.size
  require every id, node in original.nodes {
    current.nodes[id].shape == node.shape and current.nodes[id].value == node.value
  }

  require every entry in entries {
    entry.node < addresses.size
      and original.nodes[entry.node].height == height
      and is_written(original.shapes, current.nodes[entry.node], addresses[entry.node], written)
  }

  require every id, address in addresses {
    address == known[id] or any entry in entries { entry.node == id }
  }

  require every id, node in original.nodes {
    if node.is_needed and node.height == height {
      any entry in entries { entry.node == id }
    }
  }

  claim are_written_below(original, height + 1, addresses, written)
}

spec fn stored_link(node: Node, content: [u8], address: Int, at: Int) -> Int {
  distance = address - at - address_at(content, at)
  if at == 0 and node.is_table { (1 << 32) - distance } else { distance }
}

spec fn is_stored(node: Node, content: [u8], address: Int, stored: [u8]) -> Bool {
  node.differ_only_in_links(content, stored) and every at in 0..content.size {
    not node.has_link_at(at) or id_at(stored, at) == stored_link(node, content, address, at)
  }
}

proof fn addressed_node_has_a_form(shapes: Shapes, node: Node, content: [u8], base: [u8]) {
  require is_addressed(shapes, node, content, base)
  claim node.suits_shape(shapes) and content.size == node.size
  claim shapes.all[node.shape] is not :vtable or content.size >= 4
  claim every at in 0..content.size {
    not node.has_link_at(at) or 4 <= address_at(content, at) <= base.size
  }
}

proof fn link_finds_the_value(shapes: Shapes, shape: Int, base: [u8], written: [u8], address: Int) {
  require is_tail(base, written)
  claim if value_at(shapes, shape, base, address) is some(value) {
    object_value(shapes, shape, written, written.size - address) == value
  }

  if value_at(shapes, shape, base, address) is not none {
    meaning.prefix_is_ignored(shapes, shape, base[base.size - address..], written, 0)
  }
}

// `written` begins with the object.
proof fn object_is_written(shapes: Shapes, node: Node, content: [u8], base: [u8], written: [u8]) {
  require is_addressed(shapes, node, content, base), is_tail(base, written), written.size < 1 << 31
  require node.shape < shapes.all.size, content.size == node.size

  spec shape = shapes.all[node.shape]
  spec count = item_count(shape, node.size)
  spec start = if count is none { 0 } else { 4 }
  spec end = start + content.size

  require end + Int(shape is :text) + base.size <= written.size
  require is_stored(node, content, written.size - start, written[start..end])
  require count is none or count == id_at(written, 0), shape is not :text or written[end] == 0

  claim is_written(shapes, node, written.size, written)

  addressed_node_has_a_form(shapes, node, content, base)
  prove every at in 0..content.size {
    not node.has_link_at(at)
      or id_at(written, start + at) == stored_link(node, content, written.size - start, at)
  }

  match shape {
    :table(source) => table_is_written(shapes, node, source, content, base, written)
    else => {}
  }
}

proof fn table_is_written(
  shapes: Shapes,
  node: Node,
  source: TableShape,
  content: [u8],
  base: [u8],
  written: [u8],
) {
  require is_addressed(shapes, node, content, base),
    is_tail(base, written),
    content.size + base.size <= written.size < 1 << 31
  require shapes.is_table(node.shape, source), node.differ_only_in_links(content, written)
  require every at in 0..content.size {
    not node.has_link_at(at) or id_at(written, at) == stored_link(node, content, written.size, at)
  }

  claim object_value(shapes, node.shape, written, 0) == some(node.value)

  spec slots = meaning.slots_in(value_at(shapes, 0, base, address_at(content, 0)) else [])
  link_finds_the_value(shapes, 0, base, written, address_at(content, 0))

  graph.fields_may_be_respelled(
    shapes,
    node,
    source,
    slots,
    content,
    (at, shape) => value_at(shapes, shape, base, address_at(content, at)),
    written,
    (at, shape) => linked_value(shapes, shape, written, at),
  )
}
