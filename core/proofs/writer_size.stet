// That the writer's buffer is large enough, so it only refuses a result that's over the size limit.

part of writer

// The room that the buffer has for the nodes whose parts are among these.
spec fn room_for(nodes: [Node], parts: [Part]) -> Int {
  nodes.sum(node => if parts.has(node.as_part()) { node.size + max_overhead } else { 0 })
}

proof fn room_adds_up(nodes: [Node], a: [Part], b: [Part], both: [Part]) {
  require (every each in a { both.has(each) and not b.has(each) }),
    every each in b { both.has(each) }
  decreases nodes.size
  claim room_for(nodes, a) + room_for(nodes, b) <= room_for(nodes, both)

  if nodes.size > 0 { room_adds_up(nodes[..nodes.size - 1], a, b, both) }
}

proof fn room_is_reserved(nodes: [Node], parts: [Part], content_size: Int) {
  require are_apart(nodes, content_size), content_size >= 0
  decreases nodes.size
  claim room_for(nodes, parts) <= content_size + max_overhead * nodes.size

  if nodes.size > 0 {
    room_is_reserved(nodes[..nodes.size - 1], parts, nodes[nodes.size - 1].start)
  }
}

// A set may lose some links, but no collection gains any.
proof fn sorting_adds_nothing(collection: unordered.Collection, sorted: [Int], given: [Int]) {
  require collection.is_in_order(sorted), collection.equates(sorted, given)
  claim sorted.size <= given.size

  if collection is :set { pigeonhole(sorted, number => number, given) }
}

proof fn object_fits(original: Graph, progress: Progress, each: Part, used: Int) {
  require original.is_sound(), has_node_for(original, each), used >= 0

  spec shapes = original.shapes
  spec object = progress.object(shapes, each)
  claim object.stored(shapes, used).size <= room_for(original.nodes, [each])

  if original.nodes.find_where(node => node.as_part() == each) is some(id) {
    spec node = original.nodes[id]
    spec content = node.bytes(original.content)
    spec form = form_of(shapes, each)
    spec linked = node.linked_parts(content, original.nodes)
    prove original.is_sound_at(node)
    unfold progress.object(shapes, each)
    unordered.equal_after_map(form.order, linked, form.links, target => progress.address(target))
    sorting_adds_nothing(form.order, object.links, linked.map(target => progress.address(target)))
  }
}

proof fn round_fits(original: Graph, progress: Progress, objects: [Object]) {
  spec shapes = original.shapes

  require original.is_sound(), objects.strictly_sorted((a, b) => a.precedes(b))
  require every object in objects {
    object == progress.object(shapes, object.source) and has_node_for(original, object.source)
  }

  decreases objects.size

  spec parts = objects.map(object => object.source)
  claim progress.plus(shapes, objects).bytes.size
    <= progress.bytes.size + room_for(original.nodes, parts)

  if objects.last() is some(last) {
    spec earlier = objects[..objects.size - 1]
    round_fits(original, progress, earlier)
    object_fits(original, progress, last.source, progress.plus(shapes, earlier).bytes.size)
    room_adds_up(original.nodes, earlier.map(object => object.source), [last.source], parts)
  }
}

proof fn rounds_fit(original: Graph, progress: Progress) {
  spec shapes = original.shapes

  require original.is_sound(), every each in progress.waiting { has_node_for(original, each) }
  decreases progress.waiting.size

  claim finished(shapes, progress).bytes.size
    <= progress.bytes.size + room_for(original.nodes, progress.waiting)

  spec next = progress.after_round(shapes)
  spec objects = progress.round(shapes)
  if next.waiting.size < progress.waiting.size {
    unfold progress.after_round(shapes)
    canonical.round_has_ready_parts(shapes, progress)
    round_fits(original, progress, objects)
    rounds_fit(original, next)
  }
}

proof fn message_fits(original: Graph, root: Int, addresses: [u32]) {
  require original.is_sound(), 0 <= root < original.nodes.size == addresses.size

  spec shapes = original.shapes
  spec node = original.nodes[root]
  spec start = Progress { waiting: canonical.parts_of(shapes, node.as_part()) }

  require node.is_needed, node.shape == shapes.root, original.root == node.as_part()

  spec size = canonical_message(shapes, node.value).size
  claim finished(shapes, start).bytes.size
    <= size
    <= original.content.size + max_overhead * (original.nodes.size + 1)

  first_round(original, root, addresses)
  rounds_fit(original, start)
  room_is_reserved(original.nodes, start.waiting, original.content.size)
}

proof fn object_is_within_the_round(
  shapes: Shapes,
  progress: Progress,
  objects: [Object],
  index: Int,
) {
  require 0 <= index < objects.size, index == 0 or objects[index - 1] != objects[index]
  decreases objects.size

  spec used = progress.plus(shapes, objects[..index].deduped()).bytes.size
  claim used + objects[index].stored(shapes, used).size
    <= progress.plus(shapes, objects.deduped()).bytes.size

  spec earlier = objects[..objects.size - 1]
  if index < earlier.size { object_is_within_the_round(shapes, progress, earlier, index) }
}

proof fn object_has_its_size(
  shapes: Shapes,
  node: Node,
  content: [u8],
  progress: Progress,
  used: Size,
) {
  spec object = progress.object(shapes, node.as_part())

  require is_object(node, content, object),
    node.suits_shape(shapes),
    content.size == node.size,
    used < 1 << 31

  spec shape = shapes.all[node.shape]
  spec count_size = if item_count(shape, node.size) is none { 0 } else { 4 }
  claim used + object.stored(shapes, used).size
    == next_address(used, count_size + content.size + Int(shape is :text), node.is_wide)
}
