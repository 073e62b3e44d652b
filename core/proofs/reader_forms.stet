// That each node has the canonical form of its value, and is needed only if that value is a part
// of the root's.

part of reader

spec fn root_part(shapes: Shapes, message: [u8]) -> Part? {
  value = try message_value(shapes, message)
  Part { shape: shapes.root, value }
}

// In a valid message, what's read is a part or a default. A default leads to nothing that's kept.
spec fn Reader.may_read(self, shape: Int, value: [u8]?) -> Bool {
  not @is_valid()
    or (value is some(found) and is_part_or_default(@graph, Part { shape, value: found }))
}

spec fn is_part_or_default(current: Graph, each: Part) -> Bool {
  current.has_part(each)
    or each.value.size == 0
    or current.shapes.all.get(each.shape) is some(:text)
}

spec fn is_just_below(nodes: [Node], id: Int, height: Int) -> Bool {
  0 <= id < nodes.size and nodes[id].height == height - 1
}

proof fn items_are_parts(current: Graph, message: [u8], object: ObjectRef, item: ShapeId) {
  spec shapes = current.shapes

  require shapes.all.get(object.shape) is some(:links(_, target)) and target == item
  require object.at + 4 <= message.size

  spec items = meaning.linked_items(shapes, item, message, object.at, message.load_le32(object.at))
  claim if object_value(shapes, object.shape, message, object.at) is some(value)
      and is_part_or_default(current, Part { shape: object.shape, value }) {
    every each in items { current.has_part(Part { shape: item, value: each else [] }) }
  }

  if shapes.all[object.shape] is :links(collection, _)
      and object_value(shapes, object.shape, message, object.at) is some(value) {
    meaning.items_can_be_split(collection, items)
    graph.targets_are_parts(current, Part { shape: object.shape, value })
    prove every each in items { meaning.split(value).has(each else []) }
  }
}

proof fn links_have_their_form(
  shapes: Shapes,
  message: [u8],
  object: ObjectRef,
  item: ShapeId,
  node: Node,
  links: [u8],
  nodes: [Node],
) {
  spec items = meaning.linked_items(shapes, item, message, object.at, node.link_count)

  require shapes.all.get(object.shape) is some(:links(_, target)) and target == item
  require object.at + 4 <= message.size, message.load_le32(object.at) == node.link_count
  require node.size == links.size == 4 * node.link_count,
    node.links_at == 0,
    not node.is_table,
    not node.is_wide
  require node.shape == object.shape,
    object_value(shapes, object.shape, message, object.at) == some(node.value)
  require lead_to(links, nodes, node.height, item, items)

  claim node.has_its_form(shapes, links, nodes)

  spec values = items.map(each => each else [])
  if shapes.all[object.shape] is :links(collection, _) {
    meaning.items_can_be_split(collection, items)
    unordered.equal_after_map(collection, values, meaning.split(node.value), value => Part {
      shape: item,
      value,
    })

    prove node.linked_parts(links, nodes) == values.map(value => Part { shape: item, value })
  }
}

spec fn has_packed_links(draft: TableDraft, nodes: [Node]) -> Bool {
  targets = draft.packing.fields.links
  targets.size == draft.links().size
    and (every i, id in draft.links() { graph.part_at(nodes, id) == targets[i] })
    and (draft.node.height == 1
      or any id in draft.links() { is_just_below(nodes, id, draft.node.height) })
}

spec fn has_part_in(original: StoredTable, member: Member, current: Graph) -> Bool {
  original.field(member) is not none
    and (original.cell(member) is not :link(target) or current.has_part(target))
}

proof fn fields_are_parts(original: StoredTable, current: Graph, id: Int, shape: TableShape) {
  require original.shapes.is_table(id, shape),
    identical(original.shapes, current.shapes),
    0 <= original.at <= original.message.size - 4
  claim if object_value(original.shapes, id, original.message, original.at) is some(value)
      and is_part_or_default(current, Part { shape: id, value }) {
    every member in shape.members { has_part_in(original, member, current) }
  }

  if object_value(original.shapes, id, original.message, original.at) is some(value) {
    stored.valid_table_has_fields(original, id, shape)
    stored.cells_come_from_the_value(original, id, shape, value)
    canonical.links_are_cells(shape.members, original.cells(shape))
    canonical.empty_value_has_no_targets(original.shapes, Part { shape: id, value })
    graph.targets_are_parts(current, Part { shape: id, value })
  }
}

proof fn table_has_its_form(
  original: StoredTable,
  shape: TableShape,
  draft: TableDraft,
  node: Node,
  nodes: [Node],
) {
  require original.shapes.is_table(node.shape, shape),
    object_value(original.shapes, node.shape, original.message, original.at) == some(node.value)
  require draft.is_sound(shape, shape.members.size),
    draft.packing == packing(shape.members, original.cells(shape))
  require identical(node, Node { ..draft.node, value: node.value }), has_packed_links(draft, nodes)
  require value_of(nodes, id_at(draft.content, 0), vtable_shape) == draft.packing.vtable(),
    nodes[id_at(draft.content, 0)].height == 0
  claim node.has_its_form(original.shapes, draft.content, nodes)

  stored.cells_come_from_the_value(original, node.shape, shape, node.value)
  prove node.linked_parts(draft.content, nodes) == draft.packing.fields.links
}
