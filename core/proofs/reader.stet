part of reader

// Whether all that the reader has stored is true of the message.
spec fn Reader.is_sound(self) -> Bool {
  @message.size < 1 << 31
    and @node_at.size == @message.size / 4
    and @agrees_with_ledger()
    and @graph.is_sound()
    and identical(@graph.shapes, @shapes)
    and @graph.root == root_part(@shapes, @message)
    and (every task in @pending {
      @can_read(task.object) and @shapes.all[task.object.shape] is :table(_) | :links(_, _)
    })
    and (every i, known in @node_at {
      known == 0
        or (known <= @graph.nodes.size and holds(@shapes, @message, 4 * i, @graph.nodes[known - 1]))
    })
    and (every object, id in @other_nodes { @is_node_for(id, object) })
    and (every object in @long_vtables { has_empty_extra_slots(@shapes, @message, object) })
    and every bytes, id in @vtables {
      bytes.size >= 4
        and value_of(@graph.nodes, id, vtable_shape) == bytes
        and @graph.nodes[id].height == 0
    }
}

spec fn holds(shapes: Shapes, message: [u8], at: Int, node: Node) -> Bool {
  object_value(shapes, node.shape, message, at) == some(node.value)
}

spec fn has_empty_extra_slots(shapes: Shapes, message: [u8], vtable: ObjectRef) -> Bool {
  opaque

  shapes.all.get(vtable.shape) is some(:table(shape))
    and meaning.has_only_known_slots(shape, meaning.slots_at(message, vtable.at) else [])
}

spec fn Reader.is_valid(self) -> Bool { message_value(@shapes, @message) is not none }

spec fn Reader.value_at(self, object: ObjectRef) -> [u8]? {
  object_value(@shapes, object.shape, @message, object.at)
}

// The reader only visits what the root leads to, so a fault there is a fault in the message.
spec fn Reader.can_read(self, object: ObjectRef) -> Bool {
  object.at + 4 <= @message.size
    and object.shape < @shapes.all.size
    and @may_read(object.shape, @value_at(object))
}

spec fn Reader.is_node_for(self, id: Int, object: ObjectRef) -> Bool {
  0 <= id < @graph.nodes.size
    and @graph.nodes[id].shape == object.shape
    and holds(@shapes, @message, object.at, @graph.nodes[id])
}

spec fn Reader.has_read(self, object: ObjectRef) -> Bool {
  if object.at % 4 != 0 { return @other_nodes.has(object) }
  first = Int(@node_at.get(object.at / 4) else 0)
  first != 0
    and (value_of(@graph.nodes, first - 1, object.shape) is not none or @other_nodes.has(object))
}

// Between one new node and the next, the reader pops objects that it has read, and then follows
// links, which only lead forward.
spec fn Reader.steps_left(self) -> Int {
  top = @pending.last() else return 0
  if @has_read(top.object) {
    @message.size + @pending.size
  } else {
    max(@message.size - top.object.at, 0)
  }
}

spec fn Reader.waits_beyond(self, at: Int) -> Bool {
  @pending.last() is some(top) and top.object.at > at and not @has_read(top.object)
}

spec fn Reader.has_moved_on(self, earlier: Reader, object: ObjectRef) -> Bool {
  @graph.nodes.size > earlier.graph.nodes.size or @waits_beyond(object.at)
}

spec fn Reader.has_grown_or_stayed(self, earlier: Reader) -> Bool {
  @graph.nodes.size > earlier.graph.nodes.size
    or (@pending == earlier.pending
      and @node_at == earlier.node_at
      and identical(@other_nodes, earlier.other_nodes))
}

spec fn Reader.follows_from(self, earlier: Reader) -> Bool {
  @is_sound()
    and @graph.extends(earlier.graph)
    and @budget.limit == earlier.budget.limit
    and opened(@pending) == opened(earlier.pending)
    and @pending.size >= earlier.pending.size
    and (earlier.pending.size == 0 or @pending[0] == earlier.pending[0])
}

spec fn Reader.has_attempted(self, earlier: Reader, object: ObjectRef, found: NodeId?) -> Bool {
  @follows_from(earlier)
    and if found is some(id) {
      @is_node_for(id, object) and @graph.nodes.size > earlier.graph.nodes.size
    } else {
      @has_moved_on(earlier, object)
    }
}

spec fn is_below(nodes: [Node], id: Int, height: Int) -> Bool {
  0 <= id < nodes.size and nodes[id].is_needed and nodes[id].height < height
}

// Whether these links lead to nodes that have the first of these values.
spec fn lead_to(links: [u8], nodes: [Node], height: Int, shape: Int, values: [[u8]?]) -> Bool {
  links.size / 4 <= values.size
    and (height == 0
      or any i in 0..links.size / 4 { is_just_below(nodes, id_at(links, 4 * i), height) })
    and every i in 0..links.size / 4 {
      is_below(nodes, id_at(links, 4 * i), height)
        and values[i] is not none
        and value_of(nodes, id_at(links, 4 * i), shape) == values[i]
    }
}

proof fn valid_links_have_items(shapes: Shapes, object: ObjectRef, item: ShapeId, message: [u8]) {
  require shapes.all.get(object.shape) is some(:links(_, target)) and target == item
  require object.at + 4 <= message.size

  spec items = meaning.linked_items(shapes, item, message, object.at, message.load_le32(object.at))
  claim if object_value(shapes, object.shape, message, object.at) is not none {
    every value in items { value is not none }
  }

  claim shapes.is_target(item)
}

proof fn links_are_copied(
  shapes: Shapes,
  message: [u8],
  object: ObjectRef,
  item: ShapeId,
  node: Node,
  links: [u8],
  nodes: [Node],
) {
  spec value = object_value(shapes, object.shape, message, object.at)
  spec items = meaning.linked_items(shapes, item, message, object.at, node.link_count)

  require shapes.all.get(object.shape) is some(:links(_, target)) and target == item
  require object.at + 4 + links.size <= message.size < 1 << 31,
    message.load_le32(object.at) == node.link_count
  require node.size == links.size == 4 * node.link_count, node.links_at == 0, not node.is_table
  require node.shape == object.shape, node.value == (value else [])
  require lead_to(links, nodes, node.height, item, items)

  claim value is not none and node.is_sound(shapes, links, nodes)
}

spec fn Reader.has_draft_links(self) -> Bool {
  1 <= @draft.node.height <= max(@graph.nodes.size, 1)
    and has_packed_links(@draft, @graph.nodes)
    and every id in @draft.links() { is_below(@graph.nodes, id, @draft.node.height) }
}

spec fn is_found_as(original: StoredTable, source: Fields) -> Bool {
  wire.has_vtable(original.message, original.at)
    and source.message == original.message
    and source.slots == original.slots()
}

// Whether `held` is the right thing for a node to have for this member.
spec fn is_copied(original: StoredTable, member: Member, held: [u8]?, nodes: [Node]) -> Bool {
  bytes = held else return original.field(member) == some([])
  original.field(member) is not none and original.offset(member) > 0 and match member.storage {
    :value(_) => meaning.held_value(member, original.offset(member), original.body(), none) == bytes
    :link(_) => value_of(nodes, id_at(bytes, 0), original.target(member)) == original.linked(member)
  }
}

spec fn is_copied_up_to(
  original: StoredTable,
  shape: TableShape,
  done: Int,
  draft: TableDraft,
  nodes: [Node],
) -> Bool {
  every i, member in shape.members {
    i >= done or is_copied(original, member, draft.held(member), nodes)
  }
}

proof fn table_is_copied(
  original: StoredTable,
  shape: TableShape,
  draft: TableDraft,
  node: Node,
  nodes: [Node],
) {
  spec value = object_value(original.shapes, node.shape, original.message, original.at)

  require original.shapes.is_table(node.shape, shape),
    wire.has_vtable(original.message, original.at)
  require meaning.has_only_known_slots(shape, original.slots())
  require draft.is_sound(shape, shape.members.size),
    is_copied_up_to(original, shape, shape.members.size, draft, nodes)
  require identical(node, Node { ..draft.node, value: node.value }), node.value == (value else [])
  require value_of(nodes, id_at(draft.content, 0), vtable_shape) == draft.vtable
  require nodes[id_at(draft.content, 0)].height < node.height
  require every id in draft.links() { is_below(nodes, id, node.height) }

  claim value is not none and node.is_sound(original.shapes, draft.content, nodes)

  spec slots = draft.vtable[4..]
  spec content = draft.content
  spec linked = meaning.linked_fields(
    original.shapes,
    shape.members,
    original.slots(),
    original.message,
    original.at,
  )
  spec copied = graph.member_values(
    shape,
    slots,
    content,
    (at, target) => value_of(nodes, id_at(content, at), target),
  )
  stored.valid_table_has_fields(original, node.shape, shape)
  prove every member in shape.members { offset_of(slots, member.slot) == draft.offset(member) }
  prove every i, member in shape.members {
    meaning.field_value(member, slots, content, copied[i])
      == meaning.field_value(member, original.slots(), original.body(), linked[i])
  } by {
    field_is_copied(original, shape, draft, member, nodes)
  }

  meaning.equal_fields(shape, slots, content, copied, original.slots(), original.body(), linked)
  prove node.has_room_for(shape, slots)
  prove every at in 1..content.size {
    if node.has_link_at(at) { is_below(nodes, id_at(content, at), node.height) }
  }
}

proof fn field_is_copied(
  original: StoredTable,
  shape: TableShape,
  draft: TableDraft,
  member: Member,
  nodes: [Node],
) {
  require draft.is_sound(shape, shape.members.size),
    is_copied_up_to(original, shape, shape.members.size, draft, nodes)
  require shape.members.has(member)

  spec slots = draft.vtable[4..]
  spec linked = value_of(
    nodes,
    id_at(draft.content, draft.offset(member)),
    meaning.target_of(member, slots, draft.content),
  )
  claim meaning.field_value(member, slots, draft.content, linked) == original.field(member)

  prove every each in shape.members { offset_of(slots, each.slot) == draft.offset(each) }
  prove is_copied(original, member, draft.held(member), nodes)
  if member.storage is :link(:by_tag(_))
      and shape.members.first_where(each => each.is_tag_of(member)) is some(tag) {
    prove is_copied(original, tag, draft.held(tag), nodes)
    prove (draft.held(tag) is none) == (draft.offset(tag) == 0)
    prove meaning.tag_of(member, slots, draft.content)
      == meaning.tag_of(member, original.slots(), original.body())
  }

  if member.storage is :value(kind) and draft.held(member) is some(bytes) {
    prove kind.plain_form(bytes) == bytes
  }
}
