part of graph

// Whether each node has content of its own, which spells its value.
pub spec fn Graph.is_sound(self) -> Bool {
  opaque

  claim if result { @nodes.size <= max_nodes and @tallest <= @nodes.size }

  @tallest <= @nodes.size <= max_nodes
    and are_apart(@nodes, @content.size)
    and (every id, node in @nodes { node.height <= min(id, @tallest) })
    and (every node in @nodes { not node.is_needed or @has_part(node.as_part()) })
    and every node in @nodes { @is_sound_at(node) }
}

pub spec fn Graph.is_sound_at(self, node: Node) -> Bool {
  content = node.bytes(@content)
  node.is_sound(@shapes, content, @nodes) and node.has_its_form(@shapes, content, @nodes)
}

pub spec fn are_apart(nodes: [Node], content_size: Int) -> Bool {
  every j in 0..nodes.size {
    nodes[j].start + nodes[j].size <= content_size
      and every i in 0..j { nodes[i].start + nodes[i].size <= nodes[j].start }
  }
}

pub spec fn Graph.extends(self, earlier: Graph) -> Bool {
  identical(@shapes, earlier.shapes)
    and @root == earlier.root
    and nodes_extend(@nodes, earlier.nodes)
}

pub spec fn nodes_extend(nodes: [Node], earlier: [Node]) -> Bool {
  nodes.size >= earlier.size and every id, node in earlier {
    nodes[id].shape == node.shape
      and nodes[id].value == node.value
      and nodes[id].height == node.height
      and (nodes[id].is_needed or not node.is_needed)
  }
}

pub spec fn Graph.has_added(self, earlier: Graph, id: Int, shape: Int, value: [u8]) -> Bool {
  @is_sound()
    and @extends(earlier)
    and id == earlier.nodes.size == @nodes.size - 1
    and value_of(@nodes, id, shape) == value
}

// A node's value, if it exists and has this shape.
pub spec fn value_of(nodes: [Node], id: Int, shape: Int) -> [u8]? {
  if 0 <= id < nodes.size and nodes[id].shape == shape { nodes[id].value } else { none }
}

pub spec fn id_at(content: [u8], at: Int) -> Int {
  if 0 <= at <= content.size - 4 { Int(content.load_le32(at)) } else { -1 }
}

pub spec fn Node.bytes(self, content: [u8]) -> [u8] {
  content.slice(@start, @start + @size) else []
}

pub spec fn Node.is_sound(self, shapes: Shapes, content: [u8], nodes: [Node]) -> Bool {
  opaque

  @spells_value(shapes, content, (at, shape) => value_of(nodes, id_at(content, at), shape))
    and @links_downward(content, nodes)
}

// A table's vtable isn't needed until the table is.
pub spec fn Node.links_downward(self, content: [u8], nodes: [Node]) -> Bool {
  every at in 0..content.size {
    if @has_link_at(at) {
      0 <= id_at(content, at) < nodes.size
        and nodes[id_at(content, at)].height < @height
        and (nodes[id_at(content, at)].is_needed or (@is_table and at == 0 and not @is_needed))
    }
  }
}

pub spec fn Node.has_link_at(self, at: Int) -> Bool {
  (@is_table and at == 0) or (@is_among_links(at) and (at - @links_at) % 4 == 0)
}

pub spec fn Node.link_number(self, at: Int) -> Int {
  if @is_table and at == 0 { 0 } else { (at - @links_at) / 4 + Int(@is_table) }
}

pub spec fn Node.has_links_inside(self) -> Bool {
  header = if @is_table { 4 } else { 0 }
  header <= @size and (@link_count == 0 or header <= @links_at <= @size - 4 * @link_count)
}

pub spec fn Node.is_among_links(self, at: Int) -> Bool {
  @links_at <= at < @links_at + 4 * @link_count
}

// Whether two contents for a node differ only in how they write its links.
pub spec fn Node.differ_only_in_links(self, a: [u8], b: [u8]) -> Bool {
  @size <= min(a.size, b.size) and every at in 0..@size {
    a[at] == b[at] or @is_among_links(at) or (@is_table and at < 4)
  }
}

// `linked` gives the value behind the link at some offset, when that's read as some shape.
pub spec fn Node.spells_value(
  self,
  shapes: Shapes,
  content: [u8],
  linked: fn(Int, Int) -> [u8]?,
) -> Bool {
  @suits_shape(shapes)
    and content.size == @size
    and content_value(shapes, @shape, content, linked) == some(@value)
    and if shapes.all[@shape] is :table(source) {
      @has_room_for(source, slots_in(linked(0, vtable_shape) else []))
    } else {
      true
    }
}

pub spec fn Node.suits_shape(self, shapes: Shapes) -> Bool {
  if @shape >= shapes.all.size or @size >= 1 << 31 { return false }
  @is_table == (shapes.all[@shape] is :table(_)) and match shapes.all[@shape] {
    :vtable | :text => @link_count == 0
    :values(_, item) => @link_count == 0 and @size % item.size == 0
    :links(_, _) => @links_at == 0 and @size == 4 * @link_count
    :table(_) => @size >= 4 and (@link_count == 0 or 4 <= @links_at <= @size - 4 * @link_count)
  }
}

pub spec fn Node.has_room_for(self, source: TableShape, slots: [u8]) -> Bool {
  every member in source.members { @has_room_at(member, offset_of(slots, member.slot)) }
}

// A link has to be among the node's links, and any other field clear of them.
pub spec fn Node.has_room_at(self, member: Member, offset: Int) -> Bool {
  if offset == 0 { return true }
  if member.storage is :link(_) { return @has_link_at(offset) }
  4 <= offset <= @size - member.size
    and (@link_count == 0
      or offset + member.size <= @links_at
      or offset >= @links_at + 4 * @link_count)
}

pub spec fn content_value(
  shapes: Shapes,
  shape: Int,
  content: [u8],
  linked: fn(Int, Int) -> [u8]?,
) -> [u8]? {
  found = try shapes.all.get(shape)
  match found {
    :vtable => if content.le16(0) is some(size) and size == content.size {
      meaning.vtable_at(content, 0)
    } else {
      none
    }
    :text => content
    :values(collection, item) => collection_value(collection, plain_items(item, content))
    :links(collection, item) =>
      collection_value(collection, item_values(item, content.size / 4, linked))
    :table(source) => {
      vtable = try linked(0, vtable_shape)
      slots = slots_in(vtable)
      table_value(source, slots, content, member_values(source, slots, content, linked))
    }
  }
}

pub spec fn item_values(item: Int, count: Int, linked: fn(Int, Int) -> [u8]?) -> [[u8]?] {
  range_list(0, count).map(i => linked(4 * i, item))
}

pub spec fn member_values(
  source: TableShape,
  slots: [u8],
  content: [u8],
  linked: fn(Int, Int) -> [u8]?,
) -> [[u8]?] {
  source.members.map(
    member => linked(offset_of(slots, member.slot), target_of(member, slots, content))
  )
}

// A node's value doesn't depend on how its links are written, if they lead to the same values.
pub proof fn links_may_be_respelled(
  shapes: Shapes,
  node: Node,
  a: [u8],
  a_linked: fn(Int, Int) -> [u8]?,
  b: [u8],
  b_linked: fn(Int, Int) -> [u8]?,
) {
  require node.spells_value(shapes, a, a_linked), node.differ_only_in_links(a, b), b.size == a.size
  require every at in 0..a.size {
    every shape in 0..shapes.all.size {
      if node.has_link_at(at) and a_linked(at, shape) is not none {
        b_linked(at, shape) == a_linked(at, shape)
      }
    }
  }

  claim node.spells_value(shapes, b, b_linked)

  match shapes.all[node.shape] {
    :links(collection, item) => {
      prove item_values(item, a.size / 4, a_linked) == item_values(item, a.size / 4, b_linked)
    }
    :table(source) => {
      spec slots = slots_in(a_linked(0, vtable_shape) else [])
      fields_may_be_respelled(shapes, node, source, slots, a, a_linked, b, b_linked)
    }
    else => prove a == b
  }
}

pub proof fn fields_may_be_respelled(
  shapes: Shapes,
  node: Node,
  source: TableShape,
  slots: [u8],
  a: [u8],
  a_linked: fn(Int, Int) -> [u8]?,
  b: [u8],
  b_linked: fn(Int, Int) -> [u8]?,
) {
  spec a_values = member_values(source, slots, a, a_linked)
  spec b_values = member_values(source, slots, b, b_linked)

  require shapes.is_table(node.shape, source), node.suits_shape(shapes)
  require node.has_room_for(source, slots), node.differ_only_in_links(a, b)
  require table_value(source, slots, a, a_values) is not none
  require every at in 1..node.size {
    every shape in 0..shapes.all.size {
      if node.has_link_at(at) and a_linked(at, shape) is not none {
        b_linked(at, shape) == a_linked(at, shape)
      }
    }
  }

  claim table_value(source, slots, b, b_values) == table_value(source, slots, a, a_values)

  meaning.fields_have_values(source, slots, a, a_values)
  prove every i, member in source.members {
    meaning.field_value(member, slots, b, b_values[i])
      == meaning.field_value(member, slots, a, a_values[i])
  } by {
    meaning.target_exists(shapes, node.shape, source, member, slots, a, a_values[i])
    if member.storage is :value(_) and offset_of(slots, member.slot) > 0 {
      spec at = offset_of(slots, member.slot)
      prove a[at..at + member.size] == b[at..at + member.size]
    }
  }

  meaning.equal_fields(source, slots, a, a_values, slots, b, b_values)
}

pub proof fn nodes_may_grow(
  shapes: Shapes,
  before: Node,
  after: Node,
  content: [u8],
  earlier: [Node],
  nodes: [Node],
) {
  require before.is_sound(shapes, content, earlier), nodes_extend(nodes, earlier)
  require before.has_its_form(shapes, content, earlier)
  require identical(after, Node { ..before, is_needed: after.is_needed })
  require if after.is_table and after.is_needed and not before.is_needed {
    nodes.get(id_at(content, 0)) is some(vtable) and vtable.is_needed
  }

  claim after.is_sound(shapes, content, nodes) and after.has_its_form(shapes, content, nodes)

  links_may_be_respelled(
    shapes,
    before,
    content,
    (at, shape) => value_of(earlier, id_at(content, at), shape),
    content,
    (at, shape) => value_of(nodes, id_at(content, at), shape),
  )
  prove after.links_downward(content, nodes)
  prove every i in 0..before.link_count {
    0 <= id_at(content, before.links_at + 4 * i) < earlier.size
  } by {
    prove before.has_link_at(before.links_at + 4 * i)
  }

  prove after.linked_parts(content, nodes) == before.linked_parts(content, earlier)
}

proof fn content_may_grow(before: Graph, after: Graph) {
  require before.is_sound(), identical(after, Graph { ..before, content: after.content })
  require before.content.is_prefix_of(after.content)
  claim after.is_sound()
  claim every node in after.nodes { node.start + node.size <= before.content.size }
}

proof fn vtable_is_a_node(shapes: Shapes, node: Node, content: [u8], nodes: [Node]) {
  require node.is_sound(shapes, content, nodes)
  claim if node.is_table {
    content.size >= 4 and value_of(nodes, id_at(content, 0), vtable_shape) is not none
  }

  claim node.suits_shape(shapes)
}

proof fn sorting_keeps_the_value(
  collection: Collection,
  item: InlineType,
  values: [u8],
  sorted: [u8],
) {
  require values.size % item.size == 0
  require collection.equates(
    numbers_in(sorted, item.size),
    numbers_in(item.plain_form(values), item.size),
  )
  claim collection_value(collection, plain_items(item, sorted))
    == collection_value(collection, plain_items(item, values))
  claim collection_value(collection, plain_items(item, values)) is not none

  spec plain = item.plain_form(values)
  meaning.equal_items(
    collection,
    numbers_in(sorted, item.size),
    numbers_in(plain, item.size),
    number => plain_item(item, number),
  )
  items_are_numbers(item, sorted)
  normalizing_keeps_items(item, values)
}

spec fn plain_item(item: InlineType, number: Int) -> [u8]? {
  item.plain_form(canonical.bytes_of(number, item.size))
}

proof fn items_are_numbers(item: InlineType, values: [u8]) {
  claim plain_items(item, values)
    == numbers_in(values, item.size).map(number => plain_item(item, number))

  prove every i in 0..values.size / item.size {
    plain_items(item, values)[i] == plain_item(item, numbers_in(values, item.size)[i])
  } by {
    canonical.number_has_its_bytes(values[i * item.size..i * item.size + item.size])
  }
}

proof fn normalizing_keeps_items(item: InlineType, values: [u8]) {
  require values.size % item.size == 0
  claim plain_items(item, item.plain_form(values)) == plain_items(item, values)

  prove every i in 0..values.size / item.size {
    plain_items(item, item.plain_form(values))[i] == plain_items(item, values)[i]
  } by {
    inline_type.items_are_normalized_alone(item, values, i * item.size)
  }
}
