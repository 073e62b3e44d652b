// How a node relates to the canonical form of its value.

part of graph

pub spec fn Node.as_part(self) -> Part { Part { shape: @shape, value: @value } }

// Whether the content is the form's, apart from its links.
pub spec fn Node.is_laid_out_as(self, form: Form, content: [u8]) -> Bool {
  header = if @is_table { 4 } else { 0 }
  links_at = header + form.before.size
  links_end = links_at + 4 * @link_count
  @size == content.size == links_end + form.after.size
    and (@link_count == 0 or @links_at == links_at)
    and content[header..links_at] == form.before
    and content[links_end..] == form.after
    and @is_wide == form.is_wide
}

pub spec fn part_at(nodes: [Node], id: Int) -> Part {
  if 0 <= id < nodes.size { nodes[id].as_part() } else { Part { shape: -1, value: [] } }
}

pub spec fn Node.linked_parts(self, content: [u8], nodes: [Node]) -> [Part] {
  claim result.size == @link_count
  claim every i in 0..result.size {
    result[i] == part_at(nodes, id_at(content, @links_at + 4 * i))
  }

  range_list(0, @link_count).map(i => part_at(nodes, id_at(content, @links_at + 4 * i)))
}

// A bag's or a set's links have yet to be sorted.
pub spec fn Node.has_its_form(self, shapes: Shapes, content: [u8], nodes: [Node]) -> Bool {
  opaque

  form = form_of(shapes, @as_part())
  @is_laid_out_as(form, content)
    and form.order.equates(@linked_parts(content, nodes), form.links)
    and form.vtable == (if @is_table { some(part_at(nodes, id_at(content, 0))) } else { none })
    and (@height == 0 or any at in 0..content.size {
      @has_link_at(at)
        and nodes.get(id_at(content, at)) is some(target)
        and target.height == @height - 1
    })
}

// Whether the canonical message has an object for this.
pub spec fn Graph.has_part(self, wanted: Part) -> Bool {
  root = @root else return true
  parts_of(@shapes, root).has(wanted)
}

pub proof fn targets_are_parts(graph: Graph, parent: Part) {
  claim if graph.has_part(parent) {
    every target in form_of(graph.shapes, parent).targets() { graph.has_part(target) }
  }

  if graph.root is some(root) { canonical.parts_are_closed(graph.shapes, root) }
}

proof fn values_have_their_form(
  shapes: Shapes,
  node: Node,
  collection: Collection,
  item: InlineType,
  values: [u8],
  content: [u8],
  nodes: [Node],
) {
  spec given = numbers_in(item.plain_form(values), item.size)

  require shapes.all.get(node.shape) == :values(collection, item), node.size == content.size
  require node.link_count == 0, node.height == 0, not node.is_table, node.is_wide == item.is_wide()
  require values.size % item.size == 0, content.size % item.size == 0
  require collection_value(collection, plain_items(item, values)) == some(node.value)
  require collection.is_sorted_form(numbers_in(content, item.size), given)

  claim node.has_its_form(shapes, content, nodes)

  spec items = plain_items(item, values).map(each => each else [])
  spec numbers = meaning.split(node.value).map(bytes => little_endian(bytes))
  meaning.items_can_be_split(collection, plain_items(item, values))
  unordered.items_fit(values.size, item.size)
  prove every i in 0..items.size { little_endian(items[i]) == given[i] } by {
    inline_type.items_are_normalized_alone(item, values, i * item.size)
  }

  prove items.map(bytes => little_endian(bytes)) == given
  unordered.equal_after_map(
    collection,
    meaning.split(node.value),
    items,
    bytes => little_endian(bytes),
  )
  unordered.equal_collections_sort_alike(
    collection,
    numbers,
    given,
    collection.sorted(numbers),
    numbers_in(content, item.size),
  )
  canonical.numbers_have_their_bytes(content, item.size, content.size / item.size)
  prove canonical.packed(numbers_in(content, item.size), item.size) == content
}

// The reader tests a node's content, and that tells it of the node's value.
pub proof fn default_content_is_default(graph: Graph, id: Int, absence: Absence) {
  require graph.is_sound(), 0 <= id < graph.nodes.size

  spec node = graph.nodes[id]

  require can_link_to(graph.shapes.all, node.shape, absence)

  claim node.start + node.size <= graph.content.size
  claim meaning.is_default(absence, node.value) == match absence {
    :content(default) => node.bytes(graph.content) == default
    :empty_table => node.size == 4
    :unset | :refused => false
  }

  empty_content_is_empty(graph.shapes, node, node.bytes(graph.content), graph.nodes)
}

proof fn empty_content_is_empty(shapes: Shapes, node: Node, content: [u8], nodes: [Node]) {
  require node.is_sound(shapes, content, nodes), node.has_its_form(shapes, content, nodes)
  claim node.shape < shapes.all.size and match shapes.all[node.shape] {
    :vtable => true
    :text => node.value == content
    :values(_, _) | :links(_, _) => (node.value.size == 0) == (content.size == 0)
    :table(_) => (node.value.size == 0) == (node.size == 4)
  }

  match shapes.all[node.shape] {
    :values(collection, item) => meaning.items_can_be_split(collection, plain_items(item, content))
    :links(collection, item) => {}
    :table(source) => {
      spec slots = slots_in(value_of(nodes, id_at(content, 0), vtable_shape) else [])
      spec linked = member_values(
        source,
        slots,
        content,
        (at, shape) => value_of(nodes, id_at(content, at), shape),
      )
      meaning.table_without_fields(source, slots, content, linked)
      canonical.empty_value_has_no_targets(shapes, node.as_part())
    }
    else => {}
  }
}
