// Writes a graph as the canonical message, backward from its end.
//
// The nodes are taken one height at a time. By then all that they link to has an address, so two
// nodes have equal values exactly when their shapes and contents are equal, and one sort both
// orders them and finds those to share. This is the order in FORMAT.md, since a taller node always
// has a greater address among its links.

part proofs/writer, proofs/writer_forms, proofs/writer_size

import ./arrangement { is_as_written }
import ./canonical { Object, Part, Progress, canonical_message, finished, form_of, little_words }
import ./graph { Graph, Node, NodeId, are_apart, id_at, value_of }
import ./heights { is_placed, position, sort_by_height, start_of }
import ./meaning { linked_value, message_value, object_value }
import ./shapes { Shape, Shapes, TableShape }
import ./sorter { Entry, Sorter, lookahead }
import ./stored { View }
import ./unordered
import ./wire { MessageError }

// `size_limit` is the most bytes that the result may have.
pub fn write(
  shapes: Shapes,
  take graph: Graph,
  root: NodeId,
  size_limit: Size = wire.max_message_size,
) -> List<u8> fails MessageError {
  spec value = (old graph).nodes[root].value
  proved require graph.is_sound() and identical(graph.shapes, shapes) and size_limit < 1 << 31
  proved require value_of(graph.nodes, root, shapes.root) is not none
    and graph.nodes[root].is_needed
  proved require graph.root == graph.nodes[root].as_part()
  claim never panics
  claim terminates
  claim if succeeds { message_value(shapes, result) == value } else { fails :too_large }
  claim if succeeds {
    result == canonical_message(shapes, value) and result.size <= size_limit
  }

  claim if succeeds { is_as_written(View { shapes, message: result }) }
  claim if fails { canonical_message(shapes, value).size > size_limit }

  largest = graph.content.size + max_overhead * (graph.nodes.size + 1)
  var output = Output { buffer: List.filled(min(largest, size_limit), u8(0)) }
  var addresses = List.filled(graph.nodes.size, u32(0))
  var sorter = Sorter.new(), entries = List<Entry>()

  spec original = graph
  spec start = Progress { waiting: canonical.parts_of(shapes, graph.nodes[root].as_part()) }
  spec var progress = start
  proof first_round(original, root, addresses)
  proof message_fits(original, root, addresses)

  (by_height, ends) = sort_by_height(graph.nodes, graph.tallest)
  var from = 0
  for height, end in ends {
    invariant from == start_of(ends, height) and is_untouched_from(graph, original, height, from)

    // The output is what canonical.stet has after as many rounds.
    invariant output.is_sound() and output.written() == progress.bytes
    invariant Round { original, height, progress }.begins_with(addresses)
    invariant finished(shapes, progress) == finished(shapes, start)

    // `largest` is enough, so only `size_limit` can make the buffer too small.
    invariant output.buffer.size == min(largest, size_limit)

    spec round = Round { original, height, progress }
    spec known = addresses
    prepare_all(
      shapes,
      edit graph,
      by_height[from..end],
      addresses,
      edit entries,
      proof_only(round),
      proof_only(from),
    )
    sorter.sort(edit entries, graph.content)
    prove round.has_entries(entries, graph)
    proof entries_are_the_round(round, graph, entries, addresses)
    proof canonical.round_is_within_the_message(shapes, progress)
    output.add_sorted(shapes, graph, entries, edit addresses, proof_only(progress))
    proof round_is_written(round, graph, entries, known, addresses, output.written())
    spec progress = progress.after_round(shapes)
    from = end
  }

  proof last_round(Round { original, height: ends.size, progress }, addresses)
  message = output.finish(shapes, addresses[root])
  proof every_part_is_written(
    Round { original, height: ends.size, progress },
    root,
    addresses,
    message,
  )
  message
}

// The most that's added to a node's content, or that the header takes: 8 bytes and some padding.
const max_overhead = 16

// Makes the entries for the nodes of one height, which begin at `from` among all those needed.
fn prepare_all(
  shapes: Shapes,
  edit graph: Graph,
  ids: [NodeId],
  addresses: [u32],
  edit entries: List<Entry>,
  round: ProofOnly<Round>,
  from: ProofOnly<Int>,
) {
  spec original = round.original
  proved require identical(original.shapes, shapes) and round.begins_with(addresses)
  proved require heights.is_level(ids, from, round.height, original.nodes)
  proved require is_untouched_from(graph, original, round.height, from)
  claim never panics
  claim is_untouched_from(graph, original, round.height, from + ids.size)
  claim round.has_entries(entries, graph) and every entry in entries { entry.key == entry.rank }

  entries.clear()
  for index, id in ids {
    invariant is_untouched_from(graph, original, round.height, from + index)
    invariant are_prepared(entries, graph, original, round.progress) and entries.size == index
    invariant every i, entry in entries { entry.node == ids[i] and entry.key == entry.rank }

    if ids.get(index + 2 * lookahead) is some(later) { graph.nodes.prefetch(later) }
    if ids.get(index + lookahead) is some(later) {
      graph.content.prefetch(graph.nodes[later].start)
    }

    spec before = graph
    spec earlier = entries
    prove is_placed(id, from + index, round.height, original.nodes)
    proof node_is_ready(original, original.nodes[id], addresses, round.progress.bytes)
    proof targets_are_placed(round, id, addresses)
    entry = prepare(shapes, edit graph, id, addresses, proof_only(round.progress))
    entries.push(entry)
    proof others_are_kept(before, graph, original, earlier, entry, round.progress)
  }
}

// Gives a node the content by which it's ordered, and returns its entry for the sort.
fn prepare(
  shapes: Shapes,
  edit graph: Graph,
  id: NodeId,
  addresses: [u32],
  progress: ProofOnly<Progress>,
) -> Entry {
  spec base = progress.bytes
  spec given = (old graph).nodes[id]
  proved require id < graph.nodes.size and given.start + given.size <= graph.content.size
  proved require is_ready(shapes, given, given.bytes(graph.content), addresses, base)
  proved require has_placed_targets(shapes, given, given.bytes(graph.content), addresses, progress)
  claim never panics
  claim result.node == id
    and result.key == result.rank
    and is_prepared(shapes, result, graph, progress)
  claim has_changed_only(graph, old graph, id)

  edit node = graph.nodes[id]
  edit content = graph.content[node.start..node.start + node.size]
  spec by_id = content
  greatest = link_by_address(node, edit content, addresses)
  proof addresses_keep_the_value(shapes, node, by_id, content, addresses, base)
  spec unsorted = content
  if shapes.all[node.shape] is :links(collection, _) {
    node.size = u32(unordered.sort_links(edit content, collection))
    node.link_count = node.size / 4
    proof sorted_links_keep_the_value(shapes, given, node, unsorted, content[..node.size], base)
  }

  proof addresses_are_the_forms(shapes, given, by_id, unsorted, addresses, progress, greatest)
  proof node_is_its_object(shapes, given, node, unsorted, content[..node.size], progress)
  key = Int(greatest) * shapes.all.size + node.shape
  Entry { key, start: node.start, size: node.size, node: id, rank: proof_only(key) }
}

// Replaces each link in a node's content with its target's address, and returns the greatest.
fn link_by_address(node: Node, edit content: [u8], addresses: [u32]) -> u32 {
  proved require node.has_links_inside() and content.size == node.size
  proved require every at in 0..content.size {
    not node.has_link_at(at) or 0 <= id_at(content, at) < addresses.size
  }

  claim never panics
  claim node.differ_only_in_links(old content, content)
  claim every at in 0..content.size {
    not node.has_link_at(at) or address_at(content, at) == addresses[id_at(old content, at)]
  }

  claim is_greatest_link(result, node, content, node.total_links())

  var greatest = u32(0)
  for index in 0..node.total_links() {
    invariant every at in 0..content.size {
      not node.has_link_at(at)
        or if node.link_number(at) < index {
          address_at(content, at) == addresses[id_at(old content, at)]
        } else {
          id_at(content, at) == id_at(old content, at)
        }
    }

    at = node.link_offset(index)
    address = addresses[content.load_le32(at)]
    content.store_be32(at, address)
    greatest = max(greatest, address)
  }

  greatest
}

// The message so far is the last `used` bytes of the buffer, and the rest of it is zeros.
type Output { buffer: List<u8>, used: Size = 0 }

// Extends the message to `size` bytes, and returns where it then begins in the buffer.
fn Output.grow_to(edit self, size: Size) -> Size fails MessageError {
  claim if succeeds { @used == size and result == @buffer.size - size } else { fails :too_large }
  claim fails == (size > @buffer.size)

  if size > @buffer.size { fail :too_large }
  @used = size
  @buffer.size - size
}

// Writes one object for each group of equal entries, and gives them all its address.
fn Output.add_sorted(
  edit self,
  shapes: Shapes,
  graph: Graph,
  entries: [Entry],
  edit addresses: [u32],
  progress: ProofOnly<Progress>,
) fails MessageError {
  spec base = progress.bytes
  spec objects = objects_of(shapes, entries, graph, progress)
  proved require @is_sound() and @written() == base and addresses.size == graph.nodes.size
  proved require sorter.is_sorted(entries, graph.content)
  proved require every entry in entries { is_prepared(shapes, entry, graph, progress) }
  claim never panics
  claim if succeeds { @is_sound() and is_tail(base, @written()) } else { fails :too_large }
  claim if succeeds {
    every entry in entries {
      is_written(shapes, graph.nodes[entry.node], addresses[entry.node], @written())
    }
  }

  claim if succeeds {
    has_written(shapes, progress, objects, entries, addresses, @written())
  }

  claim if fails {
    progress.plus(shapes, objects.deduped()).bytes.size > old @buffer.size
  }

  claim @buffer.size == old @buffer.size
  claim every id, address in addresses {
    address == (old addresses)[id] or any entry in entries { entry.node == id }
  }

  proof objects_ascend(shapes, entries, graph, progress)
  for index, entry in entries {
    invariant has_written(shapes, progress, objects[..index], entries, addresses, @written())
    invariant @is_sound() and is_tail(base, @written()) and @buffer.size == old @buffer.size
    invariant index == 0
      or is_written(shapes, graph.nodes[entries[index - 1].node], @used, @written())
    invariant every i in 0..index {
      is_written(shapes, graph.nodes[entries[i].node], addresses[entries[i].node], @written())
    }

    invariant every id, address in addresses {
      address == (old addresses)[id] or any each in entries { each.node == id }
    }

    if entries.get(index + lookahead) is some(later) {
      addresses.prefetch(later.node)
      if not later.is_repeat() {
        graph.nodes.prefetch(later.node)
        graph.content.prefetch(later.start)
        graph.content.prefetch(later.start + later.size)
      }
    }

    spec before = @written()
    spec known = addresses
    if not entry.is_repeat() {
      node = graph.nodes[entry.node]
      proof object_is_within_the_round(shapes, progress, objects, index)
      @add_object(shapes, node, graph.content_of(entry.node), progress)
      proof tail_keeps_its_objects(shapes, before, @written())
    } else {
      proof ties_have_one_value(shapes, graph, entries[index - 1], entry, progress)
    }

    addresses[entry.node] = u32(@used)
    proof one_more_entry(
      shapes,
      progress,
      objects,
      entries,
      index,
      known,
      addresses,
      before,
      @written(),
    )
  }
}

fn Output.add_object(
  edit self,
  shapes: Shapes,
  node: Node,
  content: [u8],
  progress: ProofOnly<Progress>,
) fails MessageError {
  spec base = progress.bytes
  spec object = progress.object(shapes, node.as_part())
  proved require is_object(node, content, object)
  proved require @is_sound()
    and is_tail(base, @written())
    and is_addressed(shapes, node, content, base)
  claim never panics
  claim if succeeds {
    @is_sound() and is_tail((old self).written(), @written())
  } else {
    fails :too_large
  }

  claim if succeeds { is_written(shapes, node, @used, @written()) }
  claim if succeeds {
    @written() == object.stored(shapes, old @used) + (old self).written()
  }

  claim if fails {
    old @used + object.stored(shapes, old @used).size > old @buffer.size
  }

  claim @buffer.size == old @buffer.size

  proof addressed_node_has_a_form(shapes, node, content, base)
  proof object_has_its_size(shapes, node, content, progress, @used)
  shape = shapes.all[node.shape]
  count = item_count(shape, content.size)
  count_size = if count is none { 0 } else { 4 }
  size = count_size + content.size + Int(shape is :text)  // A text ends with a zero.
  start = @grow_to(next_address(@used, size, node.is_wide))
  if count is some(items) { @buffer.store_le32(start, u32(items)) }

  content_at = start + count_size
  store_content(
    node,
    content,
    @used - count_size,
    edit @buffer[content_at..content_at + content.size],
  )
  prove is_tail((old self).written(), @written())
  proof object_is_written(shapes, node, content, base, @written())
  proof object_is_stored(
    shapes,
    node,
    content,
    progress,
    old @used,
    @written()[..@used - old @used],
  )
}

// Returns the number that comes before an object's content, if it has one.
fn item_count(shape: Shape, content_size: Size) -> Size? {
  match shape {
    :vtable | :table(_) => none
    :text => content_size
    :values(_, item) => content_size / item.size
    :links(_, _) => content_size / 4
  }
}

// Copies a node's content to this address, and turns its links from addresses into distances.
fn store_content(node: Node, content: [u8], address: Size, edit stored: [u8]) {
  proved require node.has_links_inside()
    and content.size == stored.size == node.size
    and address < 1 << 31
  proved require every at in 0..content.size {
    not node.has_link_at(at) or 0 <= address_at(content, at) <= address - content.size
  }

  claim never panics
  claim is_stored(node, content, address, stored)

  stored.copy_from(content)
  for index in 0..node.total_links() {
    invariant every at in 0..content.size {
      if node.has_link_at(at) and node.link_number(at) < index {
        id_at(stored, at) == stored_link(node, content, address, at)
      }
    }

    // A link is its own address minus its target's. A table holds the negative of that for its
    // vtable.
    at = node.link_offset(index)
    distance = address - at - content.load_be32(at)
    is_vtable = at == 0 and node.is_table
    stored.store_le32(at, if is_vtable { u32.wrap(-distance) } else { u32(distance) })
  }
}

// Returns the address of an object that's written when the message has `used` bytes.
fn next_address(used: Size, size: Size, is_wide: Bool) -> Size {
  // It doesn't overlap the last object, its values are aligned, and no lower address would do.
  claim result >= used + size
  claim if is_wide { (result - 4) % 8 == 0 } else { result % 4 == 0 }
  claim result - (used + size) < if is_wide { 8 } else { 4 }

  end = used + size
  if is_wide { (end + 4).round_up(8) - 4 } else { end.round_up(4) }
}

// Adds the header, and returns the message.
fn Output.finish(edit self, shapes: Shapes, root_address: u32) -> List<u8> fails MessageError {
  spec value = value_at(shapes, shapes.root, (old self).written(), root_address)
  proved require @is_sound() and value is not none
  claim never panics
  claim if succeeds { message_value(shapes, result) == value } else { fails :too_large }
  claim if succeeds {
    result == canonical.with_header(shapes, root_address, (old self).written())
  }

  claim if fails {
    canonical.with_header(shapes, root_address, (old self).written()).size > old @buffer.size
  }

  identifier = shapes.identifier
  start = @grow_to((@used + 4 + identifier.size).round_up(8))
  @buffer.store_le32(start, u32(@used - root_address))
  @buffer[start + 4..start + 4 + identifier.size].copy_from(identifier)
  proof link_finds_the_value(shapes, shapes.root, (old self).written(), @written(), root_address)
  proof canonical.words_are_little(@written()[..4], [@used - root_address])
  copy @buffer[start..]
}
