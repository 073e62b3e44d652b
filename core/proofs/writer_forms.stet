// That the writer takes the same steps as canonical.stet. Each height is one of its rounds.

part of writer

// `original` is the graph before any of its nodes were prepared.
spec data Round { original: Graph, height: Int, progress: Progress }

spec fn Round.begins_with(self, addresses: [u32]) -> Bool {
  @original.is_sound()
    and @progress.bytes.size < 1 << 31
    and are_written_below(@original, @height, addresses, @progress.bytes)
    and (every each in @progress.waiting { has_node_for(@original, each) })
    and every id, node in @original.nodes {
      if node.is_needed {
        @progress.waiting.has(node.as_part()) == (node.height >= @height)
          and (node.height >= @height or addresses[id] == @progress.address(node.as_part()))
      }
    }
}

spec fn has_node_for(original: Graph, each: Part) -> Bool {
  opaque

  any node in original.nodes { node.is_needed and node.as_part() == each }
}

// Whether there's a prepared entry for each of the round's nodes, and for no other.
spec fn Round.has_entries(self, entries: [Entry], current: Graph) -> Bool {
  are_prepared(entries, current, @original, @progress)
    and (every entry in entries {
      @original.nodes.get(entry.node) is some(node) and node.is_needed and node.height == @height
    })
    and every id, node in @original.nodes {
      if node.is_needed and node.height == @height {
        any entry in entries { entry.node == id }
      }
    }
}

// A needed node's links lead to needed nodes, which are its form's targets.
proof fn links_are_targets(original: Graph, id: Int) {
  require original.is_sound(), 0 <= id < original.nodes.size, original.nodes[id].is_needed

  spec node = original.nodes[id]
  spec targets = form_of(original.shapes, node.as_part()).targets()
  claim every target in targets {
    any other in original.nodes {
      other.is_needed and other.as_part() == target and other.height < node.height
    }
  }

  claim node.height == 0 or any other in original.nodes {
    other.is_needed and targets.has(other.as_part()) and other.height == node.height - 1
  }

  spec content = node.bytes(original.content)
  spec linked = node.linked_parts(content, original.nodes)
  prove original.is_sound_at(node)
  prove unordered.Collection.set.equates(linked, form_of(original.shapes, node.as_part()).links)
  prove every i, target in linked {
    any other in original.nodes {
      other.is_needed and other.as_part() == target and other.height < node.height
    }
  } by {
    prove node.has_link_at(node.links_at + 4 * i)
  }

  prove every at in 0..content.size {
    if node.has_link_at(at) {
      targets.has(graph.part_at(original.nodes, id_at(content, at)))
    }
  }
}

proof fn first_round(original: Graph, root: Int, addresses: [u32]) {
  require original.is_sound(), 0 <= root < original.nodes.size == addresses.size
  require original.nodes[root].is_needed, original.root == original.nodes[root].as_part()

  spec waiting = canonical.parts_of(original.shapes, original.nodes[root].as_part())
  claim Round { original, height: 0, progress: Progress { waiting } }.begins_with(addresses)

  spec needed = original.nodes.filter(node => node.is_needed).map(node => node.as_part())
  prove every node in original.nodes { not node.is_needed or needed.has(node.as_part()) }
  prove every each in needed {
    every target in form_of(original.shapes, each).targets() { needed.has(target) }
  } by {
    if original.nodes.find_where(node => node.is_needed and node.as_part() == each) is some(id) {
      links_are_targets(original, id)
    }
  }

  canonical.parts_are_least(original.shapes, original.nodes[root].as_part(), needed)
}

proof fn last_round(round: Round, addresses: [u32]) {
  require round.begins_with(addresses), round.height > round.original.tallest
  claim finished(round.original.shapes, round.progress) == round.progress
}

proof fn every_part_is_written(round: Round, root: Int, addresses: [u32], message: [u8]) {
  spec original = round.original
  spec shapes = original.shapes
  spec progress = round.progress

  require round.begins_with(addresses),
    round.height > original.tallest,
    0 <= root < original.nodes.size

  spec node = original.nodes[root]
  spec waiting = canonical.parts_of(shapes, node.as_part())

  require node.is_needed, node.shape == shapes.root, original.root == node.as_part()
  require finished(shapes, Progress { waiting }) == progress
  require message == canonical_message(shapes, node.value),
    message_value(shapes, message) == node.value

  spec view = View { shapes, message }
  claim is_as_written(view)

  first_round(original, root, addresses)
  prove every each in waiting {
    view.value(arrangement.spot_of(view, progress, each)) == each.value
  } by {
    if original.nodes.find_where(other => other.is_needed and other.as_part() == each) is some(id) {
      link_finds_the_value(shapes, each.shape, progress.bytes, message, addresses[id])
    }
  }
}

// The parts that can be written are those of this height.
proof fn can_write_this_height(round: Round, id: Int, addresses: [u32]) {
  require round.begins_with(addresses), 0 <= id < round.original.nodes.size, round.height >= 0

  spec node = round.original.nodes[id]

  require node.is_needed

  claim round.progress.can_write(round.original.shapes, node.as_part())
    == (node.height <= round.height)

  links_are_targets(round.original, id)
}

spec fn link_addresses(node: Node, content: [u8]) -> [Int] {
  claim result.size == node.link_count
  claim every i in 0..result.size { result[i] == address_at(content, node.links_at + 4 * i) }

  range_list(0, node.link_count).map(i => address_at(content, node.links_at + 4 * i))
}

// Whether a node's links are ids, whose addresses are those of its form's targets.
spec fn has_placed_targets(
  shapes: Shapes,
  node: Node,
  content: [u8],
  addresses: [u32],
  progress: Progress,
) -> Bool {
  opaque

  form = form_of(shapes, node.as_part())
  found = range_list(0, node.link_count)
    .map(i => address_of(addresses, id_at(content, node.links_at + 4 * i)))
  node.is_laid_out_as(form, content)
    and form.order.equates(found, form.links.map(target => progress.address(target)))
    and node.is_table == (form.vtable is not none)
    and (form.vtable is not some(vtable)
      or address_of(addresses, id_at(content, 0)) == progress.address(vtable))
}

proof fn targets_are_placed(round: Round, id: Int, addresses: [u32]) {
  require round.begins_with(addresses), 0 <= id < round.original.nodes.size

  spec node = round.original.nodes[id]
  spec content = node.bytes(round.original.content)

  require node.is_needed, node.height == round.height

  claim has_placed_targets(round.original.shapes, node, content, addresses, round.progress)

  linked_parts_are_placed(
    round.original.shapes, node, content, round.original.nodes, addresses, round.progress,
  )
}

proof fn linked_parts_are_placed(
  shapes: Shapes,
  node: Node,
  content: [u8],
  nodes: [Node],
  addresses: [u32],
  progress: Progress,
) {
  require node.is_sound(shapes, content, nodes),
    node.has_its_form(shapes, content, nodes),
    node.is_needed
  require addresses.size == nodes.size,
    every id, other in nodes {
      if other.is_needed and other.height < node.height {
        addresses[id] == progress.address(other.as_part())
      }
    }

  claim has_placed_targets(shapes, node, content, addresses, progress)

  spec form = form_of(shapes, node.as_part())
  spec linked = node.linked_parts(content, nodes)
  unordered.equal_after_map(form.order, linked, form.links, target => progress.address(target))

  prove range_list(0, node.link_count)
      .map(i => address_of(addresses, id_at(content, node.links_at + 4 * i)))
    == linked.map(target => progress.address(target))
}

// Whether this is the greatest address among a node's first `count` links.
spec fn is_greatest_link(greatest: Int, node: Node, content: [u8], count: Int) -> Bool {
  (every at in 0..content.size {
    not node.has_link_at(at) or node.link_number(at) >= count or address_at(content, at) <= greatest
  })
    and (greatest == 0 or any at in 0..content.size {
      node.has_link_at(at) and node.link_number(at) < count and address_at(content, at) == greatest
    })
}

// Whether a node's links are addresses, and it's this object but for their order.
spec fn is_unsorted_object(node: Node, content: [u8], object: Object) -> Bool {
  node.is_laid_out_as(object.form, content)
    and object.form.order.is_sorted_form(object.links, link_addresses(node, content))
    and object.vtable == if node.is_table { [address_at(content, 0)] } else { [] }
}

spec fn is_object(node: Node, content: [u8], object: Object) -> Bool {
  opaque

  node.is_laid_out_as(object.form, content)
    and object.links == link_addresses(node, content)
    and object.vtable == if node.is_table { [address_at(content, 0)] } else { [] }
}

proof fn addresses_are_the_forms(
  shapes: Shapes,
  node: Node,
  by_id: [u8],
  content: [u8],
  addresses: [u32],
  progress: Progress,
  greatest: u32,
) {
  spec object = progress.object(shapes, node.as_part())

  require has_placed_targets(shapes, node, by_id, addresses, progress), node.has_links_inside()
  require node.differ_only_in_links(by_id, content), content.size == by_id.size == node.size
  require every at in 0..content.size {
    not node.has_link_at(at) or address_at(content, at) == address_of(addresses, id_at(by_id, at))
  }

  require is_greatest_link(greatest, node, content, node.total_links())

  claim is_unsorted_object(node, content, object) and object.greatest() == greatest

  spec found = link_addresses(node, content)
  unfold progress.object(shapes, node.as_part())
  prove every i in 0..node.link_count {
    node.has_link_at(node.links_at + 4 * i)
      and node.link_number(node.links_at + 4 * i) < node.total_links()
  }

  prove node.has_link_at(0) or not node.is_table
  prove found == range_list(0, node.link_count)
    .map(i => address_of(addresses, id_at(by_id, node.links_at + 4 * i)))
  prove node.is_laid_out_as(object.form, content)
  prove is_unsorted_object(node, content, object)
  prove unordered.Collection.set.equates(object.links, found)
  prove every address in found { address <= greatest }
  prove every at in 0..content.size {
    if node.has_link_at(at) { (object.vtable + object.links).has(address_at(content, at)) }
  } by {
    if node.is_among_links(at) {
      prove found[(at - node.links_at) / 4] == address_at(content, at)
    }
  }

  unfold object.greatest()
}

proof fn node_is_its_object(
  shapes: Shapes,
  before: Node,
  after: Node,
  unsorted: [u8],
  sorted: [u8],
  progress: Progress,
) {
  spec object = progress.object(shapes, before.as_part())

  require is_unsorted_object(before, unsorted, object),
    before.suits_shape(shapes),
    after.suits_shape(shapes),
    sorted.size == after.size
  require identical(after, Node { ..before, size: after.size, link_count: after.link_count })
  require if shapes.all[before.shape] is :links(collection, _) {
    collection.is_sorted_form(unordered.addresses_in(sorted), unordered.addresses_in(unsorted))
  } else {
    sorted == unsorted and after.link_count == before.link_count
  }

  claim is_object(after, sorted, object)

  if shapes.all[before.shape] is :links(collection, _) {
    spec given = unordered.addresses_in(unsorted)
    unordered.equal_collections_sort_alike(
      collection,
      given,
      given,
      object.links,
      unordered.addresses_in(sorted),
    )
  }
}

spec fn rank_of(shapes: Shapes, object: Object) -> Int {
  opaque

  object.greatest() * shapes.all.size + object.source.shape
}

proof fn ranks_compare(shapes: Shapes, a: Object, b: Object) {
  require 0 <= a.source.shape < shapes.all.size, 0 <= b.source.shape < shapes.all.size
  claim (rank_of(shapes, a) < rank_of(shapes, b))
    == (a.greatest() < b.greatest()
      or (a.greatest() == b.greatest() and a.source.shape < b.source.shape))
  claim (rank_of(shapes, a) == rank_of(shapes, b))
    == (a.greatest() == b.greatest() and a.source.shape == b.source.shape)
}

proof fn object_has_the_content(node: Node, content: [u8], object: Object) {
  require is_object(node, content, object)
  claim object.content() == content

  spec header = 4 * object.vtable.size
  canonical.words_are_big(content[..header], object.vtable)
}

spec fn objects_of(
  shapes: Shapes,
  entries: [Entry],
  current: Graph,
  progress: Progress,
) -> [Object] {
  opaque

  claim result.size == entries.size
  claim every i, entry in entries {
    result[i] == progress.object(shapes, graph.part_at(current.nodes, entry.node))
  }

  entries.map(entry => progress.object(shapes, graph.part_at(current.nodes, entry.node)))
}

// Whether an entry is a repeat exactly when its object is.
spec fn are_sorted_alike(entries: [Entry], objects: [Object]) -> Bool {
  entries.size == objects.size and canonical.ascend(objects) and every i, entry in entries {
    entry.is_repeat() == (i > 0 and objects[i - 1] == objects[i])
  }
}

// Whether entries for one node, or objects for one part, are the same object.
spec fn are_consistent(entries: [Entry], objects: [Object]) -> Bool {
  entries.size == objects.size and every j in 0..objects.size {
    every i in 0..j {
      objects[i] == objects[j]
        or (entries[i].node != entries[j].node and objects[i].source != objects[j].source)
    }
  }
}

proof fn objects_ascend(shapes: Shapes, entries: [Entry], current: Graph, progress: Progress) {
  require sorter.is_sorted(entries, current.content),
    every entry in entries { is_prepared(shapes, entry, current, progress) }

  spec objects = objects_of(shapes, entries, current, progress)
  claim are_sorted_alike(entries, objects) and are_consistent(entries, objects)

  prove every i in 1..entries.size {
    if entries[i].is_repeat() {
      objects[i - 1] == objects[i]
    } else {
      objects[i - 1].precedes(objects[i])
    }
  } by {
    entries_compare_as_objects(shapes, current, entries[i - 1], entries[i], progress)
  }
}

proof fn entries_compare_as_objects(
  shapes: Shapes,
  current: Graph,
  a: Entry,
  b: Entry,
  progress: Progress,
) {
  require is_prepared(shapes, a, current, progress), is_prepared(shapes, b, current, progress)

  spec first = progress.object(shapes, graph.part_at(current.nodes, a.node))
  spec second = progress.object(shapes, graph.part_at(current.nodes, b.node))
  claim if a.ties(b, current.content) { first == second }
  claim if a.precedes(b, current.content) { first.precedes(second) }

  addressed_node_has_a_form(shapes, current.nodes[a.node], a.text(current.content), progress.bytes)
  addressed_node_has_a_form(shapes, current.nodes[b.node], b.text(current.content), progress.bytes)
  object_has_the_content(current.nodes[a.node], a.text(current.content), first)
  object_has_the_content(current.nodes[b.node], b.text(current.content), second)
  ranks_compare(shapes, first, second)
}

// Whether the first entries, whose objects these are, have been written and given their addresses.
spec fn has_written(
  shapes: Shapes,
  progress: Progress,
  objects: [Object],
  entries: [Entry],
  addresses: [u32],
  written: [u8],
) -> Bool {
  now = progress.plus(shapes, objects.deduped())
  written == now.bytes
    and objects.size <= entries.size
    and (objects.last() is not some(last) or now.address(last.source) == written.size)
    and every i, object in objects {
      address_of(addresses, entries[i].node) == now.address(object.source)
    }
}

proof fn one_more_entry(
  shapes: Shapes,
  progress: Progress,
  objects: [Object],
  entries: [Entry],
  index: Int,
  known: [u32],
  addresses: [u32],
  before: [u8],
  after: [u8],
) {
  require are_sorted_alike(entries, objects),
    are_consistent(entries, objects),
    0 <= index < entries.size
  require has_written(shapes, progress, objects[..index], entries, known, before)
  require entries[index].node < addresses.size == known.size
  require every id, address in addresses {
    address == if id == entries[index].node { after.size } else { Int(known[id]) }
  }

  require after
    == if entries[index].is_repeat() {
      before
    } else {
      objects[index].stored(shapes, before.size) + before
    }

  claim has_written(shapes, progress, objects[..index + 1], entries, addresses, after)

  canonical.distinct_objects_ascend(objects[..index])
}

// `bytes` are the object's, with its padding.
proof fn object_is_stored(
  shapes: Shapes,
  node: Node,
  content: [u8],
  progress: Progress,
  used: Size,
  bytes: [u8],
) {
  spec object = progress.object(shapes, node.as_part())

  require is_object(node, content, object),
    node.suits_shape(shapes),
    content.size == node.size,
    used < 1 << 31

  spec shape = shapes.all[node.shape]
  spec count = item_count(shape, node.size)
  spec start = if count is none { 0 } else { 4 }
  spec end = start + content.size
  spec address = used + bytes.size

  require address == next_address(used, end + Int(shape is :text), node.is_wide)
  require is_stored(node, content, address - start, bytes[start..end])
  require count is none or count == id_at(bytes, 0), every i in end..bytes.size { bytes[i] == 0 }

  claim bytes == object.stored(shapes, used)

  spec stored = bytes[start..end]
  spec header = 4 * object.vtable.size
  spec links_at = header + object.form.before.size
  spec links_end = links_at + 4 * node.link_count
  prove object.form == form_of(shapes, node.as_part())
  canonical.forms_suit_their_shapes(shapes, node.as_part())
  object_has_the_content(node, content, object)
  prove every i in 0..node.link_count {
    id_at(stored, links_at + 4 * i) == address - start - links_at - 4 * i - object.links[i]
  } by {
    prove node.has_link_at(links_at + 4 * i)
  }

  prove node.has_link_at(0) or not node.is_table
  canonical.words_are_little(bytes[..start], if count is some(items) { [items] } else { [] })
  canonical.words_are_little(
    stored[..header],
    object.vtable.map(target => (1 << 32) + target - address),
  )
  canonical.words_are_little(
    stored[links_at..links_end],
    object.distances(address - start - links_at),
  )
  prove stored[header..links_at] == object.form.before and stored[links_end..] == object.form.after
  prove bytes[end..] == canonical.zeros(bytes.size - end)
  prove bytes
    == bytes[..start]
      + stored[..header]
      + stored[header..links_at]
      + stored[links_at..links_end]
      + stored[links_end..]
      + bytes[end..]
  unfold object.stored(shapes, used)
}

proof fn entries_are_the_round(round: Round, current: Graph, entries: [Entry], known: [u32]) {
  spec original = round.original
  spec shapes = original.shapes
  spec progress = round.progress
  spec objects = objects_of(shapes, entries, current, progress)

  require round.begins_with(known), round.has_entries(entries, current), round.height >= 0
  require current.nodes.size == known.size, sorter.is_sorted(entries, current.content)
  require every id, node in original.nodes { current.nodes[id].as_part() == node.as_part() }

  claim progress.round(shapes) == objects.deduped() and canonical.ascend(objects)
  claim every node in original.nodes {
    if node.is_needed {
      progress.can_write(shapes, node.as_part()) == (node.height <= round.height)
    }
  }

  claim every i, object in objects { object.source == original.nodes[entries[i].node].as_part() }

  objects_ascend(shapes, entries, current, progress)
  prove every id, node in original.nodes {
    if node.is_needed {
      progress.can_write(shapes, node.as_part()) == (node.height <= round.height)
    }
  } by {
    can_write_this_height(round, id, known)
  }

  canonical.sorted_objects_are_the_round(shapes, progress, objects)
}

proof fn round_is_written(
  round: Round,
  current: Graph,
  entries: [Entry],
  known: [u32],
  addresses: [u32],
  written: [u8],
) {
  spec original = round.original
  spec shapes = original.shapes
  spec progress = round.progress
  spec objects = objects_of(shapes, entries, current, progress)
  spec next = progress.after_round(shapes)

  require round.begins_with(known), round.has_entries(entries, current), round.height >= 0
  require current.nodes.size == addresses.size == known.size,
    sorter.is_sorted(entries, current.content)
  require every id, node in original.nodes { current.nodes[id].as_part() == node.as_part() }
  require is_tail(progress.bytes, written), written.size < 1 << 31
  require has_written(shapes, progress, objects, entries, addresses, written)
  require every entry in entries {
    is_written(shapes, current.nodes[entry.node], addresses[entry.node], written)
  }

  require every id, address in addresses {
    address == known[id] or any entry in entries { entry.node == id }
  }

  claim written == next.bytes
    and Round { original, height: round.height + 1, progress: next }.begins_with(addresses)
  claim finished(shapes, next) == finished(shapes, progress)

  height_is_written(
    current, original, round.height, entries, known, addresses, progress.bytes, written,
  )
  canonical.a_round_changes_no_outcome(shapes, progress)
  entries_are_the_round(round, current, entries, known)
  canonical.distinct_objects_ascend(objects)
  prove every id, node in original.nodes {
    if node.is_needed and node.height <= round.height {
      addresses[id] == next.address(node.as_part())
    }
  } by {
    canonical.other_addresses_stay(shapes, progress, objects.deduped(), node.as_part())
  }
}
