// Reads a message into a graph. An object is read once for each shape that it's linked to as,
// however many links lead to it.

part proofs/reader, proofs/reader_forms, proofs/reader_costs

import ./budget { Budget, Ledger, reach }
import ./canonical { Cell, Part, packing }
import ./counting { is_object, is_reason }
import ./graph { Graph, Node, NodeId, id_at, max_nodes, value_of }
import ./inline_type { InlineType }
import ./meaning { linked_value, message_value, object_value, offset_of }
import ./shapes { Member, ShapeId, Shapes, TableShape, can_link_to, vtable_shape }
import ./stored { Spot, StoredTable, View }
import ./table_draft { TableDraft, Turn }
import ./unordered { Collection }
import ./wire { Fields, MessageError }

// Returns the graph and its root.
pub fn read_graph(shapes: Shapes, message: [u8], limit: Size? = none) -> (Graph, NodeId)
    fails MessageError {
  spec value = message_value(shapes, message)
  spec view = View { shapes, message }
  claim never panics
  claim terminates
  claim if succeeds { result.0.is_sound() and identical(result.0.shapes, shapes) }
  claim if succeeds { result.0.root == result.0.nodes[result.1].as_part() }
  claim if succeeds {
    value is not none and value_of(result.0.nodes, result.1, shapes.root) == value
  }

  claim if succeeds { result.0.nodes[result.1].is_needed }
  claim if fails error and value is not none { is_reason(view, limit, error) }
  claim if succeeds { not counting.overlaps(view) }
  claim if succeeds and limit is some(bytes) { counting.total(view, none) <= message.size + bytes }

  _ = wire.check_header(message, shapes.identifier)

  root = ObjectRef { at: u32(wire.follow(message, 0)), shape: shapes.root }
  var reader = Reader {
    shapes,
    message,
    graph: Graph { shapes: proof_only(shapes), root: proof_only(root_part(shapes, message)) },
    node_at: List.filled(message.size / 4, u32(0)),
    budget: Budget.new(shapes, message, limit),
  }

  proof canonical.parts_are_closed(shapes, Part { shape: shapes.root, value: value else [] })
  proof reading_begins(view, reader.budget.ledger, root)
  reader.pending.push(Task { object: root })
  while not reader.pending.is_empty() {
    decreases (max_nodes - reader.graph.nodes.size, reader.steps_left())
    invariant reader.is_sound() and identical(reader.shapes, shapes) and reader.message == message

    // The objects that have been charged but not read are those that wait for a retry.
    invariant reader.is_between_attempts() and reader.budget.limit == limit
    invariant if reader.pending.is_empty() {
      reader.has_read(root)
    } else {
      reader.pending[0].object == root
    }

    reader.attempt()
  }

  id = reader.find(root) else panic("the root is read before it leaves the stack")
  proof budget.all_is_counted(reader.budget)
  _ = reader.graph.link_to(id)
  (take reader.graph, id)
}

// An object in the message: where it begins, and the shape that it's read as.
type ObjectRef { at: u32, shape: ShapeId }

type Task { object: ObjectRef, is_retry: Bool = false }

type Reader {
  shapes: read Shapes,
  message: [u8],
  graph: Graph,
  // The objects that are waiting to be read. Having our own stack lets a message be of any depth.
  pending: List<Task> = [],
  // For each four bytes of the message, 1 more than the node that was read there first, or 0.
  node_at: List<u32>,
  // The rest, which are unaligned or were read as a second shape.
  other_nodes: Map<ObjectRef, NodeId> = Map(),
  budget: Budget,
  // The vtables that have more slots than a shape does, and are known to leave those empty.
  long_vtables: Set<ObjectRef> = Set(),
  vtables: Map<List<u8>, NodeId> = Map(),
  // The collection of links, or the table, that's being put together.
  links: List<u8> = [],
  draft: TableDraft = TableDraft.new(),
}

// Reads the object on top of the stack, unless it links to some that have to be read first. Those
// are then all pushed above it, so its second attempt succeeds.
fn Reader.attempt(edit self) fails MessageError {
  spec root = old @pending[0].object
  proved require @is_sound() and @is_between_attempts() and @pending.size > 0
  claim never panics
  claim if succeeds {
    @is_sound() and @is_between_attempts() and @graph.extends(old @graph)
  }

  claim if succeeds {
    @graph.nodes.size > old @graph.nodes.size or @steps_left() < (old self).steps_left()
  }

  claim if succeeds {
    if @pending.is_empty() { @has_read(root) } else { @pending[0].object == root }
  }

  claim if fails error { (old self).may_refuse(error) }

  object = @pending[@pending.size - 1].object
  is_retry = replace(edit @pending[@pending.size - 1].is_retry, true)
  proof attempt_begins(old @budget, old @pending, @pending)
  if @find(object) is none {
    id = match @shapes.all[object.shape] {
      :table(shape) => @read_table(object, shape, is_retry)
      :links(_, target) => @read_links(object, target, is_retry)
      else => panic("a leaf is read at once, and never waits")
    }

    @remember(object, id else return)
  }

  proof attempt_ends(@view(), @pending)
  @pending.pop()
}

fn Reader.find(self, object: ObjectRef) -> NodeId? {
  proved require @is_sound() and object.at + 4 <= @message.size
  claim never panics
  claim (result is not none) == @has_read(object)
  claim if result is some(id) { @is_node_for(id, object) }

  if object.at % 4 == 0 {
    first = @node_at[object.at / 4]
    if first == 0 { return none }
    if @graph.nodes[first - 1].shape == object.shape { return first - 1 }
  }

  @other_nodes.get(object)
}

inline fn Reader.remember(edit self, object: ObjectRef, id: NodeId) {
  proved require @is_sound() and object.at + 4 <= @message.size and @is_node_for(id, object)
  proved require @can_close(object)
  claim never panics
  claim @is_sound() and @has_read(object) and @has_room_for_nodes(0)
  claim identical(@budget.ledger, (old @budget.ledger).closing(object.spot()))

  @budget.close(proof_only(object.spot()))
  if object.at % 4 == 0 and @node_at[object.at / 4] == 0 {
    @node_at[object.at / 4] = id + 1
  } else {
    @other_nodes[object] = id
  }
}

// Returns the node that the link at `at` leads to, or none if that's been left pending.
fn Reader.resolve(edit self, at: Size, shape: ShapeId) -> NodeId? fails MessageError {
  spec value = linked_value(old @shapes, shape, old @message, at)
  proved require @is_sound() and @shapes.is_target(shape) and @may_read(shape, value)
  proved require @may_follow(at, shape)
  claim never panics
  claim if succeeds {
    @follows_from(old self)
      and if result is none { @waits_beyond(at) } else { @has_grown_or_stayed(old self) }
  }

  claim if succeeds and result is some(id) {
    value is not none and value_of(@graph.nodes, id, shape) == value
  }

  claim if succeeds {
    @has_visited(old self, (old self).view().follow(at, shape), result is not none)
  }

  claim if fails error { (old self).may_refuse(error) }

  object = ObjectRef { at: u32(wire.follow(@message, at)), shape }
  if @find(object) is some(id) { return id }

  id = match @shapes.all[shape] {
    :text => @read_text(object)
    :values(collection, item) => @read_values(object, collection, item)
    else => {
      proof task_is_pushed(@view(), @pending, object)
      @pending.push(Task { object })
      return none
    }
  }

  @remember(object, id)
  id
}

fn Reader.read_text(edit self, object: ObjectRef) -> NodeId fails MessageError {
  proved require @is_sound() and @can_read(object) and @shapes.all[object.shape] is :text
  proved require @can_charge(object, false)
  claim never panics
  claim if succeeds {
    @follows_from(old self)
      and @graph.nodes.size > old @graph.nodes.size
      and @is_node_for(result, object)
      and @can_close(object)
      and identical(@budget.ledger, (old @budget.ledger).opening(object.spot()))
  }

  claim if fails error { (old self).may_refuse(error) }

  content = wire.text(@message, object.at)
  proof unfold @view().outline(object.spot())
  @budget.charge_object(object.shape, object.at, content.size)
  proof budget.open_object_has_room(@budget, object.spot())
  node = Node { size: u32(content.size), shape: object.shape, value: proof_only(content) }
  @graph.add(node, content)
}

fn Reader.read_values(
  edit self,
  object: ObjectRef,
  collection: Collection,
  item: InlineType,
) -> NodeId fails MessageError {
  proved require @is_sound()
    and @can_read(object)
    and @shapes.all[object.shape] == :values(collection, item)
  proved require @can_charge(object, false)
  claim never panics
  claim if succeeds {
    @follows_from(old self)
      and @graph.nodes.size > old @graph.nodes.size
      and @is_node_for(result, object)
      and @can_close(object)
      and identical(@budget.ledger, (old @budget.ledger).opening(object.spot()))
  }

  claim if fails error { (old self).may_refuse(error) }

  values = wire.items(@message, object.at, item.size)
  proof unfold @view().outline(object.spot())
  @budget.charge_object(object.shape, object.at, values.size)
  proof budget.open_object_has_room(@budget, object.spot())
  @graph.add_values(object.shape, collection, item, values)
}

fn Reader.read_links(edit self, object: ObjectRef, target: ShapeId, is_retry: Bool) -> NodeId?
    fails MessageError {
  proved require @is_sound()
    and @can_read(object)
    and @shapes.all[object.shape] is :links(_, item)
    and item == target
  proved require @can_charge(object, is_retry)
  claim never panics
  claim if succeeds { @has_attempted(old self, object, result) }
  claim if succeeds { @has_charged(old self, object, is_retry, result is not none) }
  claim if fails error { (old self).may_refuse(error) }

  links = wire.items(@message, object.at, 4)
  spec targets = @view().items(object.at, target, links.size / 4)
  proof unfold @view().outline(object.spot())
  proof counting.targets_are_objects(@view(), object.spot())
  if not is_retry { @budget.charge_object(object.shape, object.at, links.size) }

  var is_complete = true, height = u32(0)
  @links.clear()
  spec items = meaning.linked_items(@shapes, target, @message, object.at, links.size / 4)
  proof valid_links_have_items(@shapes, object, target, @message)
  proof items_are_parts(@graph, @message, object, target)
  for index in 0..links.size / 4 {
    invariant @follows_from(old self) and height <= @graph.nodes.size
    invariant @has_charged(old self, object, is_retry, false)
    invariant not is_complete or (@pending == old @pending and @has_read_all(targets[..index]))
    invariant is_complete or @has_moved_on(old self, object)
    invariant if is_complete {
      @links.size == 4 * index and lead_to(@links, @graph.nodes, height, target, items)
    }

    prove targets[index] == @view().follow(object.at + 4 + 4 * index, target)
    id = @resolve(Int(object.at) + 4 + 4 * index, target) else {
      is_complete = false
      continue
    }

    spec earlier = @links
    height = max(height, @graph.link_to(id))
    @links.put_le32(id)
    prove every i in 0..earlier.size / 4 { id_at(@links, 4 * i) == id_at(earlier, 4 * i) }
    prove if is_complete { id_at(@links, 4 * index) == id }
  }

  if not is_complete { return none }
  size = u32(links.size)
  node = Node {
    size,
    shape: object.shape,
    height,
    link_count: size / 4,
    value: proof_only(@value_at(object) else []),
  }

  proof links_are_copied(@shapes, @message, object, target, node, @links, @graph.nodes)
  proof links_have_their_form(@shapes, @message, object, target, node, @links, @graph.nodes)
  proof budget.open_object_has_room(@budget, object.spot())
  @graph.add(node, @links)
}

fn Reader.read_table(edit self, object: ObjectRef, shape: TableShape, is_retry: Bool) -> NodeId?
    fails MessageError {
  proved require @is_sound() and @can_read(object) and @shapes.is_table(object.shape, shape)
  proved require @can_charge(object, is_retry)
  claim never panics
  claim if succeeds { @has_attempted(old self, object, result) }
  claim if succeeds { @has_charged(old self, object, is_retry, result is not none) }
  claim if fails error { (old self).may_refuse(error) }

  spec original = StoredTable { shapes: @shapes, message: @message, at: object.at }
  proof stored.valid_table_has_fields(original, object.shape, shape)
  proof fields_are_parts(original, @graph, object.shape, shape)
  source = wire.fields(@message, object.at)
  prove source.slots == original.slots()
  slot_count = min(source.slots.size / 2, shape.members.size)
  @refuse_extra_slots(object, source, shape)
  @draft.begin(object.shape, proof_only(shape), slot_count)

  var is_complete = true, stored_size = 4
  for index, member in shape.members {
    invariant @follows_from(old self) and @draft.is_sound(shape, index) and @has_draft_links()
    invariant 4 <= stored_size <= 4 + shape.members[..index].sum(each => each.size)
    invariant @is_counting(old self, object, is_retry) and @has_counted_slots(object)
    invariant stored_size == 4 + original.outline(shape.members, index).size()
    invariant not is_complete
      or (@pending == old @pending and @has_read_all(original.outline(shape.members, index).links))
    invariant if is_complete {
      is_copied_up_to(original, shape, index, @draft, @graph.nodes)
        and @draft.packing == packing(shape.members[..index], original.cells(shape))
    } else {
      @has_moved_on(old self, object)
    }

    prove member.slot < shape.members.size <= 1 << 15
    proof canonical.one_more_cell(shape.members, original.cells(shape), index)
    proof member_is_counted(@view(), object.spot(), shape, index)
    if source.offset(member.slot) == 0 {
      member.allow_absence(shape, source)
      continue
    }

    // Fields that overlap can make one table much larger than the message.
    stored_size += member.size
    if not is_retry { @budget.check_room(object.shape, object.at, stored_size) }
    if not @read_field(source, member, proof_only(Turn { shape, index })) { is_complete = false }
  }

  // This can't wait for the retry, or overlapping tables would pile their targets up on the stack.
  if not is_retry { @budget.charge_object(object.shape, object.at, stored_size) }
  if not is_complete { return none }

  @draft.close_vtable(proof_only(shape))
  proof vtable_may_be_made(original, @graph, object.shape, shape)
  proof budget.open_object_has_room(@budget, object.spot())
  vtable = @share_vtable()
  @draft.link_to_vtable(vtable, proof_only(shape))
  node = Node { ..@draft.node, value: proof_only(@value_at(object) else []) }
  prove is_copied_up_to(original, shape, shape.members.size, @draft, @graph.nodes)
  proof table_is_copied(original, shape, @draft, node, @graph.nodes)
  proof table_has_its_form(original, shape, @draft, node, @graph.nodes)
  @graph.add(node, @draft.content)
}

// Adds a field that's present to the draft. Returns false if it links to an object that's pending.
fn Reader.read_field(edit self, source: Fields, member: Member, turn: ProofOnly<Turn>) -> Bool
    fails MessageError {
  spec original = StoredTable { shapes: old @shapes, message: old @message, at: source.at }
  proved require @is_sound() and @draft.is_ready_for(member, turn) and @has_draft_links()
  proved require @shapes.is_table(@draft.node.shape, turn.shape) and is_found_as(original, source)
  proved require original.offset(member) > 0
    and (not @is_valid() or has_part_in(original, member, @graph))
  proved require @may_visit(source.at, original.link(member)) or member.storage is :value(_)
  proved require @has_room_for_nodes(0)
  claim never panics
  claim if succeeds {
    @follows_from(old self) and @has_draft_links() and @draft.has_put(old @draft, member, turn)
  }

  claim if succeeds {
    if result {
      is_copied(original, member, @draft.held(member), @graph.nodes)
        and @draft.packing == (old @draft.packing).plus(member, original.cell(member))
        and @has_grown_or_stayed(old self)
    } else {
      @waits_beyond(source.at)
    }
  }

  claim if succeeds {
    @has_visited(old self, original.link(member), result and member.storage is :link(_))
  }

  claim if member.storage is :value(_) { @pending == old @pending }

  claim if fails error { (old self).may_refuse(error) }

  proof table_draft.may_skip(@draft, turn.shape, turn.index)
  at = source.at + source.offset(member.slot)
  match member.storage {
    :value(value) => {
      bytes = @message.slice(at, at + value.size) else fail :out_of_bounds(at)
      prove bytes == original.body()[original.offset(member)..original.offset(member) + value.size]
      @draft.put_value(member, value, bytes, turn)
    }
    :link(target) => {
      shape = target.shape(source, member.slot)
      prove shape == original.target(member) and can_link_to(@shapes.all, shape, member.absence)
      id = @resolve(at, shape) else return false
      proof graph.default_content_is_default(@graph, id, member.absence)
      if not member.absence.stands_for(@graph.content_of(id)) {
        @draft.put_link(
          member,
          id,
          @graph.link_to(id),
          proof_only(@graph.nodes[id].as_part()),
          turn,
        )
      }
    }
  }

  true
}

// Returns the node for the vtable that's been put together.
fn Reader.share_vtable(edit self) -> NodeId fails MessageError {
  proved require @is_sound()
    and 4 <= @draft.vtable.size == @draft.vtable.load_le16(0)
    and @draft.vtable.size % 2 == 0
  proved require budget.may_be_made(@view(), @draft.vtable)
  proved require @graph.nodes.size < max_nodes or @may_refuse(:too_large)
  claim never panics
  claim if succeeds { @follows_from(old self) }
  claim if succeeds { @graph.nodes.size <= old @graph.nodes.size + 1 }
  claim if succeeds {
    identical(@budget.ledger, Ledger { ..old @budget.ledger, vtables: @budget.ledger.vtables })
  }

  claim if fails error { (old self).may_refuse(error) }

  claim if succeeds {
    value_of(@graph.nodes, result, vtable_shape) == @draft.vtable
      and @graph.nodes[result].height == 0
  }

  vtable = @draft.vtable
  if @vtables.get(vtable) is some(id) { return id }
  @budget.charge_vtable(vtable)
  node = Node { size: u32(vtable.size), shape: vtable_shape, value: proof_only(vtable) }
  id = @graph.add(node, vtable)
  @vtables[vtable] = id
  id
}

// Dropping a field that the layout lacks would give different values the same bytes.
fn Reader.refuse_extra_slots(edit self, object: ObjectRef, source: Fields, shape: TableShape)
    fails MessageError {
  proved require @is_sound() and @shapes.is_table(object.shape, shape)
  proved require meaning.slots_at(@message, source.vtable_at) == source.slots
  proved require is_object(@view(), object.spot())
    and source.vtable_at == wire.vtable_of(@message, object.at)
  claim never panics
  claim if succeeds {
    @is_sound() and meaning.has_only_known_slots(shape, source.slots)
  }

  claim if succeeds {
    @has_counted_slots(object)
      and @budget.limit == old @budget.limit
      and identical(@budget.ledger, Ledger {
        ..old @budget.ledger,
        long_vtables: @budget.ledger.long_vtables,
      })
  }

  claim if fails error and meaning.has_only_known_slots(shape, source.slots) {
    (old self).may_refuse(error)
  }

  extra = source.slots[min(source.slots.size, 2 * shape.members.size)..]
  vtable = ObjectRef { ..object, at: u32(source.vtable_at) }
  if extra.is_empty() or @long_vtables.has(vtable) { return }

  @budget.charge_slots(object.shape, object.at, extra.size)
  if extra.any(byte => byte != 0) { fail :unknown_field(object.at) }
  @long_vtables.add(vtable)
}
