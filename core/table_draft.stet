// Packs a table's fields in the canonical way, and makes the vtable that goes with them.

part proofs/table_draft

import ./canonical { Cell, Packing, Part }
import ./graph { Node, NodeId, id_at }
import ./inline_type { InlineType }
import ./meaning { offset_of }
import ./shapes { Member, ShapeId, TableShape }

// One of these is used for table after table, to keep its memory.
pub type TableDraft {
  pub readonly node: Node = Node { size: 0, shape: 0, value: proof_only([]) },
  pub readonly content: List<u8> = [],
  pub readonly vtable: List<u8> = [],
  vtable_size: Size = 4,  // Where the last slot that's present ends.
  pub readonly packing: ProofOnly<Packing> = proof_only(Packing {}),
}

pub fn TableDraft.new() -> TableDraft { TableDraft {} }

// Starts a table whose fields will all be in the first `slot_count` slots.
pub fn TableDraft.begin(edit self, id: ShapeId, shape: ProofOnly<TableShape>, slot_count: Size) {
  proved require slot_count <= shape.members.size
  claim never panics
  claim @is_sound(shape, 0) and @node.shape == id and @vtable.size == 4 + 2 * slot_count
  claim @node.height == 1 and @links() == [] and @packing == Packing {}

  @node = Node { size: 4, shape: id, height: 1, is_table: true, value: proof_only([]) }
  @content.clear()
  @content.put_le32(0)
  @vtable.clear()
  @vtable.grow_by(4 + 2 * slot_count, 0)
  @vtable_size = 4
  @packing = proof_only(Packing {})
}

// Adds a field that's stored in place, unless it holds its default.
pub fn TableDraft.put_value(
  edit self,
  member: Member,
  value: InlineType,
  stored: [u8],
  turn: ProofOnly<Turn>,
) {
  spec plain = value.plain_form(stored)
  proved require @is_ready_for(member, turn)
    and member.storage == :value(value)
    and stored.size == value.size
  claim never panics
  claim @has_put(old self, member, turn)
    and @links() == (old self).links()
    and @node.height == old @node.height
  claim @held(member) == if meaning.is_default(member.absence, plain) { none } else { some(plain) }
  claim @packing
    == (old @packing).plus(member, if @held(member) is none { :absent } else { :bytes(plain) })

  start = @content.size
  @content.extend(stored)
  value.normalize(edit @content[start..])
  if member.absence.stands_for(@content[start..]) {
    @content.truncate(start)
    return
  }

  @node.is_wide = @node.is_wide or value.is_wide()
  @set_offset(member, start)
  @packing = proof_only(@packing.plus(member, :bytes(plain)))
  proof field_is_appended(old self, self, member, turn, :bytes(plain))
}

// `height` is the least that a table with this link can have.
pub fn TableDraft.put_link(
  edit self,
  member: Member,
  target: NodeId,
  height: u32,
  linked: ProofOnly<Part>,
  turn: ProofOnly<Turn>,
) {
  proved require @is_ready_for(member, turn) and member.storage is :link(_)
  claim never panics
  claim @has_put(old self, member, turn) and @links() == (old self).links() + [Int(target)]
  claim @node.height == max(old @node.height, height)
  claim @held(member) is some(bytes) and id_at(bytes, 0) == target
  claim @packing == (old @packing).plus(member, :link(linked))

  start = @content.size
  @content.put_le32(target)
  if @node.link_count == 0 { @node.links_at = u32(start) }
  @node.link_count += 1
  @node.height = max(@node.height, height)
  @set_offset(member, start)
  @packing = proof_only(@packing.plus(member, :link(linked)))
  proof field_is_appended(old self, self, member, turn, :link(linked))
}

inline fn TableDraft.set_offset(edit self, member: Member, start: Size) {
  @vtable.store_le16(4 + 2 * member.slot, u16(start))
  @vtable_size = max(@vtable_size, 6 + 2 * member.slot)
  @node.size = u32(@content.size)
}

// Trims the vtable, and gives it its sizes.
pub fn TableDraft.close_vtable(edit self, shape: ProofOnly<TableShape>) {
  proved require @is_sound(shape, shape.members.size)
  claim never panics
  claim @is_sound(shape, shape.members.size) and @vtable.load_le16(0) == @vtable.size
  claim @vtable == @packing.vtable()
  claim every member in shape.members { @offset(member) == (old self).offset(member) }

  @vtable.truncate(@vtable_size)
  @vtable.store_le16(0, u16(@vtable_size))
  @vtable.store_le16(2, u16(@content.size))
}

pub fn TableDraft.link_to_vtable(edit self, vtable: NodeId, shape: ProofOnly<TableShape>) {
  proved require @is_sound(shape, shape.members.size)
  claim never panics
  claim @is_sound(shape, shape.members.size) and id_at(@content, 0) == vtable
  claim @links() == (old self).links()
  claim every member in shape.members { @held(member) == (old self).held(member) }

  @content.store_le32(0, vtable)
}

// Which of a table's members is being added.
pub data Turn { shape: TableShape, index: Size }
