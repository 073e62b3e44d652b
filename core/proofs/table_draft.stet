part of table_draft

pub spec fn TableDraft.offset(self, member: Member) -> Int { offset_of(@vtable, member.slot + 2) }

// The bytes that have been stored for a member.
pub spec fn TableDraft.held(self, member: Member) -> [u8]? {
  if @offset(member) == 0 {
    none
  } else {
    @content.slice(@offset(member), @offset(member) + member.size)
  }
}

pub spec fn TableDraft.links(self) -> [Int] {
  claim result.size == @node.link_count
  claim every i in 0..result.size { result[i] == id_at(@content, @node.links_at + 4 * i) }

  range_list(0, @node.link_count).map(i => id_at(@content, @node.links_at + 4 * i))
}

// Whether this is a table in which the first `done` members have had their turns.
pub spec fn TableDraft.is_sound(self, shape: TableShape, done: Int) -> Bool {
  members = shape.members
  links_end = @node.links_at + 4 * @node.link_count
  0 <= done <= members.size
    and @is_as_packed()
    and @node.is_table
    and not @node.is_needed
    and @node.size == @content.size
    and 4 <= @content.size <= 4 + members[..done].sum(member => member.size)
    and 4 <= @vtable_size <= @vtable.size <= 4 + 2 * members.size
    and @vtable_size % 2 == 0
    and (every i in @vtable_size..@vtable.size { @vtable[i] == 0 })
    and (every i, member in members {
      @offset(member) == 0
        or (i < done and @offset(member) >= 4 and @node.has_room_at(member, @offset(member)))
    })
    and if @node.link_count > 0 {
      // The links are all together, since the members that follow them are values.
      4 <= @node.links_at
        and links_end <= @content.size
        and done > 0
        and members[done - 1].storage.group() >= if links_end == @content.size { 1 } else { 2 }
    } else {
      true
    }
}

spec fn TableDraft.is_as_packed(self) -> Bool {
  fields = @packing.fields
  @node.is_laid_out_as(fields, @content)
    and @node.link_count == fields.links.size
    and (fields.links.size > 0 or fields.after.size == 0)
    and fields.order is :list
    and @vtable.slice(4, @vtable_size) == @packing.slots
}

pub spec fn TableDraft.is_ready_for(self, member: Member, turn: Turn) -> Bool {
  turn.index < turn.shape.members.size
    and identical(turn.shape.members[turn.index], member)
    and @is_sound(turn.shape, turn.index)
    and 6 + 2 * member.slot <= @vtable.size
}

pub spec fn TableDraft.has_put(self, earlier: TableDraft, member: Member, turn: Turn) -> Bool {
  @is_sound(turn.shape, turn.index + 1)
    and @vtable.size == earlier.vtable.size
    and @node.shape == earlier.node.shape
    and every other in turn.shape.members {
      other.slot == member.slot or @held(other) == earlier.held(other)
    }
}

pub proof fn may_skip(draft: TableDraft, shape: TableShape, index: Int) {
  require index < shape.members.size, draft.is_sound(shape, index)
  claim draft.is_sound(shape, index + 1) and draft.held(shape.members[index]) is none
}

proof fn field_is_appended(
  before: TableDraft,
  after: TableDraft,
  member: Member,
  turn: Turn,
  cell: Cell,
) {
  spec start = before.content.size
  spec at = 4 + 2 * member.slot

  require before.is_ready_for(member, turn)
  require before.content.is_prefix_of(after.content),
    after.content.size == after.node.size == start + member.size
  require after.vtable.size == before.vtable.size, after.vtable.load_le16(at) == start
  require every i in 0..after.vtable.size {
    at <= i < at + 2 or after.vtable[i] == before.vtable[i]
  }

  require after.vtable_size == max(before.vtable_size, at + 2)
  require after.node.shape == before.node.shape, after.node.is_table, not after.node.is_needed
  require after.node.link_count
    == before.node.link_count + if member.storage is :link(_) { 1 } else { 0 }
  require after.node.links_at
    == if member.storage is :link(_) and before.node.link_count == 0 {
      start
    } else {
      before.node.links_at
    }

  require after.packing == before.packing.plus(member, cell)
  require match member.storage {
    :link(_) => cell is :link(_) and after.node.is_wide == before.node.is_wide
    :value(value) => cell == :bytes(after.content[start..])
      and after.node.is_wide == (before.node.is_wide or value.is_wide())
  }

  claim after.has_put(before, member, turn)
  claim after.held(member) == after.content[start..]
  claim after.links()
    == before.links() + if member.storage is :link(_) { [id_at(after.content, start)] } else { [] }

  prove every other in turn.shape.members {
    other.slot == member.slot or after.offset(other) == before.offset(other)
  }

  prove before.packing.size() == start
  prove after.is_as_packed()
  prove after.is_sound(turn.shape, turn.index + 1)
}
