// A table as a message has it. Only claims use this.

part proofs/stored

import ./canonical { Cell, Part, packing }
import ./meaning { linked_value, object_value, offset_of }
import ./shapes { Member, Shapes, TableShape }
import ./wire

pub spec data StoredTable { shapes: Shapes, message: List<u8>, at: Int }

pub spec fn StoredTable.slots(self) -> [u8] {
  meaning.slots_at(@message, wire.vtable_of(@message, @at)) else []
}

pub spec fn StoredTable.body(self) -> [u8] { @message.slice(@at, @message.size) else [] }

pub spec fn StoredTable.offset(self, member: Member) -> Int { offset_of(@slots(), member.slot) }

pub spec fn StoredTable.target(self, member: Member) -> Int {
  meaning.target_of(member, @slots(), @body())
}

pub spec fn StoredTable.linked(self, member: Member) -> [u8]? {
  linked_value(@shapes, @target(member), @message, @at + @offset(member))
}

pub spec fn StoredTable.field(self, member: Member) -> [u8]? {
  meaning.field_value(member, @slots(), @body(), @linked(member))
}

pub spec fn StoredTable.cell(self, member: Member) -> Cell {
  canonical.cell_of(
    member,
    @field(member) else [],
    meaning.tag_of(member, @slots(), @body()) else 0,
  )
}

pub spec fn StoredTable.cells(self, shape: TableShape) -> [Cell] {
  opaque

  claim result.size == shape.members.size
    and every i, member in shape.members { result[i] == @cell(member) }

  shape.members.map(member => @cell(member))
}
