// A very small FlatBuffers writer, which stands in for the programs that send messages. It writes
// backward, so an object has to be added before those that link to it. It aligns to four bytes
// at most.

// An object's distance from the end of the message.
pub type Address = Int

pub type Cell = absent | int32(i32) | int64(Int) | link(Address)

pub type Builder { reversed: List<u8> = [] }

pub fn Builder.new() -> Builder { Builder {} }

// Puts bytes at the front of the message.
pub fn Builder.raw(edit self, bytes: [u8]) -> Address {
  for byte in reverse bytes { @reversed.push(byte) }
  @reversed.size
}

fn Builder.cell(edit self, cell: Cell) {
  match cell {
    :absent => {}
    :int32(number) => @reversed.put_be32(u32.wrap(number))
    :int64(number) => @reversed.put_be64(u64.wrap(number))
    :link(target) => @reversed.put_be32(u32(@reversed.size + 4 - target))
  }
}

pub fn Builder.text(edit self, text: Str) -> Address {
  @reversed.grow_by(4 - text.size % 4, 0)
  _ = @raw(text)
  @raw(u32(text.size).le_bytes())
}

pub fn Builder.collection(edit self, items: [Cell]) -> Address {
  for item in reverse items { @cell(item) }
  @raw(u32(items.size).le_bytes())
}

// Adds a table, with a vtable of its own just before it.
pub fn Builder.table(edit self, slots: [Cell]) -> Address {
  end = @reversed.size
  addresses = slots.map(slot => {
    @cell(slot)
    @reversed.size
  })

  vtable_size = 4 + 2 * slots.size
  address = @raw(u32(vtable_size.round_up(4)).le_bytes())
  @reversed.grow_by(vtable_size % 4, 0)
  for index, slot in reverse slots {
    @reversed.put_be16(if slot is :absent { 0 } else { u16(address - addresses[index]) })
  }

  @reversed.put_be16(u16(address - end))
  @reversed.put_be16(u16(vtable_size))
  address
}

pub fn Builder.finish(take self, root: Address) -> List<u8> {
  @cell(:link(root))
  @reversed.reverse()
  @reversed
}
