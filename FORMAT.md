# The format
Messages use the FlatBuffers binary format, and a canonical message is an ordinary FlatBuffer. This page says enough to write another program that gives the same bytes.

## Any message
Numbers are little-endian. A message is smaller than 2 GiB. It begins with a link to its root table, and then a four-byte identifier if the layout has one.

A *link* is a u32, the distance from itself forward to an object. It's never 0, so a message has no cycles. Many links can lead to one object.

| Object | Its bytes |
|-|-|
| Text | A u32 size, that many bytes, and a zero byte |
| List, bag or set | A u32 count, and then the items |
| Table | An i32, which is the table's position minus its vtable's, and then the fields that are present |
| Vtable | A u16 with its own size, a u16 with the table's size, and a u16 for each slot: the field's offset in the table, or 0 if it's absent. Slots past the end are absent too |

A reader ignores the table's size. A table's fields take slots in the order that the layout lists them. Numbers, bools and structs are stored in place, as fields or items, and the other kinds are stored as links.

- A number is aligned to its size. A bool is one byte, and is true unless it's 0.
- A struct holds its members in order, each at its own alignment. It's aligned as its most aligned member, and padded to a multiple of that.
- A union takes two slots. The first is a u8 tag, which counts the choices from 1, and the second is a link to a table. If the union is unset, the link is absent, and the tag is absent or 0.

## The canonical message
**Values.** A true bool is 1, and a struct's padding is zero. A field is left out if it holds what the layout says its absence means, and so is a tag of 0.

**Tables.** The fields follow the i32 with no gaps: those aligned to 8, then the links, and then those aligned to 4, 2 and 1. Within each group they're in slot order. The vtable ends at the last slot that's present, and gives the table's size without its padding.

**Bags and sets.** Items that are stored in place ascend, each read as one unsigned little-endian number. Links ascend by their targets' addresses (see below), which puts texts in byte order. A set has no repeats.

**Sharing.** No two objects have the same type and content, and every object but the root has a link to it. Here and in the order below, a table's i32 counts as a link to its vtable.

**Order.** An object's *address* is its distance from the end of the message. Objects are written backward from the end, each after all that it links to, so the traversal is breadth first from the leaves up. Precisely, addresses ascend by these three keys:
1. The greatest address that the object links to, or 0 if it has no links.
2. The name of its type, in byte order. A vtable's is empty, and the others are spelled like `text`, `table(Deed)`, `list(u8)`, `bag(table(Person))` and `set(struct(bool,f64))`.
3. Its content, in byte order, with a prefix first. The content is the object's bytes without the size, count or zero byte of a text or collection, and with each link replaced by its target's address as a big-endian u32.

**Padding.** Each object gets the lowest address that's a multiple of 4. If it's a table with a field present that's aligned to 8, or a collection whose items are, it gets the lowest that's 4 more than a multiple of 8. The whole message takes the lowest size that's a multiple of 8. So padding comes after an object or the header, and it's all zeros.
