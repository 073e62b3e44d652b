// Finds the parts of a message. Every number that comes from the message is checked here.

must not panic

// The format's limit, since a table's distance from its vtable has to fit in an i32.
pub const max_message_size = 2_147_483_647

// A number is the position in the message of the part that's wrong, and a Text is a field's name.
pub type MessageError =
  | out_of_bounds(Size)
  | bad_link(Size)
  | bad_vtable(Size)
  | unterminated_text(Size)
  | unknown_field(Size)
  | bad_tag(Size)
  | missing_field(Text)
  | overlapping(Size)
  | wrong_identifier
  | too_large

pub MessageError is Shown {
  fn text(self) -> Text {
    match self {
      :out_of_bounds(at) => "the part at byte {at} runs past the end of the message"
      :bad_link(at) => "the link at byte {at} doesn't lead forward to an object"
      :bad_vtable(at) => "the table at byte {at} has no valid vtable"
      :unterminated_text(at) => "the text at byte {at} doesn't end with a zero byte"
      :unknown_field(at) => "the table at byte {at} has a field that isn't in the layout"
      :bad_tag(at) =>
        "the table at byte {at} has a union whose tag is unknown or disagrees with its link"
      :missing_field(name) => "the required field {name} is absent"
      :overlapping(at) =>
        "objects like the one at byte {at} overlap, and add up to more than the message"
      :wrong_identifier => "the message doesn't have the layout's identifier"
      :too_large => "the message or its canonical form reaches the format's limit of 2 GiB"
    }
  }
}

// Checks what doesn't depend on any object, and returns where the header ends.
pub fn check_header(message: [u8], identifier: [u8]) -> Size fails MessageError {
  if message.size > max_message_size { fail :too_large }
  rest = message.slice(4, message.size) else fail :out_of_bounds(0)
  if not rest.starts_with(identifier) { fail :wrong_identifier }
  4 + identifier.size
}

// Returns the position of the object that the link at `at` leads to.
pub fn follow(message: [u8], at: Size) -> Size fails MessageError {
  // Links only lead forward, so a message has no cycles. Every object has at least four bytes.
  claim if succeeds { at < result <= message.size - 4 }
  claim if succeeds { result == at + message.load_le32(at) }
  claim succeeds == (message.le32(at) is some(n) and n > 0 and at + n + 4 <= message.size)

  distance = message.le32(at) else fail :out_of_bounds(at)
  if distance == 0 or at + distance > message.size - 4 { fail :bad_link(at) }
  at + distance
}

// Returns the items of the collection at `at`, which begin four bytes later.
pub fn items(message: [u8], at: Size, item_size: Size) -> [u8] fails MessageError {
  require item_size <= 1 << 30  // A larger struct would need a layout of over 100 million members.

  claim if succeeds { result.size == Int(message.load_le32(at)) * item_size }
  claim if succeeds { result == message[at + 4..at + 4 + result.size] }

  count = message.le32(at) else fail :out_of_bounds(at)
  message.slice(at + 4, at + 4 + Int(count) * item_size) else fail :out_of_bounds(at)
}

pub fn text(message: [u8], at: Size) -> [u8] fails MessageError {
  content = items(message, at, 1)

  // Without the zero, a reader in C would see a longer text than the others do.
  if message.get(at + 4 + content.size) != 0 { fail :unterminated_text(at) }
  content
}

// The table at `at`, with its vtable. `slots` has a u16 for each slot.
pub data Fields { message: [u8], at: Size, vtable_at: Size, slots: [u8] }

// The table size in the vtable is ignored, since some writers share one vtable between tables that
// differ only in their padding.
pub fn fields(message: [u8], at: Size) -> Fields fails MessageError {
  distance = message.le32(at) else fail :out_of_bounds(at)
  vtable_at = at - Int(i32.wrap(distance))
  size = message.le16(vtable_at) else fail :bad_vtable(at)
  if size < 4 or size % 2 != 0 { fail :bad_vtable(at) }
  slots = message.slice(vtable_at + 4, vtable_at + size) else fail :bad_vtable(at)
  Fields { message, at, vtable_at, slots }
}

// Returns where a slot's field is in its table, or 0 if the field is absent.
pub fn Fields.offset(self, slot: Size) -> u16 { @slots.le16(2 * slot) else 0 }

// Returns the tag in a slot. It has to be 0 exactly when the union's link, in the next slot, is
// absent, since readers disagree on what half a union means.
pub fn Fields.union_tag(self, slot: Size, choice_count: Size) -> u8 fails MessageError {
  require slot < 1 << 16
  claim if succeeds {
    result <= choice_count and (result == 0) == (@offset(slot + 1) == 0)
  }

  offset = @offset(slot)
  tag = if offset == 0 { 0 } else { @message.get(@at + offset) else fail :out_of_bounds(@at) }
  if tag > choice_count or (tag == 0) != (@offset(slot + 1) == 0) { fail :bad_tag(@at) }
  tag
}
