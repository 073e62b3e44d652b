// Finds the parts of a message. Every number that comes from the message is checked here.

must not panic

// The format's limit, since a table's distance from its vtable has to fit in an i32.
pub const max_message_size = 2_147_483_647

// A number is the position in the message of the part that's wrong, and a Text is a field's name.
pub type MessageError =
  | out_of_bounds(Size)
  | bad_link(Size)
  | bad_vtable(Size)
  | unterminated_text(Size)
  | unknown_field(Size)
  | bad_tag(Size)
  | missing_field(Text)
  | overlapping(Size)
  | wrong_identifier
  | too_large
  | over_limit  // The caller's limit, where `too_large` is the format's.

pub MessageError is Shown {
  fn text(self) -> Text {
    match self {
      :out_of_bounds(at) => "the part at byte {at} runs past the end of the message"
      :bad_link(at) => "the link at byte {at} doesn't lead forward to an object"
      :bad_vtable(at) => "the table at byte {at} has no valid vtable"
      :unterminated_text(at) => "the text at byte {at} doesn't end with a zero byte"
      :unknown_field(at) => "the table at byte {at} has a field that isn't in the layout"
      :bad_tag(at) =>
        "the table at byte {at} has a union whose tag is unknown or disagrees with its link"
      :missing_field(name) => "the required field {name} is absent"
      :overlapping(at) =>
        "objects like the one at byte {at} overlap, and add up to more than the message"
      :wrong_identifier => "the message doesn't have the layout's identifier"
      :too_large => "the message or its canonical form reaches the format's limit of 2 GiB"
      :over_limit => "the message's objects or its canonical form are over the caller's limit"
    }
  }
}

// Checks what doesn't depend on any object, and returns where the header ends.
pub fn check_header(message: [u8], identifier: [u8]) -> Size fails MessageError {
  claim succeeds == (message.size < 1 << 31 and appears_at(message, identifier, 4))
  claim if succeeds { result == 4 + identifier.size <= message.size < 1 << 31 }

  if message.size > max_message_size { fail :too_large }
  rest = message.slice(4, message.size) else fail :out_of_bounds(0)
  if not rest.starts_with(identifier) { fail :wrong_identifier }
  4 + identifier.size
}

// Returns the position of the object that the link at `at` leads to.
pub fn follow(message: [u8], at: Size) -> Size fails MessageError {
  // Links only lead forward, so a message has no cycles. Every object has at least four bytes.
  claim if succeeds { at < result <= message.size - 4 }
  claim if succeeds { result == at + message.load_le32(at) }
  claim succeeds == (message.le32(at) is some(n) and n > 0 and at + n + 4 <= message.size)

  distance = message.le32(at) else fail :out_of_bounds(at)
  if distance == 0 or at + distance > message.size - 4 { fail :bad_link(at) }
  at + distance
}

// Returns the items of the collection at `at`, which begin four bytes later.
pub fn items(message: [u8], at: Size, item_size: Size) -> [u8] fails MessageError {
  claim succeeds == (message.le32(at) is some(n) and at + 4 + Int(n) * item_size <= message.size)
  claim if succeeds { result.size == Int(message.load_le32(at)) * item_size }
  claim if succeeds { result == message[at + 4..at + 4 + result.size] }

  count = message.le32(at) else fail :out_of_bounds(at)
  size = Int(count).checked_mul(item_size) else fail :out_of_bounds(at)
  message[at + 4..].slice(0, size) else fail :out_of_bounds(at)
}

pub fn text(message: [u8], at: Size) -> [u8] fails MessageError {
  claim succeeds == (message.le32(at) is some(n) and message.get(at + 4 + n) == 0)
  claim if succeeds { result == message[at + 4..at + 4 + message.load_le32(at)] }

  content = items(message, at, 1)

  // Without the zero, a reader in C would see a longer text than the others do.
  if message.get(at + 4 + content.size) != 0 { fail :unterminated_text(at) }
  content
}

// The table at `at`, with its vtable. `slots` has a u16 for each slot.
pub data Fields { message: [u8], at: Size, vtable_at: Size, slots: [u8] }

// Where the table at `at` says that its vtable is.
pub spec fn vtable_of(message: [u8], at: Int) -> Int {
  distance = Int(message.le32(at) else 0)
  at - if distance < 1 << 31 { distance } else { distance - (1 << 32) }
}

// Whether there's a table at `at`, with a whole vtable inside the message.
pub spec fn has_vtable(message: [u8], at: Int) -> Bool {
  vtable = vtable_of(message, at)
  0 <= at <= message.size - 4
    and message.le16(vtable) is some(size)
    and size >= 4
    and size % 2 == 0
    and vtable + size <= message.size
}

// The table size in the vtable is ignored, since some writers share one vtable between tables that
// differ only in their padding.
pub fn fields(message: [u8], at: Size) -> Fields fails MessageError {
  spec vtable = vtable_of(message, at)
  claim succeeds == has_vtable(message, at)
  claim if succeeds {
    result.message == message and result.at == at and result.vtable_at == vtable
  }

  claim if succeeds {
    result.slots == message[vtable + 4..vtable + message.load_le16(vtable)]
  }

  distance = message.le32(at) else fail :out_of_bounds(at)
  vtable_at = at - Int(i32.wrap(distance))
  size = message.le16(vtable_at) else fail :bad_vtable(at)
  if size < 4 or size % 2 != 0 { fail :bad_vtable(at) }
  slots = message.slice(vtable_at + 4, vtable_at + size) else fail :bad_vtable(at)
  Fields { message, at, vtable_at, slots }
}

// Returns where a slot's field is in its table, or 0 if the field is absent.
pub fn Fields.offset(self, slot: Size) -> u16 { @slots.le16(2 * slot) else 0 }

// Returns the tag in a slot. It has to be 0 exactly when the union's link, in the next slot, is
// absent, since readers disagree on what half a union means.
pub fn Fields.union_tag(self, slot: Size, choice_count: Size) -> u8 fails MessageError {
  require slot < 1 << 16
  claim if succeeds {
    result <= choice_count and (result == 0) == (@offset(slot + 1) == 0)
  }

  claim if succeeds {
    result == if @offset(slot) == 0 { 0 } else { @message[@at + @offset(slot)] }
  }

  offset = @offset(slot)
  tag = if offset == 0 { 0 } else { @message.get(@at + offset) else fail :out_of_bounds(@at) }
  if tag > choice_count or (tag == 0) != (@offset(slot + 1) == 0) { fail :bad_tag(@at) }
  tag
}
