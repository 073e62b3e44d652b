part of check

spec fn Scanner.has_index(self) -> Bool {
  @message.size < 1 << 31 and @message.size % 8 == 0 and @shape_at.size == @message.size / 4
}

// What the scan relies on, when it has passed at most `scanned` objects.
spec fn Scanner.is_sound(self, scanned: Int) -> Bool {
  @has_index()
    and -scanned <= @unreached <= @count_noted()
    and every i, known in @shape_at { known == 0 or can_begin(@shapes, @message, 4 * i, known - 1) }
}

// A vtable's size isn't checked as it's scanned, so that has to be done when it's linked to.
spec fn can_begin(shapes: Shapes, message: [u8], at: Int, shape: Int) -> Bool {
  0 <= at <= message.size - 4
    and 0 <= shape < shapes.all.size
    and (shapes.is_target(shape) or 4 <= message.load_le16(at) <= message.size - at)
}

spec fn Scanner.reads_as(self, earlier: Scanner) -> Bool {
  identical(@shapes, earlier.shapes) and @message == earlier.message
}

// Whether all that has happened since is that some links were noted.
spec fn Scanner.follows_from(self, earlier: Scanner) -> Bool {
  @reads_as(earlier)
    and @is_sound(@message.size)
    and @unreached >= earlier.unreached
    and @unreached - @count_noted() == earlier.unreached - earlier.count_noted()
    and every i, known in earlier.shape_at { known == 0 or @shape_at.get(i) == known }
}

spec fn Scanner.count_noted(self) -> Int { @shape_at.count(known => known != 0) }

spec fn Object.has_links_from(self, start: Int) -> Bool {
  @link_count == 0 or start <= @links_at <= @content_end - 4 * @link_count
}

spec fn Object.is_inside(self, shapes: Shapes, message: [u8]) -> Bool {
  if not @content_at <= @content_end <= message.size < 1 << 31 { return false }
  size = @content_end - @content_at
  shape = shapes.all.get(@shape) else return false
  match shape {
    :vtable | :values(_, _) => @link_count == 0
    :text => @link_count == 0 and @content_end < message.size
    :links(_, _) => @links_at == @content_at and size == 4 * @link_count
    :table(_) => {
      wire.has_vtable(message, @content_at)
        and 4 <= size == message.load_le16(wire.vtable_of(message, @content_at) + 2)
        and @has_links_from(@content_at + 4)
    }
  }
}

spec fn Scanner.has_noted(self, at: Int, shape: Int) -> Bool {
  at >= 0 and at % 4 == 0 and @shape_at.get(at / 4) is some(known) and known == shape + 1
}

spec fn Scanner.has_noted_link(self, at: Int, shape: Int) -> Bool {
  @message.le32(at) is some(distance)
    and distance > 0
    and at + distance + 4 <= @message.size
    and @shapes.is_target(shape)
    and @has_noted(at + distance, shape)
}

// Whether an object is valid, if those that it links to are.
spec fn Scanner.has_checked(self, at: Int, shape: Int) -> Bool {
  found = @shapes.all.get(shape) else return false
  match found {
    :vtable => true
    :text | :values(_, _) => object_value(@shapes, shape, @message, at) is not none
    :links(_, item) => {
      meaning.items_at(@message, at, 4) is some(links)
        and every i in 0..links.size / 4 { @has_noted_link(at + 4 + 4 * i, item) }
    }
    :table(source) => {
      0 <= at <= @message.size - 4
        and meaning.slots_at(@message, wire.vtable_of(@message, at)) is some(slots)
        and slots.size <= 2 * source.members.size
        and every member in source.members { @has_checked_field(at, slots, member) }
    }
  }
}

spec fn Scanner.has_checked_field(self, at: Int, slots: [u8], member: Member) -> Bool {
  body = @message.slice(at, @message.size) else []
  offset = offset_of(slots, member.slot)
  meaning.field_value(member, slots, body, some([])) is not none
    and (offset == 0
      or member.storage is :value(_)
      or @has_noted_link(at + offset, meaning.target_of(member, slots, body)))
}

// `scanned` says, for each four bytes, whether an object that begins there has been scanned.
spec fn Scanner.has_scanned(self, scanned: [Bool], end: Int) -> Bool {
  scanned.size == @shape_at.size
    and @unreached == @count_noted() - scanned.count(is_scanned => is_scanned)
    and every i, known in @shape_at {
      not scanned[i] or (4 * i < end and known != 0 and @has_checked(4 * i, known - 1))
    }
}

proof fn checks_stay_valid(before: Scanner, after: Scanner, scanned: [Bool], end: Int) {
  require after.follows_from(before), before.has_scanned(scanned, end), before.has_index()
  claim after.has_scanned(scanned, end)
}

proof fn all_are_scanned(shape_at: [u32], scanned: [Bool]) {
  require scanned.size == shape_at.size, every i, known in shape_at { known != 0 or not scanned[i] }

  spec left = shape_at.count(known => known != 0) - scanned.count(is_scanned => is_scanned)
  claim left >= 0 and (left > 0 or every i, known in shape_at { known == 0 or scanned[i] })

  if shape_at.size > 0 {
    all_are_scanned(shape_at[..shape_at.size - 1], scanned[..scanned.size - 1])
  }
}

// Links lead forward, so this works back from the end of the message.
proof fn noted_link_is_valid(scanner: Scanner, link: Int, shape: Int) {
  spec shapes = scanner.shapes
  spec message = scanner.message

  require scanner.has_noted_link(link, shape)
  require every i, known in scanner.shape_at { known == 0 or scanner.has_checked(4 * i, known - 1) }
  decreases message.size - link

  claim meaning.linked_value(shapes, shape, message, link) is not none

  spec at = link + message.load_le32(link)
  prove scanner.has_checked(at, shape) by { prove at == 4 * (at / 4) }
  unfold object_value(shapes, shape, message, at)
  match shapes.all[shape] {
    :links(collection, item) => {
      spec items = meaning.linked_items(shapes, item, message, at, message.load_le32(at))
      prove every i, value in items { value is not none } by {
        noted_link_is_valid(scanner, at + 4 + 4 * i, item)
      }
    }
    :table(source) => {
      spec slots = meaning.slots_at(message, wire.vtable_of(message, at)) else []
      spec linked = meaning.linked_fields(shapes, source.members, slots, message, at)
      prove every i, member in source.members {
        meaning.field_value(member, slots, message[at..], linked[i]) is not none
      } by {
        if member.storage is :link(_) and offset_of(slots, member.slot) > 0 {
          noted_link_is_valid(
            scanner,
            at + offset_of(slots, member.slot),
            meaning.target_of(member, slots, message[at..]),
          )
        }
      }
    }
    else => {}
  }
}
