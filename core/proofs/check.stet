part of check

spec fn Scanner.has_index(self) -> Bool {
  @message.size < 1 << 31 and @message.size % 8 == 0 and @shape_at.size == @message.size / 4
}

// What the scan relies on, when it has passed at most `scanned` objects.
spec fn Scanner.is_sound(self, scanned: Int) -> Bool {
  @has_index()
    and -scanned <= @unreached <= @shape_at.count(known => known != 0)
    and every i, known in @shape_at { known == 0 or can_begin(@shapes, @message, 4 * i, known - 1) }
}

// A vtable's size isn't checked as it's scanned, so that has to be done when it's linked to.
spec fn can_begin(shapes: Shapes, message: [u8], at: Int, shape: Int) -> Bool {
  0 <= at <= message.size - 4
    and 0 <= shape < shapes.all.size
    and (shapes.is_target(shape) or 4 <= message.load_le16(at) <= message.size - at)
}

spec fn Scanner.reads_as(self, earlier: Scanner) -> Bool {
  identical(@shapes, earlier.shapes) and @message == earlier.message
}

// Whether all that has happened since is that some links were noted.
spec fn Scanner.follows_from(self, earlier: Scanner) -> Bool {
  @reads_as(earlier) and @is_sound(@message.size) and @unreached >= earlier.unreached
}

spec fn Object.has_links_from(self, start: Int) -> Bool {
  @link_count == 0 or start <= @links_at <= @content_end - 4 * @link_count
}

spec fn Object.is_inside(self, shapes: Shapes, message: [u8]) -> Bool {
  if not @content_at <= @content_end <= message.size < 1 << 31 { return false }
  size = @content_end - @content_at
  shape = shapes.all.get(@shape) else return false
  match shape {
    :vtable | :values(_, _) => @link_count == 0
    :text => @link_count == 0 and @content_end < message.size
    :links(_, _) => @links_at == @content_at and size == 4 * @link_count
    :table(_) => {
      wire.has_vtable(message, @content_at)
        and 4 <= size == message.load_le16(wire.vtable_of(message, @content_at) + 2)
        and @has_links_from(@content_at + 4)
    }
  }
}
