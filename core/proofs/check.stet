part of check

spec fn Scanner.view(self) -> View { View { shapes: @shapes, message: @message } }

spec fn Scanner.has_index(self) -> Bool {
  @message.size < 1 << 31 and @message.size % 8 == 0 and @shape_at.size == @message.size / 4
}

// What the scan relies on, when it has passed at most `scanned` objects.
spec fn Scanner.is_sound(self, scanned: Int) -> Bool {
  @has_index()
    and -scanned <= @unreached <= @count_noted()
    and (every spot in @noted { @has_noted(spot) })
    and every i, known in @shape_at {
      known == 0
        or (can_begin(@shapes, @message, 4 * i, known - 1)
          and @noted.has(Spot { at: 4 * i, shape: known - 1 }))
    }
}

// A vtable's size isn't checked as it's scanned, so that has to be done when it's linked to.
spec fn can_begin(shapes: Shapes, message: [u8], at: Int, shape: Int) -> Bool {
  0 <= at <= message.size - 4
    and 0 <= shape < shapes.all.size
    and (shapes.is_target(shape) or meaning.vtable_at(message, at) is not none)
}

spec fn Scanner.reads_as(self, earlier: Scanner) -> Bool {
  identical(@shapes, earlier.shapes) and @message == earlier.message
}

// Whether all that has happened since is that links to these objects were noted.
spec fn Scanner.follows_from(self, earlier: Scanner, targets: [Spot]) -> Bool {
  @reads_as(earlier)
    and @is_sound(@message.size)
    and @noted == earlier.noted + targets
    and @unreached >= earlier.unreached
    and @unreached - @count_noted() == earlier.unreached - earlier.count_noted()
}

spec fn Scanner.count_noted(self) -> Int { @shape_at.count(known => known != 0) }

spec fn Scanner.has_noted(self, spot: Spot) -> Bool {
  spot.at >= 0
    and spot.at % 4 == 0
    and spot.shape >= 0
    and @shape_at.get(spot.at / 4) is some(known)
    and known == spot.shape + 1
}

spec fn Object.has_outline(self, start: Int, outline: stored.Outline) -> Bool {
  @content_end == start + outline.size()
    and @link_count == outline.links.size
    and (@link_count == 0 or @links_at == start + outline.before)
    and @is_wide == outline.is_wide
}

spec fn is_nearest(at: Int, targets: [Spot], size: Int) -> Bool {
  at <= size
    and (every target in targets { at <= target.at })
    and (at == size or any target in targets { at == target.at })
}

// Whether there's a tidy object there, and this is true of it.
spec fn Object.describes(self, view: View, spot: Spot) -> Bool {
  is_tidy(view, spot)
    and @spot(view) == spot
    and @has_outline(arrangement.outline_at(view, spot), view.outline(spot))
    and is_nearest(@nearest_target, view.targets(spot), view.message.size)
}

spec fn Object.spot(self, view: View) -> Spot {
  has_count = view.shapes.all.get(@shape) is some(:text | :values(_, _) | :links(_, _))
  Spot { at: if has_count { @content_at - 4 } else { @content_at }, shape: @shape }
}

spec fn is_last_of(previous: Object?, view: View, done: [Spot]) -> Bool {
  object = previous else return done.size == 0
  done.size > 0 and object.describes(view, done[done.size - 1])
}

// Whether the scan has passed these objects, and stands at `end`.
spec fn Scanner.has_scanned(self, done: [Spot], end: Int) -> Bool {
  opaque

  arrangement.has_header(@view())
    and is_chain(@view(), done, end)
    and @noted == mentioned(@view(), done)
    and (every spot in done { @noted.has(spot) })
    and @unreached == @count_noted() - done.size
}

proof fn scan_begins(scanner: Scanner, at: Int) {
  spec view = scanner.view()

  require arrangement.has_header(view), scanner.noted == [view.root()]
  require is_padding(view.message, 4 + view.shapes.identifier.size, at, true)
  require scanner.unreached == scanner.count_noted()

  claim scanner.has_scanned([], at)
}

proof fn scan_goes_on(
  earlier: Scanner,
  later: Scanner,
  after: Scanner,
  done: [Spot],
  spot: Spot,
  next: Int,
) {
  spec view = earlier.view()

  require earlier.has_scanned(done, spot.at), earlier.noted.has(spot)
  require later.follows_from(earlier, view.targets(spot)), after.reads_as(later)
  require after.noted == later.noted,
    after.shape_at == later.shape_at,
    after.unreached == later.unreached - 1
  require is_tidy(view, spot), arrangement.is_padded(view, spot, next)
  require done.size == 0 or object_at(view, spot).precedes(object_at(view, done[done.size - 1]))

  claim after.has_scanned(done + [spot], next)

  unfold earlier.has_scanned(done, spot.at)
  prove after.view() == view
}

// Objects at different positions, which have all been noted, account for that many notes.
proof fn notes_are_counted(shape_at: [u32], done: [Spot]) {
  spec left = shape_at.count(known => known != 0) - done.size

  require done.strictly_sorted((a, b) => a.at < b.at)
  require every spot in done {
    0 <= spot.at < 4 * shape_at.size and spot.at % 4 == 0 and shape_at[spot.at / 4] != 0
  }

  decreases shape_at.size

  claim left >= 0
  claim (left == 0) == every i, known in shape_at {
    known == 0 or any spot in done { spot.at == 4 * i }
  }

  spec last = shape_at.size - 1
  if last >= 0 {
    if done.size > 0 and done[done.size - 1].at == 4 * last {
      notes_are_counted(shape_at[..last], done[..done.size - 1])
    } else {
      notes_are_counted(shape_at[..last], done)
    }
  }
}

proof fn scan_ends(scanner: Scanner, done: [Spot]) {
  spec view = scanner.view()

  require scanner.is_sound(view.message.size), scanner.has_scanned(done, view.message.size)

  claim (scanner.unreached == 0) == arrangement.is_arranged(view, done)

  unfold scanner.has_scanned(done, view.message.size)
  prove every i in 1..done.size { done[i - 1].at < done[i].at } by {
    arrangement.chain_has(view, done, view.message.size, i - 1)
  }

  prove every spot in done { scanner.has_noted(spot) }
  notes_are_counted(scanner.shape_at, done)
  if scanner.unreached == 0 {
    prove every each in scanner.noted { done.has(each) } by {
      prove scanner.has_noted(each)
      prove any spot in done { spot.at == 4 * (each.at / 4) }
    }
  }
}
