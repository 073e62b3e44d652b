// What the check looks for: objects that are each tidy, in order and without gaps. Only proofs use
// this. They show that a message has such an arrangement exactly when it's canonical.

part proofs/tidy_objects, proofs/tidy_tables, proofs/tidy_forms, proofs/arranged
part proofs/written_objects, proofs/written, proofs/compact

import ./absence { Absence }
import ./canonical {
  Cell, Form, Object, Packing, Part, Progress, form_of, has_source, is_listing, little_words,
  packing, parts_of, size_of, stacked,
}
import ./counting
import ./inline_type { InlineType }
import ./meaning { offset_of }
import ./shapes { Member, ShapeId, TableShape }
import ./stored { Outline, Spot, StoredTable, View, word_at }
import ./unordered { Collection }
import ./wire

// `spots` are in the message's order.
pub spec fn is_arranged(view: View, spots: [Spot]) -> Bool {
  has_header(view)
    and is_chain(view, spots, view.message.size)
    and Collection.set.equates(mentioned(view, spots), spots)
}

pub spec fn has_header(view: View) -> Bool {
  view.message.size < 1 << 31
    and view.message.size % 8 == 0
    and appears_at(view.message, view.shapes.identifier, 4)
    and can_follow(view.message, 0)
}

pub spec fn can_follow(message: [u8], link: Int) -> Bool {
  word_at(message, link) > 0 and link + word_at(message, link) + 4 <= message.size
}

// The root, and all that these objects link to.
pub spec fn mentioned(view: View, spots: [Spot]) -> [Spot] {
  opaque

  last = spots.last() else return [view.root()]
  mentioned(view, spots[..spots.size - 1]) + view.targets(last)
}

// Whether these objects fill the message from its header up to `end`.
pub spec fn is_chain(view: View, spots: [Spot], end: Int) -> Bool {
  opaque

  is_padding(view.message, 4 + view.shapes.identifier.size, start_of(spots, 0, end), true)
    and every i, spot in spots {
      is_tidy(view, spot)
        and is_padded(view, spot, start_of(spots, i + 1, end))
        and (i == 0 or object_at(view, spot).precedes(object_at(view, spots[i - 1])))
    }
}

pub spec fn start_of(spots: [Spot], index: Int, end: Int) -> Int {
  if 0 <= index < spots.size { spots[index].at } else { end }
}

pub spec fn is_padded(view: View, spot: Spot, next: Int) -> Bool {
  is_wide = view.outline(spot).is_wide
  end = content_end(view, spot) + Int(view.shape(spot) is :text)
  spot.at % 4 == 0
    and (not is_wide or spot.at % 8 == 4)
    and is_padding(view.message, end, next, is_wide)
}

pub spec fn is_padding(message: [u8], from: Int, to: Int, is_wide: Bool) -> Bool {
  0 <= from <= to <= message.size
    and to % 4 == 0
    and to - from < (if is_wide { 8 } else { 4 })
    and every at in from..to { message[at] == 0 }
}

pub spec fn outline_at(view: View, spot: Spot) -> Int {
  if view.shape(spot) is :vtable { spot.at } else { spot.at + 4 }
}

pub spec fn content_end(view: View, spot: Spot) -> Int {
  outline_at(view, spot) + view.outline(spot).size()
}

pub spec fn addresses(view: View, spots: [Spot]) -> [Int] {
  claim result.size == spots.size
  claim every i, spot in spots { result[i] == view.message.size - spot.at }

  spots.map(spot => view.message.size - spot.at)
}

// An object as the message spells it. This leaves out all that depends on values.
pub spec fn object_at(view: View, spot: Spot) -> Object {
  opaque

  outline = view.outline(spot)
  start = outline_at(view, spot)
  end = content_end(view, spot)
  Object {
    source: Part { shape: spot.shape, value: [] },
    form: Form {
      before: view.message.slice(start, start + outline.before) else [],
      after: view.message.slice(end - outline.after, end) else [],
      is_wide: outline.is_wide,
    },
    vtable: addresses(view, view.vtables(spot)),
    links: addresses(view, outline.links),
  }
}

// Whether an object is written in the canonical way, if all that it links to is.
pub spec fn is_tidy(view: View, spot: Spot) -> Bool {
  opaque

  message = view.message
  if not 0 <= spot.at <= message.size - 4 { return false }
  shape = view.shapes.all.get(spot.shape) else return false
  match shape {
    :vtable => meaning.vtable_at(message, spot.at) is not none
    :text => message.get(spot.at + 4 + word_at(message, spot.at)) == 0
    :values(collection, item) => {
      meaning.items_at(message, spot.at, item.size) is some(values)
        and values == item.plain_form(values)
        and collection.is_in_order(unordered.numbers_in(values, item.size))
    }
    :links(collection, item) => {
      count = word_at(message, spot.at)
      spot.at + 4 + 4 * count <= message.size
        and (every i in 0..count { can_follow(message, spot.at + 4 + 4 * i) })
        and collection.is_in_order(addresses(view, view.items(spot.at, item, count)))
    }
    :table(source) => is_tidy_table(view.table_at(spot.at), source.members)
  }
}

pub spec fn is_tidy_table(original: StoredTable, members: [Member]) -> Bool {
  outline = original.outline(members, members.size)
  vtable = wire.vtable_of(original.message, original.at)
  wire.has_vtable(original.message, original.at)
    and vtable > original.at
    and original.slots().size == 2 * outline.slot_count
    and original.message.load_le16(vtable + 2) == 4 + outline.size()
    and every i, member in members {
      is_tidy_field(original, member, original.outline(members, i))
    }
}

// `earlier` is the outline of the members that come before this one.
pub spec fn is_tidy_field(original: StoredTable, member: Member, earlier: Outline) -> Bool {
  opaque

  offset = original.offset(member)
  if meaning.field_value(member, original.slots(), original.body(), some([])) is none {
    return false
  }

  if offset == 0 { return true }
  offset == 4 + earlier.size() and match member.storage {
    :value(kind) => {
      original.body().slice(offset, offset + kind.size) is some(bytes)
        and bytes == kind.plain_form(bytes)
        and not meaning.is_default(member.absence, bytes)
    }
    :link(_) => {
      can_follow(original.message, original.at + offset)
        and looks_kept(original.message, original.link(member).at, member.absence)
    }
  }
}

// Whether the object at `at` differs from a default, as far as its start shows.
pub spec fn looks_kept(message: [u8], at: Int, absence: Absence) -> Bool {
  match absence {
    :unset | :refused => true
    :content(default) =>
      word_at(message, at) != default.size or not appears_at(message, default, at + 4)
    :empty_table => {
      wire.has_vtable(message, at) and message.load_le16(wire.vtable_of(message, at)) > 4
    }
  }
}

// Whether an object's bytes are at `at`, apart from its padding.
pub spec fn is_written_at(view: View, at: Int, object: Object) -> Bool {
  message = view.message
  shape = view.shapes.all.get(object.source.shape) else return false
  start = if shape is :vtable { at } else { at + 4 }
  links_at = start + object.form.before.size
  links_end = links_at + 4 * object.links.size
  end = links_end + object.form.after.size
  0 <= at <= message.size - 4
    and end <= message.size
    and message[start..links_at] == object.form.before
    and message[links_end..end] == object.form.after
    and (every i, address in object.links {
      links_at + 4 * i + word_at(message, links_at + 4 * i) == message.size - address
    })
    and object.vtable
      == (if shape is :table(_) { [message.size - wire.vtable_of(message, at)] } else { [] })
    and match shape {
      :vtable | :table(_) => true
      :text => word_at(message, at) == object.form.before.size and message.get(end) == 0
      :values(_, item) => word_at(message, at) == object.form.before.size / item.size
      :links(_, _) => word_at(message, at) == object.links.size
    }
}
