// Makes one copy of each field's name that a comparison's places use, which they all share. They
// can't share the layout's own, since a layout that held a Frozen couldn't be a constant.

import ./shapes { ShapeId, Shapes }

// Fields of many tables may have one name, and so do a union's two slots. `by_slot` saves hashing a
// long name at each step of a path.
pub type SharedNames {
  pub readonly shapes: read Shapes,
  by_text: Map<Str, Frozen<Text>>,
  by_slot: Map<(ShapeId, Size), Frozen<Text>>,
}
  claim every text, name in @by_text { name.value == text }
  claim every key, name in @by_slot { is_name_of(@shapes, key.0, key.1, name.value) }

pub spec fn is_name_of(shapes: Shapes, shape: Int, slot: Int, name: Str) -> Bool {
  shapes.all.get(shape) is some(:table(source))
    and source.slots.get(slot) is some(member)
    and source.members[member].name == name
}

pub fn SharedNames.new(shapes: Shapes) -> SharedNames {
  SharedNames { shapes, by_text: Map(), by_slot: Map() }
}

pub fn SharedNames.of_slot(edit self, shape: ShapeId, slot: Size) -> Frozen<Text> {
  proved require @shapes.all.get(shape) is some(:table(source)) and slot < source.slots.size
  claim never panics
  claim identical(@shapes, old @shapes) and is_name_of(@shapes, shape, slot, result.value)

  if @by_slot.get((shape, slot)) is some(known) { return known }
  :table(source) = @shapes.all[shape] else panic("only a table has slots")
  text: Str = source.members[source.slots[slot]].name
  name = @by_text.get_or_insert_by(text, () => Frozen.of(text))
  @by_slot[(shape, slot)] = name
  name
}
