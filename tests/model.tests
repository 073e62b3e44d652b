// What a message means: a tree of values. This follows FORMAT.md, and calls nothing of the
// package's.

import codec
import onespelling { Field, Kind, Table }

// `bytes` is a text, or a value that's stored in place. `choice` is a union's tag and table.
pub type Value = bytes(List<u8>) | items(List<Value>) | fields(List<Value?>) | choice(u8, Value)

// What a layout is made from. The first table is the root.
pub data Blueprint { tables: List<Table>, identifier: Text? = none }

pub fn Blueprint.root(self) -> Kind { :table(@tables[0].name) }

pub fn Blueprint.fields(self, name: Str) -> [Field] {
  (@tables.first_where(each => each.name == name) else panic("no such table")).fields
}

// Returns the slot of a field's value. A union's tag is in the slot before.
pub fn slot_of(fields: [Field], index: Int) -> Int {
  index + fields[..index + 1].count(field => field.kind is :union(_))
}

// Returns what each slot holds for a field that has this value.
pub fn slots_for(fields: [Field], index: Int, value: Value) -> List<(Int, Kind, Value)> {
  slot = slot_of(fields, index)
  match (fields[index].kind, value) {
    (:union(names), :choice(tag, chosen)) => {
      [(slot - 1, :u8, :bytes([tag])), (slot, :table(names[tag - 1]), chosen)]
    }
    else => [(slot, fields[index].kind, value)]
  }
}

pub fn is_link(kind: Kind) -> Bool {
  kind is :text | :table(_) | :union(_) or item_of(kind) is not none
}

pub fn size_of(kind: Kind) -> Int {
  match kind {
    :bool | :i8 | :u8 => 1
    :i16 | :u16 => 2
    :i64 | :u64 | :f64 => 8
    :struct(members) => {
      last = members.size - 1
      (offset_of(members, last) + size_of(members[last])).round_up(alignment_of(kind))
    }
    else => 4
  }
}

pub fn alignment_of(kind: Kind) -> Int {
  :struct(members) = kind else return size_of(kind)
  members.map(member => alignment_of(member)).max() else panic("a struct has members")
}

fn offset_of(members: [Kind], index: Int) -> Int {
  if index == 0 { return 0 }
  end = offset_of(members, index - 1) + size_of(members[index - 1])
  end.round_up(alignment_of(members[index]))
}

// Returns the offset and kind of each bool and number in a value that's stored in place.
pub fn scalars_of(kind: Kind) -> List<(Int, Kind)> {
  :struct(members) = kind else return [(0, kind)]
  List
    .filled_by(members.size, index => {
      scalars_of(members[index]).map(((at, scalar)) => (offset_of(members, index) + at, scalar))
    })
    .flatten()
}

// Returns a value in place with its padding as 0 and each true bool as 1.
fn plain_bytes(kind: Kind, bytes: [u8]) -> List<u8> {
  var plain = List.filled(bytes.size, u8(0))
  for (at, scalar) in scalars_of(kind) {
    for index in at..at + size_of(scalar) { plain[index] = bytes[index] }
    if scalar is :bool and bytes[at] != 0 { plain[at] = 1 }
  }

  plain
}

pub fn item_of(kind: Kind) -> Kind? {
  match kind {
    :list(item) | :bag(item) | :set(item) => item
    else => none
  }
}

// Returns a tree that's `==` to another exactly when their values are equal.
pub fn Blueprint.meaning(self, kind: Kind, value: Value) -> Value {
  match (kind, value) {
    (_, :bytes(bytes)) if not is_link(kind) => :bytes(plain_bytes(kind, bytes))
    (:list(item), :items(items)) => :items(items.map(each => @meaning(item, each)))
    (:bag(item), :items(items)) => :items(@sorted_meanings(item, items))
    (:set(item), :items(items)) => {
      var meanings = @sorted_meanings(item, items)
      meanings.dedup()
      :items(meanings)
    }
    (:union(names), :choice(tag, chosen)) => :choice(tag, @meaning(:table(names[tag - 1]), chosen))
    (:table(name), :fields(values)) => :fields(List.filled_by(values.size, index => {
      @field_meaning(@fields(name)[index], try values[index])
    }))
    else => value
  }
}

// Any order will do here, and this one has nothing to do with the canonical form's.
fn Blueprint.sorted_meanings(self, kind: Kind, items: [Value]) -> List<Value> {
  items.map(item => @meaning(kind, item)).sorted_by(meaning => printed(meaning))
}

fn printed(value: Value?) -> Text {
  present = value else return "-"
  match present {
    :bytes(bytes) => "<{codec.hex(bytes)}>"
    :choice(tag, chosen) => "{tag}:{printed(chosen)}"
    :items(items) => "({items.map(item => printed(item)).join(",")})"
    :fields(values) => "({values.map(each => printed(each)).join(",")})"
  }
}

// A field that holds its default means the same as an absent one.
fn Blueprint.field_meaning(self, field: Field, value: Value) -> Value? {
  meaning = @meaning(field.kind, value)
  if @default_of(field) == meaning { none } else { meaning }
}

pub fn Blueprint.default_of(self, field: Field) -> Value? {
  match (field.if_absent, field.kind) {
    (:unset | :refuse, _) => none
    (:bool(flag), _) => :bytes([u8(Int(flag))])
    (:int(number), _) =>
      :bytes(List.filled_by(size_of(field.kind), at => u8.wrap(number >> (8 * at))))
    (:float(number), :f32) => :bytes(F32(number).bits().le_bytes().list())
    (:float(number), _) => :bytes(number.bits().le_bytes().list())
    (:text(text), _) => :bytes(copy text.bytes)
    (:empty, :struct(_)) => :bytes(List.filled(size_of(field.kind), u8(0)))
    (:empty, :text) => :bytes([])
    (:empty, :table(name)) => :fields(List<Value?>.filled(@fields(name).size, none))
    (:empty, _) => :items([])
  }
}
