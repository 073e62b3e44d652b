// Random blueprints and values. They draw on very few numbers and texts, so that parts are often
// equal or nearly so.

import onespelling { Field, IfAbsent, Kind, Table }
import random { Rng }
import ./model { Blueprint, Value, is_link, item_of, size_of }

const scalars: List<Kind> = [:bool, :i8, :u8, :i16, :u16, :i32, :u32, :i64, :u64, :f32, :f64]
const texts: List<Text> = ["", "a", "a\0", "b", "abcdefg", "abcdefgh", "abcdefgi"]

// Sorting these without regard to case, or without the bracket after them, gives another order.
const table_names: List<Text> = ["A", "AB", "A B", "a", "b", "é", "x".repeat(40), "x".repeat(41)]

pub fn pick<T: Copy>(edit rng: Rng, choices: [T]) -> T { choices[rng.below(choices.size)] }

pub fn random_blueprint(edit rng: Rng) -> Blueprint {
  var names = copy table_names
  rng.shuffle(edit names)
  names.truncate(2)
  names.push("C")
  rng.shuffle(edit names)
  tables = names.map(name => {
    count = rng.below(6) + Int(name == names[0])
    Table { name, fields: List.filled_by(count, _ => random_field(edit rng, names, name)) }
  })

  Blueprint {
    tables,
    identifier: if rng.chance(0.3) { pick(edit rng, ["DEED", "dés"]) } else { none },
  }
}

// Returns a blueprint in which one table has lost its last fields, and may have another in their
// place or instead of an earlier one.
pub fn changed_blueprint(edit rng: Rng, blueprint: Blueprint) -> Blueprint {
  names = blueprint.tables.map(each => each.name)
  var tables = copy blueprint.tables
  edit changed = tables[rng.below(tables.size)]
  changed.fields.truncate(max(0, changed.fields.size - rng.below(3)))
  field = random_field(edit rng, names, changed.name)
  if edit changed.fields.get(rng.below(8)) is some(earlier) {
    earlier = field
  } else if rng.chance(0.5) {
    changed.fields.push(field)
  }

  Blueprint { ..blueprint, tables }
}

// Only the table C has required fields, so that the others can be empty. None of them can be a C,
// since a table that required itself would have no values.
fn random_field(edit rng: Rng, names: [Text], owner: Str) -> Field {
  if rng.below(8) == 0 {
    is_required = owner == "C" and rng.chance(0.3)
    allowed = names.filter(name => not is_required or name != "C")
    choices = List.filled_by(pick(edit rng, [1, 2, 2, 3, 255]), _ => pick(edit rng, allowed))
    return Field {
      name: "x",
      kind: :union(choices),
      if_absent: if is_required { :refuse } else { :unset },
    }
  }

  kind = random_kind(edit rng, names, 2)
  if rng.below(3) == 0 { return Field { name: "x", kind } }

  is_rare = rng.below(3) == 0
  if_absent: IfAbsent = match kind {
    :table(name) => if name == "C" { :unset } else { :empty }
    _ if owner == "C" and is_rare => :refuse
    :bool => :bool(rng.chance(0.5))
    :f32 | :f64 => :float(pick(edit rng, [0.0, -0.0, 1.5]))
    :i8 | :i16 | :i32 | :i64 => :int(rng.between(-1, 1))
    :u8 | :u16 | :u32 | :u64 => :int(rng.below(3))
    :text if is_rare => :text(pick(edit rng, texts))
    else => :empty
  }

  Field { name: "x", kind, if_absent }
}

fn random_kind(edit rng: Rng, names: [Text], depth: Int) -> Kind {
  match rng.below(if depth == 0 { 6 } else { 12 }) {
    0..=1 => random_inline_kind(edit rng, 2)
    2..=3 => :text
    4..=5 => :table(pick(edit rng, names))
    6..=7 => :list(random_kind(edit rng, names, depth - 1))
    8..=9 => :bag(random_kind(edit rng, names, depth - 1))
    else => :set(random_kind(edit rng, names, depth - 1))
  }
}

fn random_inline_kind(edit rng: Rng, depth: Int) -> Kind {
  if depth == 0 or rng.chance(0.7) { return pick(edit rng, scalars) }

  // This takes the fields after it past the offsets that fit in a byte.
  if rng.chance(0.05) { return :struct(List.filled(32, Kind.u64)) }
  :struct(List.filled_by(rng.between(1, 4), _ => random_inline_kind(edit rng, depth - 1)))
}

// Returns a meaning, as Blueprint.meaning does.
pub fn random_document(edit rng: Rng, blueprint: Blueprint) -> Value {
  blueprint.meaning(blueprint.root(), random_value(edit rng, blueprint, blueprint.root(), 4))
}

// Returns a meaning that keeps much of this one, with changes at any depth.
pub fn changed_document(edit rng: Rng, blueprint: Blueprint, value: Value) -> Value {
  rate = pick(edit rng, [0.03, 0.1, 0.3])
  blueprint.meaning(
    blueprint.root(),
    changed_value(edit rng, blueprint, blueprint.root(), value, rate),
  )
}

fn changed_value(
  edit rng: Rng,
  blueprint: Blueprint,
  kind: Kind,
  value: Value,
  rate: F64,
) -> Value {
  if rng.chance(rate) { return random_value(edit rng, blueprint, kind, 2) }

  match (kind, value) {
    (:list(item) | :bag(item) | :set(item), :items(items)) => {
      var changed = items.map(each => changed_value(edit rng, blueprint, item, each, rate))
      if rng.chance(rate) { changed.truncate(rng.below(4)) }
      :items(changed)
    }
    (:union(names), :choice(tag, chosen)) => {
      :choice(tag, changed_value(edit rng, blueprint, :table(names[tag - 1]), chosen, rate))
    }
    (:table(name), :fields(values)) => :fields(List.filled_by(values.size, index => {
      field = blueprint.fields(name)[index]
      if field.if_absent is not :refuse and rng.chance(rate) { return none }
      some(changed_value(edit rng, blueprint, field.kind, try values[index], rate))
    }))
    else => value
  }
}

fn random_value(edit rng: Rng, blueprint: Blueprint, kind: Kind, depth: Int) -> Value {
  if kind is :text {
    // A long prefix takes a sort through its blocks, and a size past one byte.
    prefix = if rng.chance(0.05) { "x".repeat(252) } else { "" }
    return :bytes((prefix + pick(edit rng, texts)).into_bytes())
  }

  if item_of(kind) is some(item) {
    count = if depth > 0 { rng.below(5) } else { 0 }
    return :items(List.filled_by(count, _ => random_value(edit rng, blueprint, item, depth - 1)))
  }

  if kind is :union(names) {
    index = rng.below(names.size)
    return :choice(u8(index + 1), random_value(edit rng, blueprint, :table(names[index]), depth))
  }

  if kind is :table(name) {
    var values = List<Value?>()
    for field in blueprint.fields(name) {
      is_present =
        field.if_absent is :refuse or (rng.below(4) > 0 and (depth > 0 or not is_link(field.kind)))
      values.push(
        if is_present { random_value(edit rng, blueprint, field.kind, depth - 1) } else { none }
      )
    }

    return :fields(values)
  }

  // At most one byte is set, which often gives a small number or one such as -0.0.
  var bytes = List.filled(size_of(kind), u8(0))
  anywhere = rng.below(bytes.size)
  bytes[pick(edit rng, [0, anywhere, bytes.size - 1])] = pick(edit rng, [u8(0), 1, 2, 128])
  :bytes(bytes)
}
