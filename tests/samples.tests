// Random schemas and values. They draw on very few numbers and texts, so that parts are often
// equal or nearly so.

import onespelling { Field, IfAbsent, Kind, Table }
import random { Rng }
import ./model { Schema, Value, is_link, item_of, size_of }

const scalars: List<Kind> = [:bool, :i8, :u8, :i16, :u16, :i32, :u32, :i64, :u64, :f32, :f64]
const texts: List<Text> = ["", "a", "a\0", "b", "abcdefg", "abcdefgh", "abcdefgi"]

pub fn pick<T: Copy>(edit rng: Rng, choices: [T]) -> T { choices[rng.below(choices.size)] }

pub fn random_schema(edit rng: Rng) -> Schema {
  var names: List<Text> = ["A", "AB", "C"]
  rng.shuffle(edit names)
  tables = names.map(name => Table {
    name,
    fields: List.filled_by(
      rng.below(6) + Int(name == names[0]),
      _ => random_field(edit rng, names),
    ),
  })

  Schema { tables }
}

fn random_field(edit rng: Rng, names: [Text]) -> Field {
  kind = random_kind(edit rng, names, 2)

  // A table that required itself would have no values.
  if_absent: IfAbsent = if kind is not :table(_) and rng.below(8) == 0 { :refuse } else { :unset }
  Field { name: "x", kind, if_absent }
}

fn random_kind(edit rng: Rng, names: [Text], depth: Int) -> Kind {
  match rng.below(if depth == 0 { 6 } else { 10 }) {
    0..=1 => pick(edit rng, scalars)
    2..=3 => :text
    4..=5 => :table(pick(edit rng, names))
    else => :list(random_kind(edit rng, names, depth - 1))
  }
}

// Returns a meaning, as Schema.meaning does.
pub fn random_document(edit rng: Rng, schema: Schema) -> Value {
  schema.meaning(schema.root(), random_value(edit rng, schema, schema.root(), 4))
}

fn random_value(edit rng: Rng, schema: Schema, kind: Kind, depth: Int) -> Value {
  if kind is :text { return :bytes(copy pick(edit rng, texts).bytes) }
  if item_of(kind) is some(item) {
    count = if depth > 0 { rng.below(5) } else { 0 }
    return :items(List.filled_by(count, _ => random_value(edit rng, schema, item, depth - 1)))
  }

  if kind is :table(name) {
    var values = List<Value?>()
    for field in schema.fields(name) {
      is_present =
        field.if_absent is :refuse or (rng.below(4) > 0 and (depth > 0 or not is_link(field.kind)))
      values.push(
        if is_present { random_value(edit rng, schema, field.kind, depth - 1) } else { none }
      )
    }

    return :fields(values)
  }

  // This is 0, a small number, or one with only its top byte set, such as -0.0.
  var bytes = List.filled(size_of(kind), u8(0))
  bytes[pick(edit rng, [0, bytes.size - 1])] = pick(edit rng, [u8(0), 1, 2, 128])
  :bytes(bytes)
}
