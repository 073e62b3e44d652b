// Writes a blueprint as a schema, with a random choice wherever the syntax leaves one.

import codec
import onespelling { Field, IfAbsent, Kind, Table }
import random { Rng }
import ./model { Blueprint, item_of }
import ./samples { pick }

const namespaces: List<Text> = ["", "N", "N.M", "O"]
const table_names: List<Text> = ["N.A", "N.M.A", "O.A", "B", "N.M.C"]
const spacings: List<Text> = [" ", "\n", "\r\n", "\t", "/**/", " /* ; \n // } */", "// a:int; /*\n"]

// Returns a random blueprint, without the names and defaults that a schema has no way to say.
pub fn sayable_blueprint(edit rng: Rng) -> Blueprint {
  blueprint = samples.random_blueprint(edit rng)
  var names = copy table_names, renames = Map<Text, Text>()
  rng.shuffle(edit names)
  for index, each in blueprint.tables { renames[each.name] = names[index] }

  var tables = copy blueprint.tables
  for edit each in tables {
    each.name = renames[each.name]
    for index in 0..each.fields.size {
      Field { kind, if_absent, .. } = each.fields[index]
      each.fields[index] = Field {
        name: "f{index}",
        kind: renamed(kind, renames),
        if_absent: match (if_absent, kind) {
          (:empty, :table(_) | :struct(_)) => :unset
          (:empty, :text) => :text("")
          else => if_absent
        },
      }
    }
  }

  Blueprint { ..blueprint, tables }
}

fn renamed(kind: Kind, renames: Map<Text, Text>) -> Kind {
  match kind {
    :table(name) => :table(renames[name])
    :union(names) => :union(names.map(name => renames[name]))
    :list(item) => :list(renamed(as_list(item), renames))
    :bag(item) => :bag(renamed(as_list(item), renames))
    :set(item) => :set(renamed(as_list(item), renames))
    else => kind
  }
}

// Only the outermost vector can be a bag or a set.
fn as_list(kind: Kind) -> Kind {
  if item_of(kind) is some(item) { :list(item) } else { kind }
}

// The main text includes a, which includes b, which includes a. Each has one space between tokens.
pub data Files { main: Text, includes: Map<Text, Text> }

pub fn write_schema(blueprint: Blueprint, seed: u64) -> Files {
  var writer = Writer { rng: random.new(seed), names: blueprint.tables.map(each => each.name) }
  for each in blueprint.tables { writer.table(each) }

  var files: List<List<Text>> = [[`include "a" ;`], [`include "b" ;`], [`include "a" ;`]]
  namespace = pick(edit writer.rng, namespaces)
  root = writer.reference(blueprint.tables[0].name, namespace)
  files[0].push("namespace {namespace} ; root_type {root} ;")
  if blueprint.identifier is some(text) { files[0].push("file_identifier '{text}' ;") }
  for declaration in writer.declarations { files[writer.rng.below(3)].push(declaration) }
  for edit file in files { writer.rng.shuffle(edit file) }

  [main, a, b] = files.map(file => file.join(" ")) else panic("there are three files")
  Files { main, includes: Map.of_pairs([("a", a), ("b", b)]) }
}

// Puts any spacing or comment between the tokens.
pub fn respaced(edit rng: Rng, text: Str) -> Text {
  text.words().map(token => token + pick(edit rng, spacings)).join("")
}

type Writer { rng: Rng, names: List<Text>, declarations: List<Text> = [] }

fn namespace_of(full_name: Str) -> Str { full_name[..full_name.find_last('.') else 0] }

fn Writer.declare(edit self, keyword: Str, full_name: Str, rest: Str) {
  name = full_name.split('.').last() else panic("a name has parts")
  @declarations.push("namespace {namespace_of(full_name)} ; {keyword} {name} {rest}")
}

fn Writer.new_name(edit self) -> Text {
  name: Text = "{pick(edit @rng, namespaces)}.X{@names.size}".trim_prefix(".")
  @names.push(name)
  name
}

// Returns any ending of the name that means this type, and no nearer one.
fn Writer.reference(edit self, full_name: Str, namespace: Str) -> Text {
  parts = full_name.split('.').list()
  endings = List.filled_by(parts.size, skipped => parts[skipped..].join("."))
  pick(edit @rng, endings.filter(ending => {
    visible = @names.filter(name => {
      ".{name}".strip_suffix(".{ending}") is some(outer) and ".{namespace}.".starts_with("{outer}.")
    })

    visible.max_by(name => name.size) == full_name
  }))
}

fn Writer.table(edit self, source: Table) {
  has_ids = @rng.chance(0.5)
  var fields = List.filled_by(source.fields.size, index => {
    id: Int? = if has_ids { model.slot_of(source.fields, index) } else { none }
    @field(source.fields[index], id, namespace_of(source.name))
  })

  if has_ids { @rng.shuffle(edit fields) }
  @declare("table", source.name, "\{ {fields.join(" ")} }")
}

fn Writer.field(edit self, field: Field, id: Int?, namespace: Str) -> Text {
  var attributes = List<Text>()
  if id is some(slot) { attributes.push("id : {slot}") }
  if field.kind is :bag(_) { attributes.push("bag") }
  if field.kind is :set(_) { attributes.push("set") }
  if @rng.chance(0.2) { attributes.push("priority : 1") }
  if field.if_absent is :refuse {
    attributes.push("required")
  } else if @rng.chance(0.2) {
    attributes.push(pick(edit @rng, ["deprecated", "required , deprecated"]))
  }

  @rng.shuffle(edit attributes)
  listed: Text = if attributes.is_empty() { "" } else { "( {attributes.join(" , ")} )" }
  if field.if_absent is :int(value) and @rng.chance(0.3) {
    name = @new_name()
    @declare("enum", name, ": {@type(field.kind, "")} \{ Other = 9 , Below = {value} , Above }")
    return "{field.name} : {@reference(name, namespace)} = Below {listed} ;"
  }

  "{field.name} : {@type(field.kind, namespace)} {@default(field)} {listed} ;"
}

fn Writer.default(edit self, field: Field) -> Text {
  is_zero =
    field.if_absent is :bool(false) | :int(0) or field.if_absent is :float(x) and x.bits() == 0
  if is_zero and @rng.chance(0.5) { return "" }
  match field.if_absent {
    :unset if not model.is_link(field.kind) and field.kind is not :struct(_) => "= null"
    :unset | :refuse => ""
    :bool(flag) => "= {flag}"
    :int(value) =>
      "= {if value < 0 { "-" } else { "+" }} {pick(edit @rng, ["", "0x"])}{value.abs()}"
    :float(value) => "= {if value.bits() >= 1 << 63 { "-" } else { "" }}{value.abs()}"
    :text(text) => "= '{text.bytes.map(byte => "\\x{codec.hex([byte])}").join("")}'"
    :empty => "= [ ]"
  }
}

fn Writer.type(edit self, kind: Kind, namespace: Str) -> Text {
  spellings: List<Text> = match kind {
    :bool => ["bool"]
    :i8 => ["byte", "int8"]
    :u8 => ["ubyte", "uint8"]
    :i16 => ["short", "int16"]
    :u16 => ["ushort", "uint16"]
    :i32 => ["int", "int32"]
    :u32 => ["uint", "uint32"]
    :i64 => ["long", "int64"]
    :u64 => ["ulong", "uint64"]
    :f32 => ["float", "float32"]
    :f64 => ["double", "float64"]
    :text => ["string"]
    :list(item) | :bag(item) | :set(item) => ["[ {@type(item, namespace)} ]"]
    :table(name) => [@reference(name, namespace)]
    :struct(members) => [@reference(@struct(members), namespace)]
    :union(tables) => [@reference(@union(tables), namespace)]
  }

  pick(edit @rng, spellings)
}

fn Writer.struct(edit self, members: [Kind]) -> Text {
  name = @new_name()
  var body = "", start = 0
  while start < members.size {
    var count = 1
    while members.get(start + count) == members[start] and @rng.chance(0.9) { count += 1 }
    item = @type(members[start], namespace_of(name))
    body.add(
      "m{start} : {if count > 1 or @rng.chance(0.2) { "[ {item} : {count} ]" } else { item }} ; "
    )
    start += count
  }

  @declare("struct", name, "\{ {body}}")
  name
}

fn Writer.union(edit self, tables: [Text]) -> Text {
  name = @new_name()
  choices = List.filled_by(tables.size, index => {
    alias: Text = if index > 0 or @rng.chance(0.5) { "C{index} :" } else { "" }
    tag: Text = if @rng.chance(0.3) { "= {index + 1}" } else { "" }
    "{alias} {@reference(tables[index], namespace_of(name))} {tag}"
  })

  @declare("union", name, "\{ {choices.join(" , ")} }")
  name
}
