// Finds the type that a name in a schema refers to.

import ../core/description { Kind }
import ./expansion { Expansion }
import ./location { Location, SchemaError }
import ./syntax { Declaration, Reference }

// A position among the declarations.
pub type TypeId = Size

pub type Type = built_in(Kind) | declared(TypeId)

pub type Names {
  pub readonly declarations: [Declaration],
  pub readonly full_names: List<Text>,
  ids: Map<Text, TypeId>,
}

pub fn Names.new(declarations: [Declaration], edit expansion: Expansion) -> Names
    fails SchemaError {
  var full_names = List<Text>(), ids = Map<Text, TypeId>()
  for id, each in declarations {
    name = qualified(each.namespace, each.name, each.location, edit expansion)
    if ids.has(name) {
      fail each.location.error("the type {name} is declared twice")
    }

    ids[name] = id
    full_names.push(name)
  }

  Names { declarations, full_names, ids }
}

// Looks in the reference's own namespace, and then in each one around that.
pub fn Names.find(self, reference: Reference, edit expansion: Expansion) -> Type fails SchemaError {
  if built_in(reference.name) is some(kind) { return :built_in(kind) }

  var namespace: Str = reference.namespace
  loop {
    name = qualified(namespace, reference.name, reference.location, edit expansion)
    if @ids.get(name) is some(id) { return :declared(id) }
    if namespace.is_empty() {
      fail reference.location.error("there's no type named {reference.name}")
    }

    namespace = namespace[..namespace.find_last('.') else 0]
  }
}

// Returns the full name of a type that has to be a table.
pub fn Names.find_table(self, reference: Reference, edit expansion: Expansion) -> Text
    fails SchemaError {
  if @find(reference, edit expansion) is :declared(id) and @declarations[id].body is :table(_) {
    return @full_names[id]
  }

  fail reference.location.error("{reference.name} isn't a table")
}

pub fn Names.declaration(self, full_name: Str) -> read Declaration? {
  @declarations[try @ids.get(full_name)]
}

fn qualified(namespace: Str, name: Str, location: Location, edit expansion: Expansion) -> Text
    fails SchemaError {
  full_name: Text = if namespace.is_empty() { name } else { "{namespace}.{name}" }
  expansion.add(location, name_bytes: full_name.size)
  full_name
}

pub table built_in(name: Str) -> Kind? {
  "bool"                => :bool
  "byte" or "int8"      => :i8
  "ubyte" or "uint8"    => :u8
  "short" or "int16"    => :i16
  "ushort" or "uint16"  => :u16
  "int" or "int32"      => :i32
  "uint" or "uint32"    => :u32
  "long" or "int64"     => :i64
  "ulong" or "uint64"   => :u64
  "float" or "float32"  => :f32
  "double" or "float64" => :f64
  "string"              => :text
  else                  => none
}
