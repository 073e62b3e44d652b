// Works out the kind that each of a schema's types stands for.

import ../core/description { Kind, max_choices }
import ./enums { Enum }
import ./expansion { Expansion }
import ./location { SchemaError }
import ./names { Names, Type, TypeId }
import ./structs { Measured }
import ./syntax { Choice, Declaration }

pub type Types {
  pub readonly names: Names,
  enums: Map<TypeId, Enum>,
  unions: Map<TypeId, List<Text>>,
  structs: Map<TypeId, Frozen<Measured>>,
  keyed: Set<TypeId>,
}

// Checks each declaration, apart from a table's fields.
pub fn Types.new(declarations: [Declaration], edit expansion: Expansion) -> Types
    fails SchemaError {
  names = Names.new(declarations, edit expansion)
  var enums = Map<TypeId, Enum>(), unions = Map<TypeId, List<Text>>(), keyed = Set<TypeId>()
  for id, each in declarations {
    check_members_differ(each)
    match each.body {
      :table(fields) | :struct(fields) => {
        if fields.any(field => field.attributes.is_key) { keyed.add(id) }
      }
      :enum(source) => enums[id] = Enum.new(source)
      :union(choices) => unions[id] = tables_of(choices, names, edit expansion)
    }
  }

  Types { structs: structs.measure_all(names, enums, edit expansion), names, enums, unions, keyed }
}

fn check_members_differ(declaration: Declaration) fails SchemaError {
  members = match declaration.body {
    :table(fields) | :struct(fields) => fields.map(field => (field.name, field.location))
    :enum(source) => source.members.map(member => (member.name, member.location))
    :union(choices) => choices.map(choice => (choice.name[..], choice.target.location))
  }

  var seen = Set<Text>()
  for (name, location) in members {
    if seen.has(name) {
      fail location.error("{declaration.name}.{name} is declared twice")
    }

    seen.add(name)
  }
}

// Returns the full names of a union's tables, in the order of their tags.
fn tables_of(choices: [Choice], names: Names, edit expansion: Expansion) -> List<Text>
    fails SchemaError {
  var tables = List<Text>()
  for index, choice in choices {
    location = choice.target.location
    if index >= max_choices {
      fail location.error("a union can't have over {max_choices} choices")
    }

    if choice.tag is some(tag) and tag.integer() != index + 1 {
      fail location.error("the tag of {choice.name} has to be {index + 1}")
    }

    tables.push(names.find_table(choice.target, edit expansion))
  }

  tables
}

pub fn Types.has_key(self, base: Type) -> Bool { base is :declared(id) and @keyed.has(id) }

// What a type is, as much as a table's field needs to know. Tables are given by their full names.
pub type Definition =
  | built_in(Kind)
  | enum(read Enum)
  | union([Text])
  | struct(read Measured)
  | table(Str)

pub fn Types.definition(self, base: Type) -> Definition {
  match base {
    :built_in(kind) => :built_in(kind)
    :declared(id) if @enums.get(id) is some(found) => :enum(found)
    :declared(id) if @unions.get(id) is some(tables) => :union(tables)
    :declared(id) if @structs.get(id) is some(found) => :struct(found.value)
    :declared(id) => :table(@names.full_names[id])
  }
}

pub fn Definition.kind(self) -> Kind {
  match self {
    :built_in(kind) => kind
    :enum(found) => found.kind
    :union(tables) => :union(tables)
    :struct(found) => found.kind()
    :table(name) => :table(name)
  }
}

// Returns how many kinds there are in the one that `kind` gives, and the bytes of the names in it.
// This is cheap, so it can be charged to the limit before a large kind is written out.
pub fn Definition.extent(self) -> (Int, Int) {
  match self {
    :built_in(_) | :enum(_) => (1, 0)
    :union(tables) => (1 + tables.size, tables.sum(name => name.size))
    :struct(found) => (found.kinds, 0)
    :table(name) => (1, name.size)
  }
}

pub fn Definition.as_enum(self) -> read Enum? {
  :enum(found) = self else return none
  found
}
