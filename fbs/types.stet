// Works out the kind that each of a schema's types stands for.

import ../core/description { Kind }
import ./enums { Enum }
import ./expansion { Expansion }
import ./names { Names, Type, TypeId }
import ./location { SchemaError }
import ./structs { Measured }
import ./syntax { Choice, Declaration }

pub type Types {
  pub readonly names: Names,
  enums: Map<TypeId, Enum>,
  unions: Map<TypeId, List<Text>>,
  structs: Map<TypeId, Frozen<Measured>>,
  keyed: Set<TypeId>,
}

// Checks each declaration, apart from a table's fields.
pub fn Types.new(declarations: [Declaration], edit expansion: Expansion) -> Types
    fails SchemaError {
  names = Names.new(declarations, edit expansion)
  var enums = Map<TypeId, Enum>(), unions = Map<TypeId, List<Text>>(), keyed = Set<TypeId>()
  for id, each in declarations {
    check_members_differ(each)
    match each.body {
      :table(fields) | :struct(fields) => {
        if fields.any(field => field.attributes.is_key) { keyed.add(id) }
      }
      :enum(source) => enums[id] = Enum.new(source)
      :union(choices) => unions[id] = tables_of(choices, names, edit expansion)
    }
  }

  Types { structs: structs.measure_all(names, enums, edit expansion), names, enums, unions, keyed }
}

fn check_members_differ(declaration: Declaration) fails SchemaError {
  members = match declaration.body {
    :table(fields) | :struct(fields) => fields.map(field => (field.name, field.location))
    :enum(source) => source.members.map(member => (member.name, member.location))
    :union(choices) => choices.map(choice => (choice.name[..], choice.target.location))
  }

  var seen = Set<Text>()
  for (name, location) in members {
    if seen.has(name) {
      fail location.error("{declaration.name}.{name} is declared twice")
    }

    seen.add(name)
  }
}

// Returns the full names of a union's tables, in the order of their tags.
fn tables_of(choices: [Choice], names: Names, edit expansion: Expansion) -> List<Text>
    fails SchemaError {
  var tables = List<Text>()
  for index, choice in choices {
    location = choice.target.location
    if index >= 255 { fail location.error("a union can't have over 255 choices") }
    if choice.tag is some(tag) and tag.integer() != index + 1 {
      fail location.error("the tag of {choice.name} has to be {index + 1}")
    }

    tables.push(names.find_table(choice.target, edit expansion))
  }

  tables
}

pub fn Types.kind(self, base: Type) -> Kind {
  match base {
    :built_in(kind) => kind
    :declared(id) if @enums.get(id) is some(found) => found.kind
    :declared(id) if @unions.get(id) is some(tables) => :union(tables)
    :declared(id) if @structs.get(id) is some(found) => found.kind()
    :declared(id) => :table(@names.full_names[id])
  }
}

// Returns how many kinds there are in the one that `kind` gives, and the bytes of the names in it.
pub fn Types.extent(self, base: Type) -> (Int, Int) {
  :declared(id) = base else return (1, 0)
  if @enums.has(id) { return (1, 0) }
  if @unions.get(id) is some(tables) { return (1 + tables.size, tables.sum(name => name.size)) }
  if @structs.get(id) is some(found) { return (found.kinds, 0) }
  (1, @names.full_names[id].size)
}

pub fn Types.has_key(self, base: Type) -> Bool { base is :declared(id) and @keyed.has(id) }

pub fn Types.enum(self, base: Type) -> read Enum? {
  :declared(id) = base else return none
  @enums.get(id)
}
