// Works out the kind that each of a schema's types stands for.

import ../core/schema { Kind }
import ./names { Names, Type }
import ./place { SchemaError }
import ./syntax { Declaration }

pub type Types { pub readonly names: Names }

// Checks each declaration, apart from a table's fields.
pub fn Types.new(declarations: [Declaration]) -> Types fails SchemaError {
  names = Names.new(declarations)
  for each in declarations {
    check_members_differ(each)
    if each.body is not :table(_) { fail each.place.error("only tables are supported so far") }
  }

  Types { names }
}

fn check_members_differ(declaration: Declaration) fails SchemaError {
  members = match declaration.body {
    :table(fields) | :struct(fields) => fields.map(field => (field.name, field.place))
    :enum(source) => source.members.map(member => (member.name, member.place))
    :union(choices) => choices.map(choice => (choice.name[..], choice.target.place))
  }

  var seen = Set<Text>()
  for (name, place) in members {
    if seen.has(name) {
      fail place.error("{declaration.name}.{name} is declared twice")
    }

    seen.add(name)
  }
}

pub fn Types.kind(self, base: Type) -> Kind {
  match base {
    :built_in(kind) => kind
    :declared(id) => :table(@names.full_names[id])
  }
}
