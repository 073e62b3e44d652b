// Makes a layout's parts from the text of a FlatBuffers schema.

import ../core/description { LayoutError, Table }
import ../core/shapes { Shapes }
import ./expansion { Expansion }
import ./folders { PassedFiles, main_folder }
import ./location { Location, SchemaError }
import ./names { Names }
import ./parser
import ./syntax { Declaration, File }
import ./tables { table_of }
import ./types { Types }

// `shapes` is what the other three compile to.
pub data Loaded { root: Text, tables: List<Table>, identifier: Text?, shapes: Shapes }

const first_line = Location { file: none, line: 1 }

pub fn load(text: Str, includes: Map<Text, Text>, limit: Size) -> Loaded fails SchemaError {
  main = parser.parse(none, text)
  declarations = all_declarations(main, PassedFiles.new(includes, text))
  var expansion = Expansion.new(limit)
  types = Types.new(declarations, edit expansion)
  names = types.names

  var tables = List<Table>()
  for id, each in names.declarations {
    if each.body is :table(fields) {
      tables.push(table_of(names.full_names[id], fields, types, edit expansion))
    }
  }

  root = root_of(main, names, edit expansion)
  identifier = identifier_of(main)
  compiled = shapes.compile(root, tables, identifier) catch error {
    fail (location_of(error, main, names) else first_line).error("{error}")
  }

  Loaded { root, tables, identifier, shapes: compiled }
}

// Returns the declarations of the main file, and of each one that it leads to.
fn all_declarations(main: File, take files: PassedFiles) -> List<Declaration> fails SchemaError {
  var declarations = copy main.declarations
  var wanted = main.includes.map(include => (main_folder, include))
  while wanted.pop() is some((folder, include)) {
    decreases (files.unread.size, wanted.size)

    path = files.find(folder, include.text)
      else fail include.location.error("there's no file named {include.text}")
    passed = files.take_unread(path) else continue
    file = parser.parse(passed.name, passed.text)
    own_folder = files.folder_of(passed)
    declarations.append(take file.declarations)
    for each in take file.includes { wanted.push((own_folder, each)) }
  }

  declarations
}

// If the last root or identifier won, the order of the declarations would change the bytes.
fn root_of(main: File, names: Names, edit expansion: Expansion) -> Text fails SchemaError {
  first = main.roots.first() else fail first_line.error("there's no root_type")
  root = names.find_table(first, edit expansion)
  for other in main.roots[1..] {
    if names.find_table(other, edit expansion) != root {
      fail other.location.error("the root is already {root}")
    }
  }

  root
}

fn identifier_of(main: File) -> Text? fails SchemaError {
  first = try main.identifiers.first()
  if main.identifiers.first_where(each => each.text != first.text) is some(other) {
    fail other.location.error("the identifier is already {first.text}")
  }

  first.text
}

// Returns where the schema declares what the error names.
fn location_of(error: LayoutError, main: File, names: Names) -> Location? {
  match error {
    :bad_identifier(_) => main.identifiers.first()?.location
    :unknown_table(name) | :duplicate_table(name) | :table_too_large(name) =>
      names.declaration(name)?.location
    :too_deep(name) | :bad_default(name) | :bad_struct(name) | :bad_union(name) => {
      (owner, field) = name.cut_last('.')
      :table(fields) = (try names.declaration(owner)).body else return none
      fields.first_where(each => each.name == field)?.location
    }
  }
}
