// Finds where two values differ, by README.md's rules. It expands all sharing, and calls nothing of
// the package's.

import onespelling { Field, Kind }
import ./model { Blueprint, Value }

// Takes two meanings, as Blueprint.meaning gives them, and returns the paths of all their places.
pub fn plain_places(blueprint: Blueprint, a: Value, b: Value) -> List<Text> {
  in_values(blueprint, blueprint.tables[0].name, blueprint.root(), a, b)
}

fn in_values(blueprint: Blueprint, path: Str, kind: Kind, a: Value, b: Value) -> List<Text> {
  var paths = List<Text>()
  match (kind, a, b) {
    (:table(name), :fields(first), :fields(second)) => for index, field in blueprint.fields(name) {
      paths += in_fields(blueprint, "{path}.{field.name}", field, first[index], second[index])
    }
    (:list(item), :items(first), :items(second)) => {
      shared = min(first.size, second.size)
      for index in 0..shared {
        paths += in_values(blueprint, "{path}[{index}]", item, first[index], second[index])
      }

      if first.size != second.size { paths.push("{path}[{shared}]") }
    }
    (:union(names), :choice(tag, first), :choice(other_tag, second)) if tag == other_tag => {
      paths = in_values(blueprint, path, :table(names[tag - 1]), first, second)
    }
    else => if a != b { paths.push(path) }
  }

  paths
}

fn in_fields(blueprint: Blueprint, path: Str, field: Field, a: Value?, b: Value?) -> List<Text> {
  if a is none and b is none { return [] }
  first = a else blueprint.default_of(field) else return [path]
  second = b else blueprint.default_of(field) else return [path]
  in_values(blueprint, path, field.kind, first, second)
}
