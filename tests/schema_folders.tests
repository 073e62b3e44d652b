// Random schemas that are kept in folders, where many files have the same name.

import onespelling { Schema, SchemaError }
import random { Rng }
import ./samples { pick }

// The main text is in the first. The last two are outside its folder.
const folders: List<List<Text>> = [[], ["a"], ["b"], ["a", "a"], ["a", "b"], [".."], ["..", "c"]]

// Returns a way from one folder to a file, as a person might write it. It may go higher than it has
// to, and into other folders and out again.
fn route(edit rng: Rng, from: [Text], to: [Text]) -> Text {
  var shared = 0
  while shared < from.size and from[shared] == to[shared] { shared += 1 }
  if shared > 0 and from[shared - 1] != ".." and rng.chance(0.3) { shared -= 1 }

  parts = List.filled(from.size - shared, "..") + to[shared..]
  parts.map(part => pick(edit rng, ["", "", "./", "a/../", "x/y/./../../"]) + part).join("/")
}

test "a schema in folders gives what its files' declarations would in one text" (seed: u64) {
  var rng = random.new(seed)
  var paths = folders.flat_map(folder => [folder + ["types.fbs"], folder + ["all.fbs"]])
  rng.shuffle(edit paths)
  paths.insert(0, ["main.fbs"])

  // Each file has a table, with a field for the table of each file that it includes.
  var includes = Map<Text, Text>(), declarations = List<Text>(), targets = List<List<Int>>()
  for number, path in paths {
    folder = path[..path.size - 1]

    // A file outside the main folder can't name that, so it only includes others outside.
    chosen = List
      .filled_by(rng.between(1, 3), _ => rng.below(paths.size))
      .filter(other => path[0] != ".." or paths[other][0] == "..")
    fields = List.filled_by(chosen.size, index => "f{index}:T{chosen[index]};").join(" ")
    lines = chosen.map(other => "include '{route(edit rng, folder, paths[other])}';").join(" ")
    declarations.push("table T{number} \{ {fields} } root_type T0;")
    includes[path.join("/")] = "{lines} {declarations[number]}"
    targets.push(chosen)
  }

  var reached: List<Int> = [0]
  for _ in paths {
    for number in reached.flat_map(each => targets[each]) { reached.push_unique(number) }
  }

  expected = Schema.parse(reached.map(number => declarations[number]).join(" ")).tables
  found = Schema.parse(includes["main.fbs"], includes).tables
  expect found.sorted_by(each => each.name[..]) == expected.sorted_by(each => each.name[..])
}

// README.md's rule for joining a file's folder to an include.
fn plain_join(file: Str, include: Str) -> Text? {
  var kept = List<Str>()
  for part in file.split('/').list()[..file.count("/")] + include.split('/').list() {
    if part == ".." and kept.last() is some(last) and last != ".." and last != "" {
      _ = kept.pop()
    } else if part != "." {
      kept.push(part)
    }
  }

  if kept.is_empty() { none } else { kept.join("/") }
}

fn odd_path(edit rng: Rng) -> Text {
  parts: List<Text> = ["a", "a", "é", ".", "..", "..", "...", ""]
  List.filled_by(rng.between(1, 4), _ => pick(edit rng, parts)).join("/")
}

test "with any names, an include is found in its folder, or as written, or refused" (seed: u64) {
  var rng = random.new(seed), others = Map<Text, Text>()
  for number in 0..100 {
    others[odd_path(edit rng)] = "table Found \{ f{number}:int; }"
  }

  for _ in 0..20 {
    name = "{pick(edit rng, ["", "{odd_path(edit rng)}/"])}deed.fbs"
    include = odd_path(edit rng)
    var includes = copy others
    includes[name] = "include '{include}';"
    main = "include '{name}'; root_type Found;"

    nearby: Text? = if plain_join(name, include) is some(path) { others.get(path) } else { none }
    if (nearby else others.get(include)) is some(text) {
      expect Schema.parse(main, includes) == Schema.parse("{text} root_type Found;")
    } else {
      expect Schema.parse(main, includes) fails SchemaError {
        file: name,
        line: 1,
        problem: "there's no file named {include}",
      }
    }
  }
}
