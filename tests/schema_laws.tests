// The rules for schemas in NOTES.md, on random layouts.

import onespelling { Kind, Layout, Schema }
import random
import ./free_writer { encode_freely }
import ./helpers { layout_of }
import ./samples { pick }
import ./schema_writer { Files, respaced, sayable_blueprint, write_schema }

test "a schema gives the hand-made layout that says the same, however it's written" (seed: u64) {
  var rng = random.new(seed)
  for _ in 0..5 {
    expected = sayable_blueprint(edit rng)
    by_hand = layout_of(expected)

    files = write_schema(expected, rng.next())
    main = respaced(edit rng, files.main)
    var includes = Map<Text, Text>()
    for name, text in files.includes { includes[name] = respaced(edit rng, text) }

    found = Schema.parse(main, includes)
    expect found.root == expected.tables[0].name and found.identifier == expected.identifier
    expect found.tables.sorted_by(each => each.name[..])
      == expected.tables.sorted_by(each => each.name[..])

    layout = Layout.from_schema(main, includes)
    message = encode_freely(expected, samples.random_document(edit rng, expected), rng.next())
    canonical = by_hand.rewrite(message)
    expect layout.rewrite(message) == canonical and layout.is_canonical(canonical)
  }
}

const attribute_names: List<Text> = ["bag", "set", `"set"`, "Set", "sets", "deprecated", "priority"]
const attribute_values: List<Text> = ["false", "true", "0", "1", "-0.5", "null", "set", `""`, "[]"]

test "only a bare bag or set makes a vector lose its order, and one with a value is refused" (
  seed: u64,
) {
  var rng = random.new(seed), marks = Set<Text>(), faulty_lines = List<Int>()
  var text = "root_type T; table T \{ a:[ubyte] ("
  for index in 0..rng.below(4) {
    name = pick(edit rng, attribute_names)
    value: Text = if rng.chance(0.4) { ": {pick(edit rng, attribute_values)}" } else { "" }
    text.add("\n{name}{value},")
    if name is "bag" | "set" | `"set"` {
      marks.add(name.replace(`"`, ""))
      if value != "" or marks.size > 1 { faulty_lines.push(index + 2) }
    }
  }

  text.add("); }")
  if faulty_lines.first() is some(line) {
    expect Schema.parse(text) fails error and error.file is none and error.line == line
  } else {
    expected: Kind = if marks.has("bag") {
      :bag(:u8)
    } else if marks.has("set") {
      :set(:u8)
    } else {
      :list(:u8)
    }

    expect Schema.parse(text).tables[0].fields[0].kind == expected
  }
}

const odd_tokens = `
  0 -1 255 65535 0x7FFFFFFFFFFFFFFFFFFFFFFFFFFFFFFF 1e999 0x1p-9999 nan null true "" "é" '\ud800' "
  /* */ // é [ ] ( ) { } : ; , . = - id key set bit_flags required string table struct enum union
  `

// Loses, adds or changes a token, and puts each on its own line.
fn damaged(edit rng: random.Rng, text: Str) -> Text {
  var tokens = text.words().list()
  at = rng.below(tokens.size)
  other = pick(edit rng, if rng.chance(0.5) { odd_tokens.words().list() } else { tokens })
  match rng.below(8) {
    0 => tokens.truncate(at)
    1 => _ = tokens.remove(at)
    2 => tokens.insert(at, other)
    else => tokens[at] = other
  }

  tokens.join("\n")
}

test "a damaged schema gives a layout, or an error at a line that exists" (seed: u64) {
  var rng = random.new(seed)
  files = write_schema(sayable_blueprint(edit rng), rng.next())
  for _ in 0..20 {
    var main = copy files.main, includes = copy files.includes
    edit chosen = if rng.chance(0.3) { main } else { includes[pick(edit rng, ["a", "b"])] }
    chosen = damaged(edit rng, chosen)

    found = Schema.parse(main, includes) catch error {
      text = if error.file is some(name) { includes[name] } else { main }
      expect 1 <= error.line <= 1 + text.count("\n")
      continue
    }

    expect Layout.new(found.root, found.tables, found.identifier) succeeds
  }
}
