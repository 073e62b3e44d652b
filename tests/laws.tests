// The rules in NOTES.md, on random layouts and values.

import onespelling { ComparisonError, Field, Kind, Layout, Table }
import random { Rng }
import ../bench/layouts { table_with }
import ../core/description { type_name }
import ../demo/builder { Builder, Cell }
import ./free_writer { encode_freely }
import ./helpers { layout_of, paths_of }
import ./model { Blueprint, Value }
import ./plain_places { plain_places }
import ./plain_reader { decode, total_size }
import ./plain_writer { Flaw, count_chances, encode_plainly, name_of }
import ./samples

// Generated seeds lean toward a few small numbers, so each is stretched into several cases.
fn each_case<E>(seed: u64, check: fn(Layout, Blueprint, Value, u64) fails E) {
  var rng = random.new(seed)
  for _ in 0..10 {
    blueprint = samples.random_blueprint(edit rng)
    check(layout_of(blueprint), blueprint, samples.random_document(edit rng, blueprint), rng.next())
  }
}

test "equal values get the same bytes" (seed: u64) {
  each_case(seed, (layout, blueprint, value, style) => {
    first = encode_freely(blueprint, value, style)
    second = encode_freely(blueprint, value, style +% 1)
    expect layout.rewrite(first) == layout.rewrite(second)
  })
}

// Two different values then can't have the same bytes.
test "the result holds the value that went in" (seed: u64) {
  each_case(seed, (layout, blueprint, value, style) => {
    message = encode_freely(blueprint, value, style)
    expect decode(blueprint, message) == value
    expect decode(blueprint, layout.rewrite(message)) == value
  })
}

test "rewriting a canonical message changes nothing" (seed: u64) {
  each_case(seed, (layout, blueprint, value, style) => {
    canonical = layout.rewrite(encode_freely(blueprint, value, style))
    expect layout.rewrite(canonical) == canonical
  })
}

test "the result is the form that FORMAT.md defines" (seed: u64) {
  each_case(seed, (layout, blueprint, value, style) => {
    expect layout.rewrite(encode_freely(blueprint, value, style))
      == encode_plainly(blueprint, value)
  })
}

// Two types with one name would be read as one, and random layouts seldom have two that are alike.
test "each type has the name that FORMAT.md gives it" (seed: u64) {
  each_case(seed, (_, blueprint, _, _) => {
    for field in blueprint.tables.flat_map(each => each.fields) {
      if field.kind is not :union(_) { expect type_name(field.kind) == name_of(field.kind) }
    }
  })
}

test "a stored message stays canonical when its layout gains fields and tables" (seed: u64) {
  each_case(seed, (layout, blueprint, value, style) => {
    var tables = copy blueprint.tables
    for edit each in tables {
      each.fields.push(Field { name: "new", kind: :bag(:table("AA")) })
    }

    tables.insert(0, Table { name: "AA", fields: [Field { name: "new", kind: :list(:text) }] })

    newer = Layout.new(blueprint.tables[0].name, tables, blueprint.identifier)
    message = encode_freely(blueprint, value, style)
    expect newer.rewrite(message) == layout.rewrite(message)
  })
}

fn expect_check_to_agree(layout: Layout, message: [u8]) {
  is_unchanged = (layout.rewrite(message) == message) catch _ { false }
  expect layout.is_canonical(message) == is_unchanged
}

test "the check accepts what's canonical, and nothing that would change" (seed: u64) {
  each_case(seed, (layout, blueprint, value, style) => {
    expect layout.is_canonical(encode_plainly(blueprint, value))
    expect_check_to_agree(layout, encode_freely(blueprint, value, style))
  })
}

test "a message that breaks just one rule is noticed, and mended" (seed: u64) {
  each_case(seed, (layout, blueprint, value, style) => {
    canonical = encode_plainly(blueprint, value)
    var rng = random.new(style)
    for flaw in Flaw.all {
      chances = count_chances(blueprint, value, flaw)
      if chances == 0 { continue }
      message = encode_plainly(blueprint, value, flaw, rng.below(chances))
      expect layout.rewrite(message) == canonical
      expect layout.is_canonical(message) == (message == canonical)
    }
  })
}

// The least limit is worked out from the rule, and a valid message is tried on both sides of it.
fn expect_exact_limit(layout: Layout, blueprint: Blueprint, message: [u8], canonical: [u8]) {
  least = max(canonical.size, total_size(blueprint, message) - message.size)
  expect layout.rewrite(message, least) == canonical
  expect layout.rewrite(message, least - 1) fails :over_limit
  expect layout.rewrite(canonical, canonical.size) == canonical
}

test "a limit refuses just what's over it, and never changes the bytes" (seed: u64) {
  each_case(seed, (layout, blueprint, value, style) => {
    message = encode_freely(blueprint, value, style)
    expect_exact_limit(layout, blueprint, message, encode_plainly(blueprint, value))
  })
}

// Random messages seldom count for more than their results, so these are made to.
test "a limit refuses just what's over it when objects are read as many types" (seed: u64) {
  var rng = random.new(seed), builder = Builder.new()
  items = List.filled_by(rng.between(1, 40), _ => {
    slots = [Cell.int32(7), :link(builder.text("same"))].list()
    Cell.link(builder.table(slots + List.filled(rng.below(3), Cell.absent)))
  })

  var tables = List.filled_by(rng.between(1, 8), index => {
    second = samples.pick(edit rng, [Kind.text, :set(:u8), :bag(:bool), :u32])
    table_with("T{index}", [:i32, second])
  })

  sets = tables.map(each => Kind.set(:table(each.name)))
  tables.insert(0, table_with("Root", sets))
  root = builder.table(List.filled(sets.size, Cell.link(builder.collection(items))))
  expect_plain_verdict(Layout.new("Root", tables), Blueprint { tables }, builder.finish(root))
}

// Takes any bytes, and holds both calls to the plain reader's verdict on them.
fn expect_plain_verdict(layout: Layout, blueprint: Blueprint, message: [u8]) {
  expect_check_to_agree(layout, message)
  if decode(blueprint, message) is some(value) {
    canonical = encode_plainly(blueprint, value)
    expect layout.rewrite(message) == canonical
    expect decode(blueprint, canonical) == value
    expect_exact_limit(layout, blueprint, message, canonical)
  } else {
    expect layout.rewrite(message) fails _
    expect layout.rewrite(message, Size.largest()) fails _
  }
}

fn damage(edit rng: Rng, edit message: List<u8>) {
  if message.is_empty() { return }
  at = rng.below(message.size)
  match rng.below(6) {
    0 => message[at] = u8(rng.below(3))
    1 => message[at] ^= u8(1) << rng.below(8)
    2 => message[at / 4 * 4] +%= samples.pick(edit rng, [u8(4), 8, 248, 252])
    3 => message.swap(at, rng.below(message.size))
    4 => message.truncate(samples.pick(edit rng, [at / 8 * 8, at, message.size - 1]))
    else => message.grow_by(rng.between(1, 8), 0)
  }
}

test "a damaged canonical message is refused, or keeps the value that it now holds" (seed: u64) {
  each_case(seed, (layout, blueprint, value, style) => {
    canonical = encode_plainly(blueprint, value)
    var rng = random.new(style)
    for _ in 0..30 {
      var message = copy canonical
      damage(edit rng, edit message)
      expect_plain_verdict(layout, blueprint, message)
    }
  })
}

test "any message that's damaged again and again is refused, or keeps its new value" (seed: u64) {
  each_case(seed, (layout, blueprint, value, style) => {
    var rng = random.new(style)
    for _ in 0..3 {
      var message = encode_freely(blueprint, value, rng.next())
      for _ in 0..5 {
        damage(edit rng, edit message)
        expect_plain_verdict(layout, blueprint, message)
      }
    }
  })
}

// Its bytes are all in order, so this reaches what damage seldom does, such as unknown fields.
test "a message for a slightly different layout is refused, or keeps its new value" (seed: u64) {
  each_case(seed, (_, blueprint, value, style) => {
    var rng = random.new(style)
    messages = [encode_plainly(blueprint, value), encode_freely(blueprint, value, style)]
    for _ in 0..5 {
      other = samples.changed_blueprint(edit rng, blueprint)
      layout = layout_of(other)
      for message in messages { expect_plain_verdict(layout, other, message) }
    }
  })
}

// Random fields all have one name, which would hide a path through the wrong one.
fn with_numbered_fields(take blueprint: Blueprint) -> Blueprint {
  for edit each in blueprint.tables {
    for index in 0..each.fields.size { each.fields[index].name = "{each.name}-{index}" }
  }

  blueprint
}

test "the places are those where the values differ, in any encoding and order" (seed: u64) {
  each_case(seed, (_, unnamed, value, style) => {
    blueprint = with_numbered_fields(unnamed)
    layout = layout_of(blueprint)
    a = encode_freely(blueprint, value, style)
    var rng = random.new(style)
    for _ in 0..5 {
      other = samples.changed_document(edit rng, blueprint, value)
      b = encode_freely(blueprint, other, rng.next())
      all = layout.differences(a, b, count: Size.largest())
      expect paths_of(all) == plain_places(blueprint, value, other)
      expect all.is_empty() == (layout.rewrite(a) == layout.rewrite(b))

      count = rng.below(all.size + 2)
      expect layout.differences(b, a, count: count) == all.first_items(count)
    }
  })
}

test "a comparison refuses just what rewriting does, and blames the first of two" (seed: u64) {
  each_case(seed, (layout, blueprint, value, style) => {
    var rng = random.new(style)
    var a = encode_freely(blueprint, value, rng.next())
    var b = encode_freely(blueprint, value, rng.next())
    for _ in 0..5 {
      if rng.chance(0.5) { damage(edit rng, edit a) } else { damage(edit rng, edit b) }
      expect_plain_comparison(layout, blueprint, a, b, rng.below(4 * a.size + 1))
    }
  })
}

fn expect_plain_comparison(layout: Layout, blueprint: Blueprint, a: [u8], b: [u8], limit: Size) {
  _ = layout.rewrite(a, limit) catch error {
    expect layout.differences(a, b, limit) fails ComparisonError.first(error)
    return
  }

  _ = layout.rewrite(b, limit) catch error {
    expect layout.differences(a, b, limit) fails ComparisonError.second(error)
    return
  }

  [first, second] =
    [a, b].map(message => decode(blueprint, message) else panic("it's valid")) else never
  expect paths_of(layout.differences(a, b, limit))
    == plain_places(blueprint, first, second).first_items(20)
}
