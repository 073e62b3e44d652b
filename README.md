# onespelling
Rewrites offset-linked messages into one canonical byte form, so that you can find equal values by comparing or hashing bytes. Messages are in the FlatBuffers binary format, and so is the result. Given your schema, the package puts a message's objects in a fixed order, sorts its unordered collections, drops its defaults and shares its equal parts. [FORMAT.md](FORMAT.md) defines the form.

Add it to a program with `stet add PATH/TO/THIS/FOLDER records/onespelling`, and then:

```stet
import records/onespelling { Layout }

const schema = `
  table Deed { fee:int = 25; owners:[string] = [] (set); }
  root_type Deed;
  `

fn main() {
  layout = Layout.from_schema(schema)

  // One program wrote out the fee of 25, and another left it to the default.
  explicit: List<u8> = [12, 0, 0, 0, 6, 0, 8, 0, 4, 0, 0, 0, 8, 0, 0, 0, 25, 0, 0, 0]
  implicit: List<u8> = [8, 0, 0, 0, 4, 0, 4, 0, 4, 0, 0, 0]

  canonical = layout.rewrite(explicit, limit: 1000)
  Console.print("{canonical == layout.rewrite(implicit, limit: 1000)}")  // true
  Console.print("{layout.is_canonical(canonical)} {layout.is_canonical(explicit)}")  // true false
}
```

A layout can be a constant, whether it's from a schema or made by hand. It's then made as your program is built:

```stet
const deed_layout = Layout.from_schema(schema) catch error { panic("{error}") }
```

demo/main.stet is a longer example, which finds a duplicate among three filings. Build it with `stet build demo/main.stet -o tmp/demo`, and run tmp/demo.

| Call | What it does |
|-|-|
| `Layout.from_schema(text, includes, limit)` | Makes a layout from a [schema's text](#schemas), or fails with a `SchemaError`, which has the `file`, `line` and `problem`. The file is none for the main text. Only the text is required. |
| `Schema.parse(text, includes, limit)` | Makes the same checks, but returns the `root`, `tables` and `identifier`, which you can inspect, adjust and pass to `Layout.new`. |
| `Layout.new(root, tables, identifier)` | Checks a [hand-made layout](#hand-made-layouts), or fails with a `LayoutError`. The four-byte file identifier is optional. |
| `layout.rewrite(message, limit)` | Returns the canonical bytes. It fails with a `MessageError` if the message is damaged, lacks a required field or has one that isn't in the layout. The limit is optional, but give one for [messages from strangers](#messages-from-strangers). |
| `layout.is_canonical(message)` | Says whether `rewrite` without a limit would return the same bytes, in one scan and without building anything but an index. |
| `layout.differences(first, second, limit, count)` | Returns the first `count` [places where two messages differ](#where-two-messages-differ), or fails with a `ComparisonError`. The limit is optional, and the count is 20 if you don't say. |

## Where two messages differ
When two filings look alike but get different bytes, `differences` says why. They needn't be canonical. To go on with the first example:

```stet
higher: List<u8> = [12, 0, 0, 0, 6, 0, 8, 0, 4, 0, 0, 0, 8, 0, 0, 0, 26, 0, 0, 0]

Console.print("{layout.differences(explicit, implicit, limit: 1000).size}")  // 0
for place in layout.differences(higher, implicit, limit: 1000, count: 5) {
  Console.print("{place}")  // Deed.fee
}
```

A `Place` is shown as a path, such as `Deed.sales[2].price`. That's the root table's name, then a dot and a name for each field, and a position from 0 for each list's item.
- Places come depth first, with a table's fields in slot order and a list's items in order.
- An absent field counts as its default. If it has none and only one message has the field, the place is that field.
- Numbers, bools, strings, structs, bags and sets differ as a whole.
- Two lists are compared item by item. If one is longer, the first position that only it has is one more place.
- If a union has the same choice in both, it's compared as that table, and the choice isn't in the path. Otherwise the place is the union's field.

If `rewrite` would refuse either message under that limit, the call fails with `:first(error)` or `:second(error)`, which holds `rewrite`'s `MessageError`. If it would refuse both, the first is at fault.

## Schemas
Pass the text of the .fbs file that your messages are written with. The package opens no files, so pass any included ones too, each under its path from the main text's folder, with `/` between the parts:

```stet
layout = Layout.from_schema(deeds, Map.of_pairs([("geo.fbs", geo), ("land/types.fbs", types)]))
```

- An `include` is first looked for in the folder of the file that has it, which is the folder in the name that the file was passed under. In the joined path, a `.` part is dropped, and a `..` cancels the folder before it, if there is one.
- If nothing was passed under that path, the name is looked for exactly as written.
- Each file that you pass is read once at most, and an error gives the name that you passed it under. One whose text is the main text is the main file.

**Pass every file, since one that's left out may be mistaken for another of its name.** If `land/deed.fbs` includes "types.fbs", and you pass `types.fbs` but not `land/types.fbs`, it gets the outer one with no error. Different values may then get the same bytes.

It reads `table`, `struct`, `enum`, `union`, `namespace`, `include`, `root_type` and `file_identifier`, and skips comments, `attribute`, `file_extension` and `rpc_service`. Only the main text's root and identifier count. Tables get their full dotted names, so moving one to another namespace renames it, and may change the canonical bytes.

| A table's field | What its absence means |
|-|-|
| A number, bool or enum | Its default, or else 0 or false. A field that holds that is dropped. |
| A string with a default, or a vector with `= []` | That value |
| One that's `required`, or a string that's a `key` | The message is refused, unless the field is `deprecated` |
| One with `= null`, and any other | Something different from every value, so the field is never dropped |

Fields take slots in the order written, or by `id`. A deprecated one keeps its slot, and still counts toward the value. A vector's order matters unless you mark it `(bag)`, where repeats still count, or `(set)`, where they don't. This package doesn't need those two attributes to be declared. It ignores the ones that it doesn't know.

Besides a schema with a mistake in it, these are refused:
- `bag` or `set` with any value, such as `(set: false)`
- A bag or a set of tables or structs that have a `key`, since readers search those in order
- `force_align`, `offset64` and `vector64`
- A vector of unions, and a union whose choices aren't tables with the tags 1, 2, 3 and so on
- A struct of over 65,535 bytes, and whatever a hand-made layout is refused for
- A schema that expands to more than its `limit`

That limit is there because each field gets its own copy of its type, so a few kilobytes of text can describe a layout that no memory holds. It counts about 32 for each number in each field's type, and 4 for each byte of a full name. The default of 300 million has room for over a million ordinary fields, or for 142 vectors of a struct with 65,535 members, and you can raise it. The worst short schemas found within it take 3 s and 1 GB. An ordinary one takes about 120 times its text's size in memory, and 2,000 tables of 20 fields take 50 ms. NOTES.md has the exact count, and the rules for odd cases.

## Hand-made layouts
List each table's fields in slot order, including deprecated ones. This is the layout of the first example:

```stet
fields: List<Field> = [
  Field { name: "fee", kind: :i32, if_absent: :int(25) },
  Field { name: "owners", kind: :set(:text), if_absent: :empty },
]

layout = Layout.new("Deed", [Table { name: "Deed", fields }])
```

| `kind` | What it holds |
|-|-|
| `:bool`, `:i8` to `:i64`, `:u8` to `:u64`, `:f32`, `:f64` | A number. An enum is its underlying integer. Floats are equal if their bits are. |
| `:text` | A string, compared byte by byte |
| `:struct([kinds])` | Numbers, bools and structs, stored in place |
| `:table(name)`, `:union([names])` | A table, or one of several |
| `:list(kind)` | A vector whose order matters |
| `:bag(kind)`, `:set(kind)` | A vector whose order doesn't. Repeats count in a bag, and not in a set. |

| `if_absent` | What absence means |
|-|-|
| `:unset`, if you don't say | Something different from every value, so the field is never dropped |
| `:refuse` | The message is refused |
| `:int(n)`, `:float(x)`, `:bool(b)`, `:text(s)` | That value, so a field that holds it is dropped |
| `:empty` | An empty text or collection, a struct of zeros, or a table with no field present |

A plain FlatBuffers number defaults to 0, so give it `:int(0)` or `:float(0.0)`. Vectors of unions, unions of anything but tables, `force_align` and size prefixes aren't supported. If readers look a vector's tables up by a `key`, make it a `:list`, since a bag or a set isn't sorted by that key.

## Cost
A shared object is read once for each type that it's linked to as, and a message may be nested to any depth. For a given layout, time grows at most as n log n in the message's size, and memory as n. These times are from bench/main.stet, on one core:

| Message | Size | `rewrite` | `is_canonical` on the result |
|-|-:|-:|-:|
| 5 deeds | 872 B | 5 µs | 1 µs |
| 1,000 deeds | 173 KB | 1 ms | 0.1 ms |
| A million deeds | 177 MB | 3.6 s | 0.6 s |
| A million levels that each link twice to the next | 20 MB | 0.2 s | 0.04 s |

The layout's size multiplies those costs, because each type gets its own copy of a shared object, and each table is checked for every field of its type. These are crafted messages of 1 MB, without a limit:

| Layout | What the message does |
|-|-|
| 100 types of table that can all be read from the same bytes | Gives a result of 96 MB |
| A table of 1,000 fields | Gives a result of 81 MB, nearly all vtables |
| A table of 32,765 fields, which is the most allowed | Takes 12 s, or uses 5 GB before it's refused |

`differences` rewrites both messages, and then makes at most one pass over the results, and one more for each place that it finds. So keep `count` small: two short messages that share their parts can differ in more places than any memory holds.

## Messages from strangers
Pass `rewrite` a limit, in bytes. It then also fails, with `:over_limit`, in just these cases:
- The result would be larger than the limit.
- The message's objects add up to more than its size plus the limit. Each counts once for every type that it's read as (NOTES.md has the exact rule), so this only happens if they overlap or are read as several types.

**A call then uses at most 100 × (the message's size + the limit) bytes of memory, plus 2 KB,** whatever the layout. That leaves out the layout itself, and the copy of a field's name in a `:missing_field` error. The figure is measured. The worst message found, which is all links to empty lists that are read as many types, asks for 72 times that sum, counting blocks that it has freed, and its resident memory peaks at 31 times. Under a limit of 2 MB, the first two messages above are refused within 22 MB and 20 ms.

To choose a limit:
1. Decide on the largest message that you'll take, and refuse larger ones before you call.
2. Make the limit the largest result that you'll store. Twice the largest message is a fair start, but try your real filings, since a result can be larger than its message. That's most so for tables with many fields that hold their defaults in different patterns.
3. Check that you can spare 100 times the sum of those two, for each call that runs at once. Messages of 1 MB under a limit of 2 MB need 300 MB at most.

A result is always accepted under the limit that it was made under. `is_canonical` needs no limit, since it uses no more memory than the message's size. Time still grows with the number of fields in a table's type, so don't take a layout from a stranger.

`differences` applies its limit to each message. **It then uses at most what those two rewrites are allowed together, plus 2 × the limit + 200 bytes for each place that it returns,** whatever the layout. That also leaves out one copy of the root's name, and one of each field's name that its places use. The places share those copies, and a path is only spelled out when you show it. If a table can hold its own type, a path may have a name for every 8 bytes of the limit, so show them one at a time.

## What's proved
These hold for every layout that `Layout.new` or `Layout.from_schema` returns, for any bytes of any size, and with or without a limit. The claims are in onespelling.stet.
- If two messages are accepted, they get the same bytes exactly when their values are equal. So a limit never changes the bytes.
- The result is a valid message with the value that went in, so a field is dropped only if it holds its default.
- A result is never larger than its limit. If it's rewritten under that limit or none, it's accepted and doesn't change.
- `is_canonical` says yes exactly when `rewrite`, without a limit, gives the same bytes back.
- `rewrite` refuses an invalid message: one that breaks the format, lacks a required field or has one that isn't in the layout. It also refuses one that overlaps too much or is over its limit.
- It refuses a valid message only for a reason that's true of it:
  - `:overlapping`, if its objects of one type add up to more than its size
  - `:over_limit`, in the two cases above
  - `:too_large`, if its result would reach 2 GiB, or it has 2^32 objects as they're counted below
- `differences` refuses exactly when `rewrite` refuses one of its messages. It gives that error and says which message is at fault, or the first if both are.
- If at least one place is asked for, there are none exactly when the two values are equal, and so exactly when the messages are rewritten to the same bytes.
- The places depend only on the two values, and not on their encodings, the limit or which message comes first. There are never more than were asked for, and asking for fewer gives the first of the same ones.
- All three calls end, and none panics, unless memory runs out.

Which places two different values have, their order and how their paths are spelled are only tested. So is which error an invalid message gets.

A message's value is whatever its links lead to. So damage that leaves a valid message isn't noticed, and a message with a size prefix may be read as a different value. Take the prefix off first.

To judge those claims, read the definitions that they use. core/meaning.stet says which messages are valid and what value each holds, and core/canonical.stet says what bytes a value gets. core/counting.stet says what a message's objects count for, and finds them by core/stored.stet. core/arrangement.stet, core/paths.stet and the lemmas in core/proofs/ needn't be read.

These hold for any schema:
- `Layout.from_schema` and `Schema.parse` end.
- The layout that `Layout.from_schema` returns is the one that `Layout.new` makes from what `Schema.parse` returns.
- Once a table's fields have been read, each is put in the slot that its `id` gives, or else they keep their order (fbs/slots.stet).
- Once a field has been read, it's required, never dropped or given a default just as the table under [Schemas](#schemas) says, and a default that isn't written is 0 or false (fbs/defaults.stet).

Reading the text, finding its files and types, working out a written default's value and passing all that to those two steps are only tested. So is which schemas are accepted.

The proofs stop in these places:
- **They take the finished layout as given,** so a slip in making it from your tables could give different values the same bytes. It's proved that each field gets its own slot and its default. Its root, its identifier, the order of its types and each field's type are only tested. That includes sizes, padding, where a link leads and whether a vector is a list, a bag or a set. That each link's type exists is checked at run time, as the layout is made.
- **Making a layout, in either way, is proved to end, but not to be free of panics.** It's only tested that kinds of over 64 levels are refused, which keeps it within the stack.
- **They count each table twice toward 2^32 objects,** since it may need a vtable of its own. So they leave open whether a message with 2^31 objects or more is refused as `:too_large`, and whether a limit could change that. No test has one so large.
- **They don't limit time or memory.** The figures for memory are only measured, and those for messages are tested.
- They assume the claims of Stet's standard library.

`stet add` still counts about 160 guards and 11 loops as unproved, since its quick check doesn't use these claims. Those guards stay in the code. In a program that adds this package, a function that calls `rewrite`, `is_canonical` or `differences` can prove `claim never panics`. slow/caller_proofs.sh tries all three in such a program. A module that says `must not panic` or `must terminate` is rejected.

## What's only tested
These are tested on random layouts and values, against a strict reader and a plain writer of FORMAT.md that share no code with the package (tests/):
- The result is the form that FORMAT.md describes. That also tests meaning.stet and canonical.stet, and the compiling of a layout.
- A message is refused exactly when that reader refuses it. The tests damage both canonical and other messages, and read messages under a layout that they weren't written for.
- Each valid one is accepted under the least limit that the reader works out for it, and refused under one less. That also tests counting.stet.
- `is_canonical` says no to messages that break just one rule of FORMAT.md.
- A canonical message stays so when its layout gains tables and optional fields.
- `differences` gives the paths that a plain comparison of the two values does, by the rules [above](#where-two-messages-differ).

Random layouts are also written out as schemas, with any order, ids, namespaces, includes, spacing and comments, and each has to give back the same tables and the same bytes. Damaged copies have to give a layout or an error. Random schemas in folders have to give the same tables as their declarations do in one text, and odd names of files are tried against a plain reading of the rule for includes. test/schemas.stet times large and hostile schemas. No schema has been compared with flatc's reading of it.

Random layouts are kept in a constant, and test/constants.sh builds a separate program that has two.

The memory of a call under a limit is tested on random messages, and on crafted ones of many sizes (tests/memory.tests and test/memory.stet). Heavy sharing, deep nesting and the exact limit on overlap are tested by example, and slow/limit.stet tries the format's limit of 2 GiB. The tests' messages are written by hand or by this project's own encoders, and none has come from another FlatBuffers implementation.
