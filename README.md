# onespelling
This package finds FlatBuffers messages that say the same thing. Two programs can encode one document with different order, padding, sharing and explicit defaults, so a records office that compares the bytes of its filings misses duplicates.

Given your schema, the package rewrites each message into one canonical form, which is still a FlatBuffer. Two messages get the same bytes exactly when their values are equal, so you can compare or hash the results. [FORMAT.md](FORMAT.md) defines the form.

## Finding duplicates
Your program's folder needs a package.stet, which can be just the line `stet 55`. In that folder, run `stet add PATH/TO/THIS/FOLDER records/onespelling`.

Make a layout from your schema once, rewrite each filing as it arrives, and look the result up among the earlier ones. Save this as main.stet, and run `stet run main.stet`:

```stet
import records/onespelling { Layout }

const schema = `table Deed { fee:int = 25; owners:[string] = [] (set); } root_type Deed;`

// One sender wrote out the fee of 25, one left it to the default, and one paid 26.
const explicit: List<u8> = [12, 0, 0, 0, 6, 0, 8, 0, 4, 0, 0, 0, 8, 0, 0, 0, 25, 0, 0, 0]
const implicit: List<u8> = [8, 0, 0, 0, 4, 0, 4, 0, 4, 0, 0, 0]
const higher: List<u8> = [12, 0, 0, 0, 6, 0, 8, 0, 4, 0, 0, 0, 8, 0, 0, 0, 26, 0, 0, 0]

fn main() {
  layout = Layout.from_schema(schema)

  var first_with = Map<List<u8>, Int>()
  for index, filing in [explicit, implicit, higher] {
    number = index + 1
    canonical = layout.rewrite(filing, limit: 1000) catch error {
      Console.print("Filing {number} is refused: {error}")
      continue
    }

    first = first_with.get_or_insert(canonical, number)
    verdict = if first == number { "is new" } else { "repeats filing {first}" }
    Console.print("Filing {number} {verdict}")
  }

  for place in layout.differences(explicit, higher, limit: 1000) {
    Console.print("Filings 1 and 3 differ at {place}")
  }
}
```

It prints:

```text
Filing 1 is new
Filing 2 repeats filing 1
Filing 3 is new
Filings 1 and 3 differ at Deed.fee
```

A layout has three calls:
- `rewrite(message, limit)` returns the canonical bytes, or fails with a `MessageError`. The optional [limit](#limits-and-costs) bounds the result's size and the call's memory.
- `is_canonical(message)` says, in one scan, whether `rewrite` without a limit would return the same bytes.
- `differences(first, second, limit, count)` returns the first `count` [places](#where-two-messages-differ) where two messages differ, or 20 if you don't say. It fails with a `ComparisonError` if `rewrite` would refuse either.

Any layout can also be a constant, which is made as your program is built:

```stet
const deed_layout = Layout.from_schema(schema) catch error { panic("{error}") }
```

## Warnings
**Different filings can be taken for duplicates.**
- A message's value is whatever its links lead to, and other bytes are padding. So a second filing in the same buffer is lost, and damage that leaves a valid message isn't noticed.
- If the layout has no identifier, a message's own is padding too, so filings marked DEED and LIEN can be duplicates. Only the main text's `file_identifier` counts.
- A message with a size prefix may be read as a different value. Take the prefix off first.
- An included file that you leave out may be mistaken for another of its name. If `land/deed.fbs` includes "types.fbs" and you pass only the outer `types.fbs`, it gets that one with no error.

**Duplicates can be missed.**
- A vector's order matters unless you mark it `(bag)`, where repeats still count, or `(set)`, where they don't. A misspelled `set` is ignored, as any unknown attribute is.
- A `nested_flatbuffer` is compared as plain bytes.
- Floats are equal only if their bits are, so 0.0 and -0.0 differ.
- Rewrite your stored messages after a table is renamed or moved to another namespace, since its name may change the canonical bytes.

**A schema may not be read as you expect.**
- `(required: false)` counts as yes, and so does any value on `deprecated`, `key` or `bit_flags`.
- These are refused: `native_include`, a quoted number as in `a:int = "5"` or `(id: "0")`, and a default that names its enum, as in `= "E.B"`.
- So are `force_align`, `offset64`, `vector64`, a vector of unions, and a union whose choices aren't tables with the tags 1, 2, 3 and so on.
- So are a struct of over 65,535 bytes, a value on `bag` or `set`, and a bag or a set of items that have a `key`, which readers search in order. Nothing stops that last mistake in a hand-made layout, so use a `:list` there.

**Hostile input can be costly.**
- Always give a limit for messages from strangers. Without one, a crafted message of 1 MB can take 5 GB under a large layout.
- Don't take a layout from a stranger, since time grows with the number of fields in a table.
- Keep `count` small, and show places one at a time. Two short messages can differ in more places than any memory holds, and a path can have a name for every 8 bytes of the limit.

## What's proved
These hold for any layout and any bytes, with or without a limit. The claims are in onespelling.stet.
- If two messages are accepted, they get the same bytes exactly when their values are equal. The result is a valid message with the value that went in.
- A result is never larger than its limit. If it's rewritten under that limit or none, it's accepted and doesn't change.
- `is_canonical` says yes exactly when `rewrite`, without a limit, gives the same bytes back.
- `rewrite` refuses a message that breaks the format, lacks a required field or has one that isn't in the layout. It refuses a valid one only for a true reason under [Limits and costs](#limits-and-costs), and always if it overlaps too much or is over its limit.
- `differences` refuses exactly when `rewrite` refuses one of its messages. It gives that error as `:first(error)` or `:second(error)`, and blames the first if both are at fault.
- If at least one place is asked for, there are none exactly when the two values are equal. The places don't depend on the encodings, the limit or which message comes first. There are never more than were asked for, and asking for fewer gives the first of the same ones.
- All three calls end, and none panics, unless memory runs out.
- Making a layout ends, and gives each field its own slot and its default. `Layout.from_schema` returns the one that `Layout.new` makes from what `Schema.parse` returns.
- Once a schema's field has been read, it's put in its slot, and is required, never dropped or given a default, just as [Schemas](#schemas) says.

The proofs take the finished layout as given, so a slip in making it could give different values the same bytes. They assume the claims of Stet's standard library. They also count each table twice toward 2^32 objects, so they leave open whether a message with 2^31 or more is refused as `:too_large`, and whether a limit could change that. No test has one so large.

Your own function that makes any of the three calls can prove `claim never panics`. But `stet add` still counts about 160 guards and 11 loops as unproved, and a module that says `must not panic` or `must terminate` is rejected.

## What's only tested
- It's only tested that the claims' definitions agree with FORMAT.md, and count objects as NOTES.md does. Random and damaged messages are tried against a plain reader and writer that share no code with the package.
- Which error an invalid message gets is only tested. So are which places two different values have, their order and their paths.
- Reading a schema's text, finding its files and types, working out a written default's value and passing all that on are only tested. So is which schemas are accepted.
- A layout's root, its identifier, the order of its types and each field's type are only tested, and so is that making it never panics. That each link's type exists is checked as it's made.
- It's only tested that a canonical message stays so when its layout gains tables and optional fields.
- Time and memory are only measured and tested.

No test's message or schema has been compared with another FlatBuffers implementation.

## Schemas
`Layout.from_schema(text, includes, limit)` needs only the text of your .fbs file. If it fails, its `SchemaError` has the `line`, the `problem` and the `file`, which is none for the main text. `Schema.parse` makes the same checks, but returns the `root`, `tables` and `identifier`, which you can adjust and pass to `Layout.new`.

The package opens no files, so `includes` is a Map with each included file's text, under its path from the main text's folder, such as `land/types.fbs`.
- An `include` is first looked for in the folder of the file that has it, going by the name that the file was passed under. In the joined path, a `.` part is dropped, and a `..` cancels the folder before it, if there is one.
- If nothing was passed under that path, the name is looked for exactly as written.
- Each file is read once at most, and an error gives the name that you passed it under. One whose text is the main text is the main file.

The package reads `table`, `struct`, `enum`, `union`, `namespace`, `include`, `root_type` and `file_identifier`, and skips `attribute`, `file_extension` and `rpc_service`. So `bag` and `set` needn't be declared. Tables get their full dotted names. Fields take slots in the order written, or by `id`. A deprecated one keeps its slot, and still counts toward the value.

| A table's field | What its absence means |
|-|-|
| A number, bool or enum | It has its default, or else 0 or false. |
| A string with a default, or a vector with `= []` | It has that value. |
| One that's `required`, or a string that's a `key` | The message is refused, unless the field is `deprecated`. |
| One with `= null`, and any other | It differs from every value, so the field is never dropped. |

## Hand-made layouts
`Layout.new(root, tables, identifier)` makes a layout without a schema, or fails with a `LayoutError`. The four-byte identifier is optional. List each table's fields in slot order, including deprecated ones. This is the example's layout:

```stet
fn hand_made() -> Layout {
  fields: List<onespelling.Field> = [
    onespelling.Field { name: "fee", kind: :i32, if_absent: :int(25) },
    onespelling.Field { name: "owners", kind: :set(:text), if_absent: :empty },
  ]

  Layout.new("Deed", [onespelling.Table { name: "Deed", fields }])
}
```

core/description.stet explains each `kind` and `if_absent`. An enum is its underlying integer. If you give no `if_absent`, the field is never dropped, so give a plain FlatBuffers number `:int(0)` or `:float(0.0)`.

## Where two messages differ
A `Place` is shown as a path from the root table, such as `Deed.sales[2].price`, where a list's items count from 0.
- Places come depth first, with a table's fields in slot order and a list's items in order.
- An absent field counts as its default. If it has none and only one message has the field, the place is that field.
- Numbers, bools, strings, structs, bags and sets differ as a whole.
- Two lists are compared item by item. If one is longer, the first position that only it has is one more place.
- If a union has the same choice in both, it's compared as that table, and the choice isn't in the path. Otherwise the place is the union's field.

## Limits and costs
A valid message can be refused for three reasons. NOTES.md says how its objects are counted.
- It's `:over_limit` if its result would be larger than your limit, or its objects add up to more than its size plus the limit.
- It's `:overlapping` if its objects of one type add up to more than its size.
- It's `:too_large` if its result would reach 2 GiB, or it has 2^32 objects.

To choose a limit, decide on the largest message that you'll take, and refuse larger ones before you call. Twice that size is a fair limit, but try your real filings, since a result can be larger than its message.

Under a limit, `rewrite` uses at most 100 × (the message's size + the limit) bytes of memory, plus 2 KB. So a message of 1 MB under a limit of 2 MB needs 300 MB at most. `differences` applies its limit to each message, and uses at most what those two rewrites may, plus 2 × the limit + 200 bytes for each place. Those figures leave out the layout, and one copy of each name that an error or the places use. `is_canonical` needs no limit, since it uses no more memory than the message's size.

A message may be nested to any depth, and a shared object is read once for each type that it's linked to as. For a given layout, time grows at most as n log n in the message's size, and memory as n. `differences` adds one pass over the two results, and at most one more for each place. These times are from bench/main.stet:

| Message | Size | `rewrite` | `is_canonical` |
|-|-:|-:|-:|
| 5 deeds | 872 B | 5 µs | 1 µs |
| 1,000 deeds | 173 KB | 1 ms | 0.1 ms |
| A million deeds | 177 MB | 3.6 s | 0.6 s |

A schema has a `limit` of its own, since a short text can expand to a layout that no memory holds. The default of 300 million has room for over a million ordinary fields, and NOTES.md says how it's counted. An ordinary schema of 2,000 tables takes 50 ms. The worst short ones found within that limit take 7 s or 1 GB. The slowest has 25 KB, and puts `[long:8191]` inside 64 structs, as the field of 1,130 tables.

## Working on the package
onespelling.stet has the public calls, and NOTES.md has the rules that must always hold.

| Folder | What it holds |
|-|-|
| core/ | This code compiles layouts, and rewrites, checks and compares messages. To judge the claims, read the definitions in its meaning.stet, canonical.stet, counting.stet and stored.stet. The lemmas are in core/proofs/. |
| fbs/ | This code reads a schema's text. |
| tests/ | These tests are run by `stet test`, as are those beside a module. Keep their model, plain reader and writers apart from the package and from each other, or one slip could change both. |
| test/ | These scripts are run by `stet test --scripts`. They try large inputs, and separate programs that add the package, such as this page's example. |
| slow/ | These checks are only run by hand. limit.stet tries messages of 2 GiB, and needs 10 GB of memory. |
| bench/, demo/ | These are the benchmarks and another example. The tests borrow their layouts and messages. |
| proofs/ | These proofs are saved by `stet prove`. Commit them. |

A change has to pass `stet prove --thorough` and `stet test --thorough --scripts`. Also run slow/caller_proofs.sh after any change to core/ or onespelling.stet, even a rename. A caller proves the package's code again in another way, so its proof can fail while this project's passes, and test/ only tries `is_canonical`.
