# onespelling
Rewrites offset-linked messages into one canonical byte form, so that you can find equal values by comparing or hashing bytes. Messages are in the FlatBuffers binary format, and so is the result. Given a layout, the package puts a message's objects in a fixed order, sorts its unordered collections, drops its defaults and shares its equal parts. [FORMAT.md](FORMAT.md) defines the form.

Add it to a program with `stet add PATH/TO/THIS/FOLDER records/onespelling`, and then:

```stet
import records/onespelling { Field, Layout, Table }

fn main() {
  fields: List<Field> = [
    Field { name: "fee", kind: :i32, if_absent: :int(25) },
    Field { name: "owners", kind: :set(:text), if_absent: :empty },
  ]

  layout = Layout.new("Deed", [Table { name: "Deed", fields }])

  // One program wrote out the fee of 25, and another left it to the default.
  explicit: List<u8> = [12, 0, 0, 0, 6, 0, 8, 0, 4, 0, 0, 0, 8, 0, 0, 0, 25, 0, 0, 0]
  implicit: List<u8> = [8, 0, 0, 0, 4, 0, 4, 0, 4, 0, 0, 0]

  canonical = layout.rewrite(explicit)
  Console.print("{canonical == layout.rewrite(implicit)}")  // true
  Console.print("{layout.is_canonical(canonical)} {layout.is_canonical(explicit)}")  // true false
}
```

demo/main.stet is a longer example, which finds a duplicate among three filings. Build it with `stet build demo/main.stet -o tmp/demo`, and run tmp/demo.

| Call | What it does |
|-|-|
| `Layout.new(root, tables, identifier)` | Checks a layout, or fails with a `LayoutError`. The four-byte file identifier is optional. |
| `layout.rewrite(message)` | Returns the canonical bytes. It fails with a `MessageError` if the message is damaged, lacks a required field or has one that isn't in the layout. |
| `layout.is_canonical(message)` | Says whether `rewrite` would return the same bytes, in one scan and without building anything but an index. |

## Layouts
List each table's fields in slot order, including deprecated ones.

| `kind` | What it holds |
|-|-|
| `:bool`, `:i8` to `:i64`, `:u8` to `:u64`, `:f32`, `:f64` | A number. An enum is its underlying integer. Floats are equal if their bits are. |
| `:text` | A string, compared byte by byte |
| `:struct([kinds])` | Numbers, bools and structs, stored in place |
| `:table(name)`, `:union([names])` | A table, or one of several |
| `:list(kind)` | A vector whose order matters |
| `:bag(kind)`, `:set(kind)` | A vector whose order doesn't. Repeats count in a bag, and not in a set. |

| `if_absent` | What absence means |
|-|-|
| `:unset`, if you don't say | Something different from every value, so the field is never dropped |
| `:refuse` | The message is refused |
| `:int(n)`, `:float(x)`, `:bool(b)`, `:text(s)` | That value, so a field that holds it is dropped |
| `:empty` | An empty text or collection, a struct of zeros, or a table with no field present |

A plain FlatBuffers number defaults to 0, so give it `:int(0)` or `:float(0.0)`. Vectors of unions, unions of anything but tables, `force_align` and size prefixes aren't supported.

## Cost
A shared object is read once for each type that it's linked to as, and a message may be nested to any depth. For a given layout, time grows at most as n log n in the message's size, and memory as n. These times are from bench/main.stet, on one core:

| Message | Size | `rewrite` | `is_canonical` on the result |
|-|-:|-:|-:|
| 5 deeds | 872 B | 5 µs | 1 µs |
| 1,000 deeds | 173 KB | 1 ms | 0.1 ms |
| A million deeds | 177 MB | 3.6 s | 0.6 s |
| A million levels that each link twice to the next | 20 MB | 0.2 s | 0.04 s |

## What's proved
- The functions that find a message's header, links, collections, vtables and union tags (core/wire.stet) can't panic on any bytes. A link is accepted exactly when it leads forward to at least four bytes inside the message, so there are no cycles.
- A field that the layout marks `:unset` or `:refuse` is given no default, and the test for a default then says no to every value. That the rewriter drops a field only on that test's word is only tested.
- The function that chooses an object's address picks the lowest aligned one that doesn't overlap the last object.

## What's only tested
The main promises are tested on random layouts and values, against a plain decoder and a plain writer of FORMAT.md (tests/):
- Equal values get identical bytes. The result decodes to the value that went in, so different values don't.
- Rewriting a canonical message changes nothing.
- `is_canonical` agrees with `rewrite`, also on damaged messages and on those that break just one rule, and neither panics on them.

Heavy sharing, deep nesting and overlapping objects are tested by example, and slow/limit.stet tries the format's limit of 2 GiB. Outside core/wire.stet, an index or a sum that isn't proved safe is checked at run time. The tests' messages are written by hand or by this project's own encoders, and none has come from another FlatBuffers implementation.
