# Reviews

## 2027-01-09, at b115e92
Three bugs, each of them a refusal. No message in the supported format got wrong bytes or wrong places.

### What was tried
All of it went through a separate program that added the package with `stet add`. There's no flatc here, so nothing was compared with it.
- 36,000 pairs of related messages under 6,000 random schemas, against a new Python model of FORMAT.md and the ticket. The bytes, the check and the places always agreed.
- 30,000 messages that were damaged or cut short. `differences` always agreed with `rewrite`.
- About 200 odd schemas: defaults at the edges of their types, numbers with two million digits, includes, and each size limit. None took much over a second.
- Half a million shared levels, half a million items in a set, 100,000 places, and README.md's examples.

### Bugs
**1. A file that's included under two spellings of its path is refused.**

| Name | Text |
|-|-|
| The main text | `include "common/geo.fbs"; include "common/parcel.fbs"; table Deed { at:Geo.Point; parcel:Geo.Parcel; } root_type Deed;` |
| `common/parcel.fbs` | `include "geo.fbs"; namespace Geo; table Parcel { corner:Point; }` |
| `common/geo.fbs`, and the same file as `geo.fbs` | `namespace Geo; struct Point { x:int; y:int; }` |

- Right answer: a layout. This is an ordinary schema with a subfolder, and README.md says to pass each file "under the name that its `include` gives". It isn't among the refusals that README.md lists, and the schema ticket says that "a file is read once, however often it's included".
- It gave: `common/geo.fbs, line 1: the type Geo.Point is declared twice`. `geo.fbs` beside `./geo.fbs` fails in the same way.

**2. A program that adds the package can't prove that a call of `is_canonical` never panics.**
```stet
pub fn check(layout: Layout, message: [u8]) -> Bool {
  claim never panics
  layout.is_canonical(message)
}
```
- Right answer: it's proved. README.md said that "a function that calls `rewrite` and `is_canonical` can prove `claim never panics`".
- It gave, from `stet prove` with or without `--thorough`: ``not proved: it may panic. It couldn't prove that `@message[end..next]` is in range at check.stet:130``. The same function is proved in a subfolder of this project, and callers of `rewrite` and `differences` are proved in both places. No panic was seen. README.md is corrected in the next commit, and can promise it again once it's so.

**3. A struct's member can't have a default of zero that's written as a word.** `struct S { b:bool = false; } table T { s:S; } root_type T;`
- Right answer: a layout, as `b:bool = 0` gives. NOTES.md only rules out "a default other than 0", and lets a bool's be `false` and an enum's be a member.
- It gave: `b is in a struct, so it can't have a default`. So does `e:E = A` under `enum E:byte { A }`.

### For the owner to decide
README.md or NOTES.md names each of these gaps, but each could hurt a user.

1. **A size-prefixed message can be accepted as another value, so different filings become duplicates.** README.md says that size prefixes aren't supported, but they aren't always refused. The prefix reads as a link to the last four bytes, and that's a valid root if the message ends with an empty table. Under `table Gift {} table Deed { gift:Gift; fee:int; } root_type Deed;`, this is a gift with a fee of 25:
   `[32,0,0,0, 12,0,0,0, 8,0,12,0, 8,0,4,0, 8,0,0,0, 25,0,0,0, 8,0,0,0, 4,0,4,0, 4,0,0,0]`.
   It and the same with a fee of 99 both give the bytes of an empty Deed, and have no places. With a `file_identifier`, it's refused. Should README.md warn of this, or should a prefix be supported?
2. **`nested_flatbuffer` is ignored, so duplicates are missed without warning.** Under `deed:[ubyte] (nested_flatbuffer: "Deed")`, an inner Deed that stores its default fee and one that leaves it out get different bytes. The places are bytes, such as `Filing.deed[4]`. Should it be refused, as `force_align` is, or named in README.md?
3. **Many places can cost a minute or a gigabyte, even under a limit of 2 MB.** Two registers of 1.2 MB each have 10,000 deeds that share one form of 1 MB, and the two forms differ in their last byte. Rewriting one takes 2 ms, 20 places take 0.1 s, and all 10,000 take 58 s. Two 1 MB chains of 80,000 levels take 1.3 GB for 1,000 places. Is "keep `count` small" enough?
4. **Two different files can't have one include name.** If `land/deed.fbs` includes its own `types.fbs`, and the main text includes another, the map holds only one. Say that the outer file has `table Fee { amount:int = 25; }`, and the inner has `Land.Fee` with no default. With the outer one passed, `Land.Deed` silently gets the outer `Fee`, and an amount of 25 equals an absent one, which should mean 0.
5. **`(set: false)` makes a set,** since the value is ignored. `[1,2]` and `[2,1,1]` then get the same bytes. Should a value there be refused?
6. **Some spellings are refused that flatc takes,** as far as I remember it: `native_include`, `a:int = "5"`, `(id: "0")` and `a:E = "E.B"`. Each error is clear, but README.md's list of refusals doesn't have them.

## 2027-01-09, at b5abf09
One new bug, which stops a caller's build. No message got wrong bytes or wrong places. The code hasn't changed since the review above, so its bugs and questions still stand.

### What was tried
This looked where that review didn't, again through programs that added the package. There's still no other FlatBuffers implementation here to compare with.
- 20,000 pairs of messages under 5,000 hand-made layouts, against a new Python model. They had `:empty` tables and structs, required fields, unions with no choices or repeated ones, and odd names. Equality and places always agreed, and each first result read back as its value, aligned and within its tables' sizes.
- 19,100 of those pairs again, after their layouts gained tables, fields and union choices. The results stayed canonical, and kept their places.
- 6,000 float defaults at or beside a rounding tie, in decimal and hexadecimal. All were rounded correctly.
- The pairs and the defaults in JavaScript and Wasm builds, which gave the native answers.
- One layout shared by four threads for 80,000 comparisons, a call in `tasks.isolated`, an adjusted `Schema`, and a caller's `stet release` and `stet prove deps`. All passed.
- A hand-made kind of ten million levels, which is refused with an error.
- Slow schemas. The worst was 26 KB and took 5 s, where README.md's worst is 3 s. It wraps `[long:8191]` in 64 structs, and gives that to 1,130 tables.

### Bugs
**1. A layout can no longer be a constant, so a program that kept it in one stops building.**
```stet
import records/onespelling { Layout }

fn deed_layout() -> Layout {
  Layout.from_schema(`table Deed { fee:int = 25; } root_type Deed;`) catch _ { panic("bad schema") }
}

const layout = deed_layout()

fn main() { Console.print("{layout.rewrite([8, 0, 0, 0, 4, 0, 4, 0, 4, 0, 0, 0]).size}") }
```
- Right answer: it builds and prints 16, as it does with the package at b8368f3, before the ticket on places. No page promises a constant. But onespelling.stet says to make a layout once, and a constant is how a Stet program does that without passing it around. The ticket only adds a call, which this program doesn't use, and nothing records the loss.
- It gave, from `stet build`: `error: const-owns: A constant can't hold a Frozen, because that has a count that changes`. So does a layout from `Layout.new` that has a field.

### For the owner to decide
README.md or NOTES.md names each of these gaps, but each could hurt a user.

1. **Two filings in one buffer are read as the first, and the second is lost without warning.** Bytes that nothing links to are padding, however many there are. In README.md's example, `explicit` followed by `higher` gives just the bytes of `explicit`. It has no places against `explicit` followed by a deed with a fee of 99. An office that stores only the result keeps nothing of the second deed. NOTES.md has the rule, but README.md doesn't mention this case. Should it?
2. **If the layout has no identifier, different types of document can be duplicates.** Under `table Deed { fee:int = 25; } root_type Deed;`, take `[16,0,0,0, 68,69,69,68, 6,0,8,0, 4,0,0,0, 8,0,0,0, 26,0,0,0]`, which is marked DEED, and the same marked LIEN. They get the same bytes, with neither mark in them. That's easy to come by, since an included file's `file_identifier` doesn't count. Should README.md warn of it?
3. **Renaming a table makes the stored hashes miss their duplicates.** Take `table Buyer { id:int; } table Seller { id:int; } table Deed { to:Buyer; by:Seller; }` and a deed with the ids 1 and 2. Its bytes stay the same if Buyer becomes Purchaser, and change if it becomes Vendee. A rename changes no sender's bytes, so it looks harmless, and a trial may show nothing. Should README.md say to rewrite all stored messages after one?
4. **A misspelled `set` is ignored, so duplicates are missed.** Under `a:[ubyte] (Set)` or `(sets)`, `[1,2]` and `[2,1]` get different bytes, and the schema gives no error. Should an attribute that's neither FlatBuffers' own nor declared be refused?
