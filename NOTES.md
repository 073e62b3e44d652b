# Notes

## Open questions
- **Should `rewrite` take a limit on the result's size?** It has none but the format's 2 GiB, which is tested only once the whole message has been read. So under a large layout, a hostile message can take a hundred times its size or more (README.md, Cost), and running out of memory ends the caller, against rules 6 and 7. A limit would stop that, but would refuse some valid messages, and SPEC.md gives no figure.
- **Do layouts come from people whom you trust?** They're taken to. Their depth is limited, but their size isn't.
- **Which wire format?** SPEC.md names none. Messages are in the FlatBuffers binary format, since it has all that the spec describes (offsets, free object order, padding, sharing and optional defaults) and other programs already write it.
- **Are 0.0 and -0.0 equal, and are two NaNs?** Floats are equal only if their bits are. Missing a duplicate does less harm than merging two different records.
- **Does a repeated item in an unordered collection count?** The layout says: it does in a bag, and it doesn't in a set.
- **Which traversal order?** Breadth first from the leaves up, with ties settled by content. That puts equal parts side by side, which lets the check be a single scan.

## Rules that must always hold
1. Two messages with equal values are rewritten to the same bytes, whatever their order, padding, sharing or explicit defaults.
2. Two messages with different values are never rewritten to the same bytes. The result holds the value that went in, and a message with something that the layout doesn't describe is refused.
3. Rewriting a canonical message changes nothing.
4. A default is dropped only where the layout says that absence means the same thing.
5. The check says yes exactly when rewriting would give the same bytes back.
6. A small message is cheap, however heavily its parts are shared.
7. A damaged or hostile message is refused. It never crashes or hangs the caller.

## Other rules
- Bytes compare only under one layout. Adding tables, or adding fields that aren't required at a table's end, leaves canonical messages canonical. Renaming a table, or changing a field's kind or default, may not.
- Input doesn't have to be aligned, and bytes that nothing links to are padding. So is a file identifier, if the layout has none.
- The table size in a vtable is ignored, even if a field lies beyond it, since some builders share a vtable between tables of different sizes.
- A default of NaN is the standard quiet NaN, whatever its sign or payload. Other NaNs in a message are kept.
- A text isn't checked to be UTF-8 or normalized, but it needs its zero byte.
- A union is refused if its tag is unknown, or if it has a tag without a link or a link without a tag.
- Objects may overlap, but a message is refused if those of one type add up to more than its size. A text or a collection counts as its items, and a table as four bytes and its fields, even those that hold defaults. Slots that the type doesn't have count too, once for each vtable. Otherwise a small message could hold gigabytes of distinct values.
- A message is refused if its canonical form would reach 2 GiB. That form can be larger than the input, since it's aligned and doesn't share an object between types. So is one with 2^32 or more objects, counting each once for every type that it's read as.
- A layout is refused if a table with all its fields present, or its vtable, would exceed 65,535 bytes. So is one with a field that has over 64 levels of structs and collections.
