# Notes

## Open questions
None.

## Rules that must always hold
1. Two messages with equal values are rewritten to the same bytes, whatever their order, padding, sharing or explicit defaults.
2. Two messages with different values are never rewritten to the same bytes. The result holds the value that went in, and a message with something that the layout doesn't describe is refused.
3. Rewriting a canonical message changes nothing.
4. A default is dropped only where the layout says that absence means the same thing.
5. The check says yes exactly when rewriting would give the same bytes back. It answers for a call without a limit.
6. A small message is cheap, however heavily its parts are shared.
7. A damaged or hostile message is refused. It never crashes or hangs the caller.
8. A valid message is refused as too large only if it is.
9. A limit never changes the bytes. A call gives what it would give without one, or it refuses.
10. A result is never larger than its limit, and is itself accepted under that limit.
11. Under a limit, no message makes a call use more memory than README.md says, whatever the layout.
12. A schema's layout gives the same answers as the hand-made one that says the same. So a field is dropped only if the schema says that absence means that value.
13. Comments, spacing and the order of a namespace's declarations never change the bytes.
14. Any text of a schema, with any names of files, gives a layout or an error. None crashes or hangs the caller.
15. When at least one place is asked for, two messages have no places exactly when they're rewritten to the same bytes.
16. The places depend only on the two values, and not on how they're encoded or which message comes first.
17. A comparison is refused exactly when rewriting would refuse one of its messages. It gives that error, and says which message is at fault, or the first if both are.
18. A schema in folders gives the same answers as its files' declarations would in one text.
19. Any layout can be a constant, and all three calls work on it.
20. A program that adds the package can prove that each of the three calls never panics.

## Other rules
- Layouts come from people whom we trust. A hand-made one's size has no limit, and time may grow with the number of fields in a table's type.
- Messages are in the FlatBuffers binary format. The canonical order is breadth first from the leaves up, with ties settled by content.
- Floats are equal only if their bits are, so 0.0 and -0.0 differ, and so may two NaNs.
- A repeated item counts in a bag, and doesn't in a set.
- Bytes compare only under one layout. Adding tables, or adding fields that aren't required at a table's end, leaves canonical messages canonical. Renaming a table, or changing a field's kind or default, may not.
- Input doesn't have to be aligned, and bytes that nothing links to are padding. So is a file identifier, if the layout has none.
- The table size in a vtable is ignored, even if a field lies beyond it, since some builders share a vtable between tables of different sizes.
- A default of NaN is the standard quiet NaN, whatever its sign or payload. Other NaNs in a message are kept.
- A text isn't checked to be UTF-8 or normalized, but it needs its zero byte.
- A union is refused if its tag is unknown, or if it has a tag without a link or a link without a tag.
- Objects may overlap, but a message is refused if those of one type add up to more than its size. A text or a collection counts as its items, and a table as four bytes and its fields, even those that hold defaults. Slots that the type doesn't have count too, once for each vtable. Otherwise a small message could hold gigabytes of distinct values.
- Under a limit, a message that would otherwise be accepted is refused in just two cases: its result would be larger than the limit, or its objects add up to more than its size plus the limit. They count as they do for overlap, once for each type that they're read as, and all the types are added together. That refusal has an error of its own. If another reason applies too, either error may be given.
- A message is refused if its canonical form would reach 2 GiB. That form can be larger than the input, since it's aligned and doesn't share an object between types. So is one with 2^32 or more objects, counting each once for every type that it's read as.
- A layout is refused if a table with all its fields present, or its vtable, would exceed 65,535 bytes. So is one with a field that has over 64 levels of structs and collections.

### Places
- A comparison's limit applies to each message by itself. It never drops or shortens a place.
- Two unions have the same choice only if their tags are equal, even where two choices name one table.
- A path has the layout's names as they are, so a hand-made layout with repeated names, or with dots in them, can show two places alike.

### Schemas
- An `include` may come anywhere among the declarations.
- The name that a file is passed under is taken as it is, so one passed as `./a.fbs` isn't found by "a.fbs". A file that's passed under two names is two files.
- Only `/` divides a path. An empty part, as in `a//b` or `/a`, is kept. Neither that nor a `..` is a folder that a `..` can cancel.
- An included file's root and identifier only have to be good syntax. The main text may repeat its own, but two that differ are refused, since their order would decide.
- A missing root is reported at line 1, and a text that stops early at its last token. A line, and a `//` comment, ends at LF, CR LF or CR.
- A string may be in either kind of quotes, and has JSON's escapes, `\'` and `\xHH`. It has to be UTF-8, and on one line. A byte order mark at a file's start is skipped.
- A number's name, `bool` and `string` always mean the built-in types.
- A vector may hold vectors, and then `bag` or `set` applies to the outermost. A fixed array is only for a struct's member, has one or more items, and can't hold arrays.
- A bool's default is `true`, `false`, 0 or 1. An integer's can't be a bool or have a fraction. A float's may be any number, even `0x1.8p3`, and is rounded once, to the nearest.
- An enum's default may be any number that fits, or a member, with or without quotes. Only `bit_flags` allows a list, which may be empty. Two members may have the same value.
- `= null` is allowed on any field of a table. It counts as a default, so it's refused on a required field, and so is any default on a string that's a `key`. A deprecated field may have one.
- A number may be `required`. A value that's given to `required`, `deprecated`, `key` or `bit_flags` is ignored, even if it's `false`. So are all of an `rpc_service`'s attributes, even `set` with a value.
- A struct's member is never absent, so it can't have a default other than 0, and its `id`, `required` and `deprecated` are ignored. That may be any number that's zero, or whatever means 0 in a table's field of that type: `false`, an enum's member or an empty list of flags. A fixed array goes by its items' type.
- A deprecated `key` still rules out a bag or a set.
- A declaration is checked even if nothing uses it. So an empty struct, one with over 64 levels and a union with over 255 choices are always refused.
- A schema is refused if it expands to more than its limit. A type's full name counts 4 a byte, each time that it's declared or tried in a lookup, and so does a table's field's, such as `Land.Deed.fee`. That field's type counts 32 for each number, bool, string, struct, vector, union and table in it, and 4 a byte for those tables' names. With vectors of vectors, the type counts once for each level.
