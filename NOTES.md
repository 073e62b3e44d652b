# Notes

## Open questions
None.

## Rules that must always hold
1. Two messages are rewritten to the same bytes exactly when their values are equal, whatever their order, padding, sharing or explicit defaults.
2. The result holds the value that went in. So a default is dropped only where the layout says that absence means the same thing, and a message with something that the layout doesn't describe is refused.
3. Rewriting a canonical message changes nothing, and the check says yes exactly when rewriting without a limit would give the same bytes back.
4. A damaged or hostile message is refused, and any text of a schema, with any names of files, gives a layout or an error. Neither ever crashes or hangs the caller.
5. A small message is cheap, however heavily its parts are shared. Under a limit, none makes a call use more memory than README.md says, whatever the layout.
6. A valid message is refused as too large only if it is.
7. Under a limit, a call gives what it would give without one, or it refuses. A result is never larger than its limit, and is itself accepted under that limit.
8. A schema gives the same answers as the hand-made layout that says the same. Comments, spacing, the order of a namespace's declarations and their division into files and folders never change those answers.
9. The places depend only on the two values, and not on how they're encoded or which message comes first. When at least one is asked for, there are none exactly when the two are rewritten to the same bytes.
10. A comparison is refused exactly when rewriting would refuse one of its messages. It gives that error, and says which message is at fault, or the first if both are.
11. Any layout can be a constant, and all three calls work on it.
12. A program that adds the package can prove that each of the three calls never panics.

## Other rules
### Messages
- Bytes compare only under one layout. For stored messages to stay canonical, a new field has to be at its table's end and not be required. Changing a field's kind or default may change their bytes.
- Input doesn't have to be aligned.
- The table size in a vtable is ignored, even if a field lies beyond it, since some builders share a vtable between tables of different sizes.
- A text is compared byte by byte. It isn't checked to be UTF-8 or normalized, but it needs its zero byte.
- A union is refused if its tag is unknown, or if it has a tag without a link or a link without a tag.
- When objects are added up, for overlap or for a limit, each counts once for every type that it's read as. A text or a collection counts as its items, and a table as four bytes and its fields, even those that hold defaults. Slots that the type doesn't have count too, once for each vtable.
- If a message is over its limit and has another fault too, either error may be given.

### Layouts
- A layout is refused if a table with all its fields present, or its vtable, would exceed 65,535 bytes. So is one with a field that has over 64 levels of structs and collections. That goes for a schema's layout too, and a hand-made one's size has no other limit.
- A default of NaN is the standard quiet NaN, whatever its sign or payload. Other NaNs in a message are kept.

### Places
- A limit never drops or shortens a place.
- Two unions have the same choice only if their tags are equal, even where two choices name one table.
- A path has the layout's names as they are, so a hand-made layout with repeated names, or with dots in them, can show two places alike.

### Schemas
- An `include` may come anywhere among the declarations.
- The name that a file is passed under is taken as it is, so one passed as `./a.fbs` isn't found by "a.fbs". A file that's passed under two names is two files.
- Only `/` divides a file's path. An empty part, as in `a//b` or `/a`, is kept. Neither that nor a `..` is a folder that a `..` can cancel.
- An included file's root and identifier, and all of an `rpc_service`, only have to be good syntax. The main text may repeat its own root and identifier, but two that differ are refused, since their order would decide.
- A missing root is reported at line 1, and a text that stops early at its last token. A line, and a `//` comment, ends at LF, CR LF or CR.
- A string may be in either kind of quotes, and has JSON's escapes, `\'` and `\xHH`. It has to be UTF-8, and on one line. A byte order mark at a file's start is skipped.
- A number's name, `bool` and `string` always mean the built-in types. Any other name is looked for in its own namespace, and then in each one around that, from the nearest.
- A vector may hold vectors, and then `bag` or `set` applies to the outermost. A fixed array is only for a struct's member, has one or more items, and can't hold arrays.
- A bool's default is `true`, `false`, 0 or 1. An integer's can't be a bool or have a fraction. A float's may be any number, even `0x1.8p3`, and is rounded once, to the nearest.
- An enum's default may be any number that fits, or a member, with or without quotes. Only `bit_flags` allows a list, which may be empty. Two members may have the same value.
- Any field of a table may be `required`, even a number, or have `= null`, which counts as a default. A default is refused on a required field and on a string that's a `key`, unless the field is deprecated.
- A struct's member is never absent, so it can't have a default other than 0, and its `id`, `required` and `deprecated` are ignored. That may be any number that's zero, or whatever means 0 in a table's field of that type: `false`, an enum's member or an empty list of flags. A fixed array goes by its items' type.
- A `key` rules out a bag or a set even if it's deprecated.
- A declaration is checked even if nothing uses it. So an empty struct, one with over 64 levels and a union with over 255 choices are always refused.
- Toward a schema's limit, a type's full name counts 4 a byte, each time that it's declared or tried in a lookup, and so does a table's field's, such as `Land.Deed.fee`. That field's type counts 32 for each number, bool, string, struct, vector, union and table in it, and 4 a byte for those tables' names. With vectors of vectors, the type counts once for each level.
