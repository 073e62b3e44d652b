// The types in which a caller describes its messages.

// What a field or a collection's item holds.
pub type Kind =
  | bool
  | i8
  | u8
  | i16
  | u16
  | i32
  | u32
  | i64
  | u64
  | f32
  | f64
  | struct(List<Kind>)  // One or more bools, numbers or structs, which are stored in place.
  | text
  | table(Text)  // The table with this name.
  | list(Kind)   // The order of the items is part of the value.
  | bag(Kind)    // The order doesn't matter, but the number of times that an item appears does.
  | set(Kind)    // Neither matters.
  // One of up to `max_choices` tables. Only a field can be a union, and it takes two slots.
  | union(List<Text>)

// A union's tag is one byte, and 0 means that it's unset.
pub const max_choices = 255

// The most levels of structs and collections that one field's kind may have. Real layouts have a
// few. Compiling a kind recurses, and its time grows as the cube of its depth.
pub const max_nesting = 64

// What it means for a message to leave a field out.
pub type IfAbsent =
  | unset   // Absence differs from every value, so the field is never dropped.
  | refuse  // The field is required.
  // With the rest, absence means this default, so a field that holds it is dropped.
  | bool(Bool)
  | int(i128)
  | float(F64)  // For an f32, this is rounded to the nearest.
  | text(Text)
  | empty  // An empty text or collection, a struct of zeros, or a table with no field present.

pub data Field { name: Text, kind: Kind, if_absent: IfAbsent = :unset }

// The fields are in slot order. Their names are only for error messages and paths.
pub data Table { name: Text, fields: List<Field> }

// Each case has the table's name, the field's as in "Deed.owner", or the identifier.
pub type LayoutError =
  | unknown_table(Text)
  | duplicate_table(Text)
  | table_too_large(Text)
  | too_deep(Text)
  | bad_default(Text)
  | bad_struct(Text)
  | bad_union(Text)
  | bad_identifier(Text)

pub LayoutError is Shown {
  fn text(self) -> Text {
    match self {
      :unknown_table(name) => "there's no table named {name}"
      :duplicate_table(name) => "two tables are named {name}"
      :table_too_large(name) => "{name} or its vtable could exceed the format's 65,535 bytes"
      :too_deep(name) => "{name} has over {max_nesting} levels of structs and collections"
      :bad_default(name) => "the default of {name} isn't a value that the field can hold"
      :bad_struct(name) => "a struct in {name} is empty, or has a member that's stored as a link"
      :bad_union(name) =>
        "a union in {name} is inside a collection, or has over {max_choices} choices"
      :bad_identifier(text) => "the identifier {text} isn't four bytes long"
    }
  }
}

// Returns the name by which FORMAT.md orders objects. Changing one changes the canonical form.
pub fn type_name(kind: Kind) -> Text {
  match kind {
    :bool => "bool"
    :i8 => "i8"
    :u8 => "u8"
    :i16 => "i16"
    :u16 => "u16"
    :i32 => "i32"
    :u32 => "u32"
    :i64 => "i64"
    :u64 => "u64"
    :f32 => "f32"
    :f64 => "f64"
    :struct(members) => "struct({members.map(member => type_name(member)).join(",")})"
    :text => "text"
    :table(name) => "table({name})"
    :list(item) => "list({type_name(item)})"
    :bag(item) => "bag({type_name(item)})"
    :set(item) => "set({type_name(item)})"
    :union(names) => "union({names.join(",")})"
  }
}
