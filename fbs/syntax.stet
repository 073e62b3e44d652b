// What one file of a schema says, before any name is looked up.

import ../core/unordered { Collection }
import ./literal { Literal }
import ./location { Location }

pub data File {
  declarations: List<Declaration> = [],
  includes: List<Quoted> = [],
  roots: List<Reference> = [],
  identifiers: List<Quoted> = [],
}

// A dotted name, which is empty for no namespace. It's shared, so that a long one costs no more
// than its text.
pub type Namespace = Frozen<Text>

pub data Quoted { text: Text, location: Location }

// A type's name, as it was written in this namespace.
pub data Reference { name: Text, namespace: Namespace, location: Location }

pub data Declaration { name: Str, namespace: Namespace, location: Location, body: Body }

pub type Body = table(List<Field>) | struct(List<Field>) | enum(Enum) | union(List<Choice>)

// The field's type is `base`, inside a fixed array of `length` or that many levels of vectors.
pub data Field {
  name: Str,
  location: Location,
  base: Reference,
  vectors: Size,
  length: Literal?,
  default: Literal?,
  attributes: Attributes,
}

pub data Enum { underlying: Reference, is_flags: Bool, members: List<Member> }
pub data Member { name: Str, location: Location, value: Literal? }

// The name is the alias, or else the table's name as it was written.
pub data Choice { name: Text, target: Reference, tag: Literal? }

// The attributes that matter here.
pub data Attributes {
  id: i128? = none,
  collection: Collection = :list,
  is_required: Bool = false,
  is_deprecated: Bool = false,
  is_key: Bool = false,
  is_flags: Bool = false,
}
