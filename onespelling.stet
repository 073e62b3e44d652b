// Rewrites FlatBuffers messages into one canonical form, so that equal values have equal bytes.
// FORMAT.md defines the form.

pub module

import ./core/schema
import ./core/shapes { Shapes }

pub type Table = schema.Table
pub type Field = schema.Field
pub type Kind = schema.Kind
pub type IfAbsent = schema.IfAbsent
pub type LayoutError = schema.LayoutError

// A checked description of one type of message. Make it once, and use it for many messages.
pub type Layout { shapes: Shapes }

// `root` names the table that a message begins with. Tables may refer to each other in any order.
pub fn Layout.new(root: Str, tables: [Table]) -> Layout fails LayoutError {
  Layout { shapes: shapes.compile(root, tables) }
}
