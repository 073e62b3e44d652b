// Rewrites FlatBuffers messages into one canonical form, so that equal values have equal bytes.
// FORMAT.md defines the form.

pub module

import ./core/check
import ./core/reader
import ./core/schema
import ./core/shapes { Shapes }
import ./core/wire
import ./core/writer

pub type Table = schema.Table
pub type Field = schema.Field
pub type Kind = schema.Kind
pub type IfAbsent = schema.IfAbsent
pub type LayoutError = schema.LayoutError
pub type MessageError = wire.MessageError

// A checked description of one type of message. Make it once, and use it for many messages.
pub type Layout { shapes: Shapes }

// `root` names the table that a message begins with. Tables may refer to each other in any order.
// If there's an `identifier`, a message has to have those four bytes after its first four.
pub fn Layout.new(root: Str, tables: [Table], identifier: Str? = none) -> Layout fails LayoutError {
  Layout { shapes: shapes.compile(root, tables, identifier) }
}

// Returns the canonical form of a message. Under one layout, two messages get the same bytes
// exactly when their values are equal.
pub fn Layout.rewrite(self, message: [u8]) -> List<u8> fails MessageError {
  (graph, root) = reader.read_graph(@shapes, message)
  writer.write(@shapes, graph, root)
}

// Returns whether `rewrite` would give these same bytes back, so it's false for a damaged message.
// This makes one pass, and stops at the first difference.
pub fn Layout.is_canonical(self, message: [u8]) -> Bool { check.is_canonical(@shapes, message) }
