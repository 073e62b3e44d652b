// Says where a schema is at fault.

// `file` is an included file's name, or none for the main text. Lines count from 1.
pub data SchemaError { file: Text?, line: Int, problem: Text }

pub SchemaError is Shown {
  fn text(self) -> Text { "{@file else "the main text"}, line {@line}: {@problem}" }
}

pub data Location { file: Str?, line: Int }

pub fn Location.error(self, problem: Str) -> SchemaError {
  SchemaError { file: @file, line: @line, problem }
}
