// Reads one file of a schema. Nothing here recurses, so no text can overflow the stack.

import ../core/unordered { Collection }
import ./lexer { Lexer, unescape }
import ./literal { Literal }
import ./location { SchemaError }
import ./syntax {
  Attributes, Body, Choice, Declaration, Enum, Field, File, Member, Namespace, Quoted, Reference,
}

type Parser { input: Lexer, namespace: Namespace }
  claim every method {
    if succeeds { @input.left() <= (old @input).left() }
  }

pub fn parse(name: Str?, text: Str) -> File fails SchemaError {
  var parser = Parser { input: Lexer.new(name, text), namespace: Frozen.of("") }, file = File {}
  while parser.input.token.kind is not :end {
    decreases parser.input.left()

    parser.statement(edit file)
  }

  file
}

fn Parser.statement(edit self, edit file: File) fails SchemaError {
  location = @input.location()
  keyword = @word("a declaration")
  match keyword {
    "table" | "struct" | "enum" | "union" => return file.declarations.push(@declaration(keyword))
    "rpc_service" => return @skip_service()
    "namespace" => @namespace = Frozen.of(if @is_at(";") { "" } else { @dotted_name() })
    "include" => file.includes.push(@quoted())
    "root_type" => file.roots.push(@reference())
    "file_identifier" => file.identifiers.push(@quoted())
    "file_extension" => _ = @quoted()
    "attribute" => _ = @attribute_name()
    else => fail location.error("expected a declaration, but found '{keyword}'")
  }

  @demand(";")
}

fn Parser.declaration(edit self, keyword: Str) -> Declaration fails SchemaError {
  location = @input.location()
  name = @word("a name")
  body: Body = match keyword {
    "table" => :table(@fields())
    "struct" => :struct(@fields())
    "enum" => :enum(@enum())
    else => :union(@choices())
  }

  Declaration { name, namespace: @namespace, location, body }
}

fn Parser.fields(edit self) -> List<Field> fails SchemaError {
  _ = @attributes()
  @demand("\{")
  var fields = List<Field>()
  while not @eat("}") {
    decreases @input.left()

    fields.push(@field())
  }

  fields
}

fn Parser.field(edit self) -> Field fails SchemaError {
  location = @input.location()
  name = @word("a field")
  @demand(":")

  var brackets: Size = 0
  while @eat("[") {
    decreases @input.left()

    brackets += 1
  }

  base = @reference()
  length: Literal? = if brackets == 1 and @eat(":") { @literal() } else { none }
  for _ in 0..brackets { @demand("]") }
  vectors = if length is none { brackets } else { 0 }

  default = @assigned()
  attributes = @attributes(is_vector: vectors > 0)
  @demand(";")
  Field { name, location, base, vectors, length, default, attributes }
}

fn Parser.enum(edit self) -> Enum fails SchemaError {
  @demand(":")
  underlying = @reference()
  is_flags = @attributes().is_flags
  @demand("\{")
  var members = List<Member>()
  while not @eat("}") {
    decreases @input.left()

    location = @input.location()
    name = @word("a member")
    members.push(Member { name, location, value: @assigned() })
    _ = @attributes()
    if not @is_at("}") { @demand(",") }
  }

  Enum { underlying, is_flags, members }
}

fn Parser.choices(edit self) -> List<Choice> fails SchemaError {
  _ = @attributes()
  @demand("\{")
  var choices = List<Choice>()
  while not @eat("}") {
    decreases @input.left()

    first = @reference()
    target = if @eat(":") { @reference() } else { first }
    choices.push(Choice { name: first.name, target, tag: @assigned() })
    _ = @attributes()
    if not @is_at("}") { @demand(",") }
  }

  choices
}

// A service only has to be good syntax.
fn Parser.skip_service(edit self) fails SchemaError {
  _ = @word("a name")
  _ = @attribute_list()
  @demand("\{")
  while not @eat("}") {
    decreases @input.left()

    _ = @word("a method")
    @demand("(")
    _ = @dotted_name()
    @demand(")")
    @demand(":")
    _ = @dotted_name()
    _ = @attribute_list()
    @demand(";")
  }
}

fn Parser.attributes(edit self, is_vector: Bool = false) -> Attributes fails SchemaError {
  var found = Attributes {}
  for (name, value) in @attribute_list() {
    match name.text {
      "id" if found.id is not none => fail name.location.error("id is given twice")
      "id" => found.id = value?.integer() else fail name.location.error("id needs a whole number")
      "required" => found.is_required = true
      "deprecated" => found.is_deprecated = true
      "key" => found.is_key = true
      "bit_flags" => found.is_flags = true
      "bag" | "set" => {
        collection: Collection = if name.text == "bag" { :bag } else { :set }
        if not is_vector { fail name.location.error("{name.text} is only for a vector") }
        if found.collection is not :list and found.collection != collection {
          fail name.location.error("a vector can't be both a bag and a set")
        }

        // The value may say no, and then ignoring it would give different lists the same bytes.
        if value is not none { fail name.location.error("{name.text} can't have a value") }
        found.collection = collection
      }
      // These change where things are stored, so ignoring them would misread messages.
      "force_align" | "offset64" | "vector64" =>
        fail name.location.error("{name.text} isn't supported")
      else => {}
    }
  }

  found
}

fn Parser.attribute_list(edit self) -> List<(Quoted, Literal?)> fails SchemaError {
  var list = List<(Quoted, Literal?)>()
  if not @eat("(") { return list }
  while not @eat(")") {
    decreases @input.left()

    name = @attribute_name()
    list.push((name, if @eat(":") { @literal() } else { none }))
    if not @is_at(")") { @demand(",") }
  }

  list
}

fn Parser.attribute_name(edit self) -> Quoted fails SchemaError {
  if @input.token.kind is :string { return @quoted() }
  location = @input.location()
  Quoted { text: @word("an attribute"), location }
}

// Returns the value after an `=`, if that comes next.
fn Parser.assigned(edit self) -> Literal? fails SchemaError {
  if @eat("=") { @literal() } else { none }
}

fn Parser.literal(edit self) -> Literal fails SchemaError {
  if @input.token.kind is :string { return :string(@quoted().text) }
  if @eat("[") {
    @demand("]")
    return :empty_vector
  }

  sign: Str = if @eat("-") { "-" } else if @eat("+") { "+" } else { "" }
  match @input.token.kind {
    :number => :number("{sign}{@consume()}")
    :word if sign == "" => :word(@consume())
    :word if @input.token.text.to_inf_or_nan() is not none => :number("{sign}{@consume()}")
    else => fail @unexpected("a value")
  }
}

fn Parser.reference(edit self) -> Reference fails SchemaError {
  claim if succeeds { @input.left() < (old @input).left() }

  location = @input.location()
  Reference { name: @dotted_name(), namespace: @namespace, location }
}

fn Parser.dotted_name(edit self) -> Text fails SchemaError {
  claim if succeeds { @input.left() < (old @input).left() }

  var name: Text = @word("a name")
  while @eat(".") {
    decreases @input.left()

    name.add(".{@word("a name")}")
  }

  name
}

fn Parser.quoted(edit self) -> Quoted fails SchemaError {
  if @input.token.kind is not :string { fail @unexpected("a string") }
  location = @input.location()
  Quoted {
    text: unescape(@consume()) else fail location.error("a string has a bad escape"),
    location,
  }
}

fn Parser.word(edit self, wanted: Str) -> Str fails SchemaError {
  from self

  if @input.token.kind is not :word { fail @unexpected(wanted) }
  @consume()
}

fn Parser.is_at(self, symbol: Str) -> Bool {
  @input.token.kind is :symbol and @input.token.text == symbol
}

fn Parser.eat(edit self, symbol: Str) -> Bool fails SchemaError {
  if not @is_at(symbol) { return false }
  @input.advance()
  true
}

fn Parser.demand(edit self, symbol: Str) fails SchemaError {
  if not @eat(symbol) { fail @unexpected("'{symbol}'") }
}

// Returns the current token's text, and moves past it.
fn Parser.consume(edit self) -> Str fails SchemaError {
  text = @input.token.text
  @input.advance()
  text
}

fn Parser.unexpected(self, wanted: Str) -> SchemaError {
  found: Text = match @input.token.kind {
    :end => "the end of the text"
    :string => "a string"
    :word | :number | :symbol => "'{@input.token.text}'"
  }

  @input.location().error("expected {wanted}, but found {found}")
}
