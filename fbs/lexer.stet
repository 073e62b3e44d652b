// Splits a schema's text into tokens, and leaves out its spacing and comments.

import scan { Scanner }
import ./location { Location, SchemaError }

// A number has no sign, since that's a symbol. A string's text is what's between its quotes, with
// the escapes still in it.
pub type TokenKind = word | number | string | symbol | end
pub data Token { kind: TokenKind, text: Str, line: Int }

const blanks = ascii_set(" \t")
const line_ends = ascii_set("\r\n")
const symbols = ascii_set("\{}()[]:;,.=+-")
const digits = ascii_set_where(c => c.is_digit())
const hex_digits = ascii_set_where(c => c.to_digit(16) is not none)
const word_parts = ascii_set_where(c => c.is_letter() or c.is_digit() or c == '_')

// Reads one token at a time. At the end of the text, `token` stays an :end on the last one's line.
pub type Lexer { file: Str?, input: Scanner, line: Int, pub readonly token: Token }

pub fn Lexer.new(file: Str?, text: Str) -> Lexer fails SchemaError {
  input = scan.new(text.trim_prefix("\u{feff}"))
  var lexer = Lexer { file, input, line: 1, token: Token { kind: :end, text: "", line: 1 } }
  lexer.advance()
  lexer
}

// Returns where the current token is.
pub fn Lexer.location(self) -> Location { Location { file: @file, line: @token.line } }

// How much is still to be read, with the current token.
pub spec fn Lexer.left(self) -> Int {
  @input.remaining() + if @token.kind is :end { 0 } else { 1 }
}

pub fn Lexer.advance(edit self) fails SchemaError {
  claim if succeeds { @left() <= (old self).left() }
  claim if succeeds and old @token.kind is not :end { @left() < (old self).left() }

  @skip_spacing()
  first = @input.peek() else {
    @token = Token { kind: :end, text: "", line: @token.line }
    return
  }

  @token = Token { kind: :symbol, text: "", line: @line }
  start = @input.offset()
  if first is '"' | '\'' {
    @token = Token { kind: :string, text: @string(first), line: @line }
  } else if first.is_digit() or (first == '.' and @input.rest.get(1) is some('0'..='9')) {
    is_valid = skip_number(edit @input)
    @token = Token { kind: :number, text: @input.text_since(start), line: @line }
    if not is_valid { fail @location().error("{@token.text} isn't a number") }
  } else if first is 'a'..='z' | 'A'..='Z' | '_' {
    @token = Token { kind: :word, text: @input.eat_while(word_parts), line: @line }
  } else if symbols.has(@input.rest[0]) {
    _ = @input.next()
    @token = Token { kind: :symbol, text: @input.text_since(start), line: @line }
  } else {
    fail @location().error("the character U+{Int(first).hex(4).upper_ascii()} can't be here")
  }
}

fn Lexer.skip_spacing(edit self) fails SchemaError {
  loop {
    @input.skip_while(blanks)
    if @input.eat("\r\n") or @input.eat("\n") or @input.eat("\r") {
      @line += 1
    } else if @input.eat("//") {
      _ = @input.eat_until_one_of(line_ends)
    } else if @input.eat("/*") {
      comment = @input.eat_until_text("*/")
      if not @input.eat("*/") {
        fail Location { file: @file, line: @line }.error("a comment is never closed")
      }

      @line += comment.count("\n") + comment.count("\r") - comment.count("\r\n")
    } else {
      return
    }
  }
}

fn Lexer.string(edit self, quote: Char) -> Str fails SchemaError {
  _ = @input.next()
  start = @input.offset()
  var is_escaped = false
  while @input.peek() is some(next) and next is not '\r' | '\n' {
    if next == quote and not is_escaped {
      text = @input.text_since(start)
      _ = @input.next()
      return text
    }

    is_escaped = next == '\\' and not is_escaped
    _ = @input.next()
  }

  fail @location().error("a string is never closed")
}

// Returns whether the number is well formed, and isn't joined to a word.
fn skip_number(edit input: Scanner) -> Bool {
  is_hex = input.eat("0x") or input.eat("0X")
  allowed = if is_hex { hex_digits } else { digits }
  whole = input.eat_while(allowed)
  fraction = if input.eat(".") { input.eat_while(allowed) } else { "" }
  var is_valid = not whole.is_empty() or not fraction.is_empty()

  (lower, upper) = if is_hex { ("p", "P") } else { ("e", "E") }
  if input.eat(lower) or input.eat(upper) {
    _ = input.eat("+") or input.eat("-")
    if input.eat_while(digits).is_empty() { is_valid = false }
  }

  input.eat_while(word_parts).is_empty() and is_valid
}

// Returns what a string token stands for, or none if it has a bad escape or wouldn't be UTF-8.
pub fn unescape(text: [u8]) -> Text? {
  var bytes = List<u8>(), rest = text
  while rest.find('\\') is some(at) {
    bytes.extend(rest[..at])
    escape = rest[at..]
    code = try escape.get(1)
    if code == 'u' {
      (character, size) = try scan.unicode_escape(escape)
      bytes.extend("{character}")
      rest = escape[size..]
    } else if code == 'x' {
      bytes.push(try u8.of(try (try escape.slice(2, 4)).parse_digits(16)))
      rest = escape[4..]
    } else {
      bytes.push(try escaped_byte(code))
      rest = escape[2..]
    }
  }

  bytes.extend(rest)
  bytes.into_text()
}

table escaped_byte(code: u8) -> u8? {
  'b'                        => 8
  't'                        => '\t'
  'n'                        => '\n'
  'f'                        => 12
  'r'                        => '\r'
  '"' or '\'' or '\\' or '/' => code
  else                       => none
}
