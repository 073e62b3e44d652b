fn tokens(text: Str) -> List<Token> {
  var lexer = Lexer.new(none, text), all = List<Token>()
  while lexer.token.kind is not :end {
    all.push(lexer.token)
    lexer.advance()
  }

  all
}

fn spelled(text: Str) -> Text { tokens(text).map(token => token.text).join(" ") }

test "tokens need no spaces between them" {
  found = tokens(`a_1:B.c=-1.5e-3("x y")`)
  expect found.map(token => token.text).join("|") == "a_1|:|B|.|c|=|-|1.5e-3|(|x y|)"
  expect [0, 1, 7, 9].map(at => found[at].kind) == [:word, :symbol, :number, :string]
}

test "comments and a byte order mark are skipped" {
  expect spelled("\u{feff}a // b /* é\nc /* // d\n * / */ e /**/ f /*/ g */ /// h") == "a c e f"
  expect spelled(`"// a" '/* b'`) == "// a /* b"
}

test "each kind of line end counts once, and ends a comment" {
  end = each("\n", "\r\n", "\r")
  expect tokens("a // x{end}b /*{end}{end}*/ c{end}{end}d").map(token => token.line) == [1, 2, 4, 6]
}

test "the end is on the last token's line" {
  var lexer = Lexer.new("a.fbs", "\nx\n\n")
  lexer.advance()
  expect "{lexer.location().error("more")}" == "a.fbs, line 2: more"
}

test "a number is one token" {
  number = each("0", "007", "1.", ".5", "1e9", "1.5E+3", "0xfE", "0X1.8p-3", "0x.8P1")
  expect tokens(number) == [Token { kind: :number, text: number, line: 1 }]
}

test "what isn't a token is refused on the line where it begins" {
  (text, problem) = each(
    ("/* a\n\n", "a comment is never closed"),
    ("\"a\nb\"", "a string is never closed"),
    (`'a\'`, "a string is never closed"),
    ("0x", "0x isn't a number"),
    ("1e+", "1e+ isn't a number"),
    ("12ab", "12ab isn't a number"),
    ("/", "the character U+002F can't be here"),
    ("é", "the character U+00E9 can't be here"),
  )

  expect spelled("a\n{text}") fails SchemaError { file: none, line: 2, problem }
}

test "a string ends at its own quote, unless that's escaped" {
  expect tokens(`"a'\"\\" 'b"\''`).map(token => token.text) == [`a'\"\\`, `b"\'`]
}

test "escapes stand for their characters" {
  expect unescape(`a\b\t\n\f\r\"\'\\\/`) == "a\u{8}\t\n\u{c}\r\"'\\/"
  expect unescape(`\x41\xc3\xA9\u00e9\ud83d\ude00é`) == "Aéé😀é"
  expect unescape(each(`\`, `\0`, `\x4`, `\x+4`, `\xff`, `\u00e`, `\ud83d`)) is none
}
