// Walks the syntax of a From or Reply-To field, for code that rewrites it before it's parsed.
import ./encoded_words
import ./quoting

// A quoted string, a comment, one of the `specials` or a space, or else the text up to the next
// special. `is_encoded` says that it starts inside an encoded word.
pub data Token { first: u8, text: [u8], is_encoded: Bool }

// An encoded word starts with `=`.
const specials = ascii_set("\"(<>@,;:=")

// `after_word` is how many bytes follow the latest encoded word.
pub type Scanner { pub readonly rest: [u8], after_word: Int }

pub fn Scanner.new(value: [u8]) -> Scanner { Scanner { rest: value, after_word: value.size } }

// Returns none at the end, or at a quote or a comment that isn't closed. That's left in `rest`.
pub fn Scanner.next(edit self) -> Token? {
  claim if result is some(token) {
    @rest.size + token.text.size == old @rest.size
      and token.text.size >= if token.first == '(' { 2 } else { 1 }
  }

  rest = @rest
  first = try rest.first()
  size = match first {
    '"' | '(' => try quoting.enclosed_size(rest)
    _ if specials.has(first) or first.is_space() => 1
    else => 1 + (rest[1..].find_in(specials) else rest.size - 1)
  }

  if first == '=' and encoded_words.skip_word(rest) is some(after) { @after_word = after.size }
  @rest = rest[size..]
  Token { first, text: rest[..size], is_encoded: rest.size > @after_word }
}

pub fn Token.is_blank(self) -> Bool { @first == '(' or @first.is_space() }

// How much of a mailbox has gone by, apart from comments and space.
pub type Progress = nothing | words | bare_address | in_brackets | after_brackets

pub fn Progress.after(self, token: Token) -> Progress {
  if token.is_blank() { self } else { advanced(self, token.first, token.is_encoded) }
}

// A name may hold a comma, as in `Lee, Ann <ann@acme.example>`. It may hold the other separators in
// an encoded word.
table advanced(progress: Progress, byte: u8, is_encoded: Bool) -> Progress {
  :in_brackets | '>'               | _    => :after_brackets
  :in_brackets | _                 | _    => :in_brackets
  _            | '<'               | _    => :in_brackets
  _            | '@'               | _    => :bare_address
  :words       | ','               | _    => :words
  :words       | ';' or ':'        | true => :words
  _            | ',' or ';' or ':' | _    => :nothing
  :nothing     | _                 | _    => :words
  _            | _                 | _    => progress
}
