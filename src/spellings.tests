// Helpers that write one address or name in each of the ways that mail allows. They don't call the
// code that reads it.
import codec
import unicode

// The pieces are few, so that two drawn addresses are often the same or nearly so.
table LocalPiece | text: Str | capitals: Str | is_special: Bool {
  letter         | "a"       | "A"           | false
  other_letter   | "b"       | "B"           | false
  accented       | "é"       | "é"           | false
  dot            | "."       | "."           | false
  symbols        | "+'=?"    | "+'=?"        | false
  space          | " "       | " "           | true
  quote          | "\""      | "\""          | true
  backslash      | "\\"      | "\\"          | true
  at_sign        | "@"       | "@"           | true
  separators     | ",;:"     | ",;:"         | true
  opening        | "(<["     | "(<["         | true
  closing        | "]>)"     | "]>)"         | true
}

// No label looks like another.
table Label | text: Str | punycode: Str {
  plain     | "acme"    | "acme"
  hyphen    | "a-1_b"   | "a-1_b"
  accented  | "müller"  | "xn--mller-kva"
  greek     | "οδοσ"    | "xn--pxavbq"
  chinese   | "中国"    | "xn--fiqs8s"
}

type Labels = List<Label> where 1 <= it.size <= 3

// Two of these are the same address exactly when they're equal.
pub data DrawnAddress { local: List<LocalPiece>, labels: Labels }

type Quoting = only_if_needed | whole | each_word | each_character
type Script = composed | decomposed | punycode

pub data Spelling { quoting: Quoting, script: Script, in_capitals: Bool, has_final_dot: Bool }

pub fn DrawnAddress.local_part(self, spelling: Spelling) -> Text {
  local =
    @local.map(piece => if spelling.in_capitals { piece.capitals } else { piece.text }).join("")
  needs_quotes = @local.is_empty() or @local.any(piece => piece.is_special)
  match spelling.quoting {
    :only_if_needed if not needs_quotes => local
    :only_if_needed | :whole => quoted(local)
    :each_word => local.split('.').map(word => quoted(word)).join(".")
    :each_character => "\"{all_escaped(local)}\""
  }
}

pub fn DrawnAddress.domain(self, spelling: Spelling) -> Text {
  domain = @labels
    .map(label => match spelling.script {
      :composed => "{label.text}"
      :decomposed => label.text.replace("ü", "u\u{308}")
      :punycode => "{label.punycode}"
    })
    .join(".")
  cased = if spelling.in_capitals { unicode.upper(domain) } else { domain }
  if spelling.has_final_dot { "{cased}." } else { cased }
}

pub fn DrawnAddress.spelled(self, spelling: Spelling) -> Text {
  "{@local_part(spelling)}@{@domain(spelling)}"
}

// No two words are the same once they're folded. An atom can be written without quotes.
table Word | text: Str | variant: Str  | is_atom: Bool {
  ann      | "Ann"     | "aNN"         | true
  lee      | "Lee"     | "LEE"         | true
  initial  | "Q."      | "q."          | true
  irish    | "O'Neil"  | "o'neil"      | true
  accented | "José"    | "JOSE\u{301}" | true
  sharp_s  | "Strauß"  | "STRAUSS"     | true
  russian  | "Иван"    | "ИВАН"        | true
  comma    | "Lee,"    | "lee,"        | false
  nickname | `"Al"`    | `"AL"`        | false
  team     | "(Sales)" | "(sales)"     | false
  unclosed | "(a;b:"   | "(A;B:"       | false
  slash    | "a\\b"    | "A\\B"        | false
  address  | "<a@b>"   | "<A@B>"       | false
}

type Words = List<Word> where 1 <= it.size <= 3

// Two of these are the same name exactly when they're equal.
pub data DrawnName { words: Words }

pub fn DrawnName.text(self) -> Text { @words.map(word => "{word.text}").join(" ") }

pub table Gap | text: Str {
  space       | " "
  several     | " \t "
  folded      | "\r\n "
  no_break    | "\u{a0}"
}

pub type NameForm =
  | words
  | words_between_comments
  | quoted_whole
  | escaped
  | base64
  | q_encoded
  | one_encoded_word_each
  | encoded_in_quotes
  | comment
  | escaped_comment
  | encoded_comment
  | comment_after_brackets

// Returns a mailbox that has this name and the given address.
pub fn DrawnName.mailbox(self, address: Str, form: NameForm, gap: Gap, is_varied: Bool) -> Text {
  shown = @words.map(word => "{if is_varied { word.variant } else { word.text }}")
  name = shown.join(gap.text)
  words =
    List.filled_by(shown.size, at => if @words[at].is_atom { shown[at] } else { quoted(shown[at]) })
  unfolded = name.replace("\r\n", "")
  match form {
    :words => "{words.join(gap.text)} <{address}>"
    :words_between_comments => "(a){words.join(`(b \) (c) <d@e>, ")`)}(f)<{address}>(g)"
    :quoted_whole => "{quoted(name)}<{address}>"
    :escaped => "\"{all_escaped(unfolded)}\" <{address}>"
    :base64 => "{base64_word(name)} <{address}>"
    :q_encoded => "{q_word(name)} <{address}>"
    :one_encoded_word_each =>
      "{name.char_list().map(c => base64_word("{c}")).join("\r\n ")} <{address}>"
    :encoded_in_quotes => "\"{q_word(name)}\" <{address}>"
    :comment => "{address} {comment(name)}"
    :escaped_comment => "{address}({all_escaped(unfolded)})"
    :encoded_comment => "{address} ({q_word(name)})"
    :comment_after_brackets => "<{address}> {comment(name)}"
  }
}

type WordForm = plain | quoted_word | encoded | quoted_encoded

// Each of these stands for a space between two words.
table Separator | text: Str {
  space         | " "
  folded        | "\r\n\t"
  comment       | "(x)"
  comments      | " (x) (y) "
  empty_quotes  | ` "" `
  quoted_space  | `" "`
}

pub data WordSpelling { form: WordForm, separator: Separator }

// Writes each word in a form of its own.
pub fn DrawnName.mixed(self, spellings: [WordSpelling; 3]) -> Text {
  var name = ""
  for at, word in @words {
    WordSpelling { form, separator } = spellings[at]
    if at > 0 { name.add(separator.text) }

    // Space between two encoded words doesn't count (RFC 2047, 6.2), so it has to be encoded too.
    needs_space = at > 0 and spellings[at - 1].form == :encoded and separator is :space | :folded
    name.add(match form {
      :plain if word.is_atom => "{word.text}"
      :plain | :quoted_word => quoted(word.text)
      :encoded => q_word(if needs_space { " {word.text}" } else { "{word.text}" })
      :quoted_encoded => quoted(base64_word(word.text))
    })
  }

  name
}

// A word with no byte-order mark carries on from the one before, perhaps inside a character.
table Mark      | charset: Str | bytes: Str {
  big_endian    | "utf-16"     | "feff"
  little_endian | "utf-16"     | "fffe"
  named_big     | "UTF-16BE"   | "feff"
  named_little  | "UTF-16LE"   | "fffe"
  utf8          | "utf-8"      | "efbbbf"
}

// Some characters that start with a mark. They're split into two words if there's an `unmarked`.
pub data Run { mark: Mark, chars: u8, unmarked: u8?, is_base64: Bool }

// Writes `text` as one run after another, of which the last takes all that's left.
pub fn marked_words(text: Str, runs: [Run]) -> List<Text> {
  chars = text.char_list()
  var words = List<Text>(), start = 0
  for at, run in runs {
    left = chars.size - start
    size = if at == runs.size - 1 { left } else { Int(run.chars) % (left + 1) }
    bytes = chars[start..start + size].flat_map(c => run.mark.encoded(c))
    start += size

    cut = if run.unmarked is some(count) { Int(count) % (bytes.size + 1) } else { bytes.size }
    mark = codec.from_hex(run.mark.bytes) else panic("it's hex")
    words.push(run.word(mark + bytes[..cut]))
    if run.unmarked is not none { words.push(run.word(bytes[cut..])) }
  }

  words
}

// The names here need no surrogates.
fn Mark.encoded(self, c: Char) -> List<u8> {
  match self {
    :big_endian | :named_big => u16(Int(c)).be_bytes().list()
    :little_endian | :named_little => u16(Int(c)).le_bytes().list()
    :utf8 => concat(["{c}"])
  }
}

fn Run.word(self, bytes: [u8]) -> Text {
  if @is_base64 { return "=?{@mark.charset}?B?{codec.base64(bytes)}?=" }
  "=?{@mark.charset}?q?{bytes.map(byte => "={Int(byte).hex(2)}").join("")}?="
}

fn base64_word(text: Str) -> Text { "=?UTF-8?B?{codec.base64(text)}?=" }

fn q_word(text: Str) -> Text {
  encoded = text.bytes.map(byte => match byte {
    ' ' => "_"
    'a'..='z' | 'A'..='Z' => "{Char(byte)}"
    else => "={Int(byte).hex(2).upper_ascii()}"
  })

  "=?utf-8?q?{encoded.join("")}?="
}

fn comment(text: Str) -> Text {
  "({text.replace("\\", "\\\\").replace("(", "\\(").replace(")", "\\)")})"
}

pub fn quoted(text: Str) -> Text { "\"{text.replace("\\", "\\\\").replace("\"", "\\\"")}\"" }

pub fn all_escaped(text: Str) -> Text { text.char_list().map(c => "\\{c}").join("") }
