// Helpers that write one address in each of the ways that mail allows. They don't call the code
// that reads addresses.
import unicode

// The pieces are few, so that two drawn addresses are often the same or nearly so.
table LocalPiece | text: Str | capitals: Str | is_special: Bool {
  letter         | "a"       | "A"           | false
  other_letter   | "b"       | "B"           | false
  accented       | "é"       | "é"           | false
  dot            | "."       | "."           | false
  symbols        | "+'=?"    | "+'=?"        | false
  space          | " "       | " "           | true
  quote          | "\""      | "\""          | true
  backslash      | "\\"      | "\\"          | true
  at_sign        | "@"       | "@"           | true
  separators     | ",;:"     | ",;:"         | true
  opening        | "(<["     | "(<["         | true
  closing        | "]>)"     | "]>)"         | true
}

// No label looks like another.
table Label | text: Str | punycode: Str {
  plain     | "acme"    | "acme"
  hyphen    | "a-1_b"   | "a-1_b"
  accented  | "müller"  | "xn--mller-kva"
  greek     | "οδοσ"    | "xn--pxavbq"
  chinese   | "中国"    | "xn--fiqs8s"
}

type Labels = List<Label> where 1 <= it.size <= 3

// Two of these are the same address exactly when they're equal.
pub data DrawnAddress { local: List<LocalPiece>, labels: Labels }

type Quoting = only_if_needed | whole | each_word | each_character
type Script = composed | decomposed | punycode

pub data Spelling { quoting: Quoting, script: Script, in_capitals: Bool, has_final_dot: Bool }

pub fn DrawnAddress.local_part(self, spelling: Spelling) -> Text {
  local =
    @local.map(piece => if spelling.in_capitals { piece.capitals } else { piece.text }).join("")
  needs_quotes = @local.is_empty() or @local.any(piece => piece.is_special)
  match spelling.quoting {
    :only_if_needed if not needs_quotes => local
    :only_if_needed | :whole => quoted(local)
    :each_word => local.split('.').map(word => quoted(word)).join(".")
    :each_character => "\"{all_escaped(local)}\""
  }
}

pub fn DrawnAddress.domain(self, spelling: Spelling) -> Text {
  domain = @labels
    .map(label => match spelling.script {
      :composed => "{label.text}"
      :decomposed => label.text.replace("ü", "u\u{308}")
      :punycode => "{label.punycode}"
    })
    .join(".")
  cased = if spelling.in_capitals { unicode.upper(domain) } else { domain }
  if spelling.has_final_dot { "{cased}." } else { cased }
}

pub fn DrawnAddress.spelled(self, spelling: Spelling) -> Text {
  "{@local_part(spelling)}@{@domain(spelling)}"
}

pub fn quoted(text: Str) -> Text { "\"{text.replace("\\", "\\\\").replace("\"", "\\\"")}\"" }

pub fn all_escaped(text: Str) -> Text { text.char_list().map(c => "\\{c}").join("") }
