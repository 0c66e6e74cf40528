// Tries the whole check on drawn jumbles of a field's syntax, whichever module they trouble.
import ./charsets { ContentType }
import ./mail
import ./samples { described, findings, outcome_of, reply_warning, warned }

// What a From field is made of. Text that's drawn a character at a time seldom gets past its
// syntax.
table Syntax     | text: Str {
  name           | "Ann Lee"
  local          | "ann"
  at_sign        | "@"
  trusted        | "acme"
  lookalike      | "acrne"
  ending         | ".example"
  dot            | "."
  ace_prefix     | "xn--"
  punycode       | "mller-kva"
  address        | "x@acm3.example"
  bracketed      | " <x@m\u{443}ller.example>"
  open_angle     | "<"
  close_angle    | ">"
  open_comment   | "("
  close_comment  | ")"
  quote          | "\""
  backslash      | "\\"
  comma          | ","
  semicolon      | ";"
  colon          | ":"
  open_literal   | "["
  close_literal  | "]"
  space          | " "
  fold           | "\r\n "
  lone_cr        | "\r"
  from           | "\nFrom: "
  subject        | "\nSubject: "
  date           | "\nDate: "
  utf8_word      | "=?utf-8?q?"
  utf16_word     | "=?utf-16?b?"
  chinese_word   | "=?gb18030?q?"
  japanese_word  | "=?iso-2022-jp?q?"
  encoded_escape | "=1B"
  encoded_lf     | "=0A"
  word_end       | "?="
  invisible      | "\u{200b}"
  accent         | "\u{301}"
  right_to_left  | "\u{202e}"
}

type Fragment = syntax(Syntax) | byte(u8) | text(Text)

fn Fragment.bytes(self) -> List<u8> {
  match self {
    :syntax(piece) => copy piece.text.bytes
    :byte(byte) => [byte]
    :text(text) => copy text.bytes
  }
}

fn reasons_in(lines: [Text]) -> List<Text> { lines.filter(line => line.starts_with("  Reason: ")) }

// Checks rules 6, 7 and 10 of NOTES.md on a message that starts with this From field.
fn expect_safe_outcome(from: [u8]) {
  message = concat(["From: ", from, "\n\nBody\n"])
  (entry, by_hand) = (described(message), warned(message))
  if by_hand is none {
    expect from.has('@') and not mail.read(message).senders.is_empty()
  }

  with_near = described(message, with_near: true) else []
  expect reasons_in(with_near) == reasons_in(entry else [])
  for line in (entry else []) + with_near + [by_hand else ""] {
    expect line.chars.all(c => not c.is_unsafe_to_print())
  }
}

test "no bytes in a From field stop the check" (from: List<u8>) { expect_safe_outcome(from) }

test "no jumble of a From field's syntax stops the check" (parts: List<Fragment>) {
  expect_safe_outcome(parts.flat_map(part => part.bytes()))
}

test "no jumble beside a forgery gets it passed as clean" (parts: List<Fragment>, is_first: Bool) {
  // A line break could end the header, and so leave the forgery in the body.
  jumble = parts.flat_map(part => part.bytes()).replace("\n", "")
  forgery = each("Ann Lee <x@y.example>", "x@acm3.example")
  fields = if is_first { [concat([forgery]), jumble] } else { [jumble, concat([forgery])] }
  message = concat(["From: ", fields[0], "\nFrom: ", fields[1], "\n\n"])
  expect described(message) is not none
}

test "no later line of the header hides a forgery" (parts: List<Fragment>) {
  // An indented line would be part of the From field.
  later = parts.flat_map(part => part.bytes())
  forgery = each(
    "Ann Lee <x@y.example>",
    "x@y.example (Ann Lee)",
    "x@acm3.example",
    "Ann Lee <root>",
    "root (Ann Lee)",
    "Bob Ray (Accounts) <root>",
    "x y@acm3.example",
  )
  end = each("\n", "\r\n", "\r")
  message = concat(["From: {forgery}{end}", later.trim_start(), "\nTo: a@b\n\n"])
  expect described(message) is not none
}

test "a lookalike domain is named, whatever comes before its @" (parts: List<Fragment>) {
  // These would take the domain out of the address, into a comment, a quote or another line.
  encloses = ascii_set("<>()[]\"\\\n")
  local = parts.flat_map(part => part.bytes()).filter(byte => not encloses.has(byte))
  (open, close) = each(("<", ">"), ("Pay <", ""), ("", ""))
  message = concat(["From: {open}", local, "@4crn3.example{close}\n\n"])
  entry = described(message) else []
  expect entry.any(line => line.starts_with("  Reason: 4crn3.example imitates"))
}

test "a jumble gets the same lines and doubt in Reply-To as in From" (
  parts: List<Fragment>,
  kind: ContentType,
) {
  // A line break could start another field.
  jumble = parts.flat_map(part => part.bytes()).replace("\n", "")
  value =
    concat([jumble, each("", `, "=?utf-8?q?The?=" "=?utf-8?q?Bank?=" <x@y>`), "\n", kind.field])
  as_from = concat(["From: ", value])
  as_reply = concat(["From: Zed <zed@z.example>\nReply-To: ", value])

  // A sender's second readings come last, so the order may differ.
  expected = findings(as_from).map(line => match line.strip_prefix("  From: ") {
    some(rest) => "  Reply-To: {rest}"
    none => line
  })

  expect findings(as_reply).filter(line => line != "  From: Zed <zed@z.example>").sorted()
    == expected.sorted()

  is_blank = value.replace("\r\n", "\n").cut('\n').0.all(byte => byte is ' ' | '\t')
  expect (warned(as_reply) is not none) == (warned(as_from) is not none and not is_blank)
}

test "no jumble in Reply-To excuses a sender, or forges a line" (parts: List<Fragment>) {
  jumble = parts.flat_map(part => part.bytes())
  from = "From: {each("Ann Lee <x@y>", "x@acm3.example", "Lee Ann <x@y>", "root")}\n"
  header = concat([from, "Reply-To: ", jumble, "\n\n"])
  (alone, lines) = (findings(from), findings(header))
  expect lines.first_items(alone.size) == alone
  expect lines.all(line => line.chars.all(c => not c.is_unsafe_to_print()))
  if warned(from) is not none { expect warned(header) is not none }
}

test "no jumble gets a forgery in Reply-To passed as clean" (parts: List<Fragment>) {
  // A line break could end the header, and so leave the forgery in the body.
  jumble = parts.flat_map(part => part.bytes()).replace("\n", "")
  before = each("From: ", "From: a@b\nReply-To: ")
  forgery = each("Ann Lee <x@y.example>", "x@acm3.example")
  message = concat([before, jumble, "\nReply-To: {forgery}\n\n"])
  expect outcome_of(message) == :suspicious
}

test "a contact's mail has Check lines for a stranger's Reason lines, and is listed" (
  parts: List<Fragment>,
) {
  // A line break could start another From field.
  jumble = parts.flat_map(part => part.bytes()).replace("\n", "").replace("\r", "")
  reply_to = concat(["\nReply-To: ", each("", "Ann Lee <x@y>, ", "Lee Ann <x@y>, "), jumble, "\n"])
  strangers = concat(["From: Zed <zed@z.example>", reply_to])
  bobs = concat(["From: Zed <bob@acme.example>", reply_to])
  expect findings(bobs) == findings(strangers).map(line => match line.strip_prefix("  Reason: ") {
    some(rest) => "  Check: {rest}"
    none if line == "  From: Zed <zed@z.example>" => "  From: Zed <bob@acme.example>"
    none => line
  })

  is_forged = not reasons_in(findings(strangers)).is_empty()
  expect warned(bobs) == if is_forged { reply_warning } else { warned(strangers) }
}
