import ./charsets { ContentType }
import ./mail
import ./samples { described, mail_from, outcome_of, reply_warning, spelled, warned }
import ./senders { Flaw }

test "the header is read without the mbox's quoting" {
  message = mail.read("From: a@x\n>From : b@x\n>>From : c@x\n>From: d@x\n\n")
  expect spelled(message.senders) == ["/a@x", "/b@x"]
}

test "a line of the header isn't doubtful, since the From field below it is checked" {
  message = mail.read("From: a@x\nTo: b@x\nFrom root\nFrom: c@x\n\n")
  expect spelled(message.senders) == ["/a@x", "/c@x"]
  expect not message.has_doubtful_line
}

table Fold | text: Str {
  unfolded | " "
  space    | "\r\n "
  tab      | "\n\t"
}

test "how a header is folded doesn't change the report" (folds: [Fold; 4]) {
  [a, b, c, d] = folds.map(fold => "{fold.text}") else panic("there are four")
  folded = "From: \"Ann{a}Lee\" <x@y>,{b}root\nSubject: Pay{c}me\nDate: 5{d}Jan\n"
  unfolded = "From: \"Ann Lee\" <x@y>, root\nSubject: Pay me\nDate: 5 Jan\n"
  expect described(folded) == described(unfolded)
  expect warned(folded) == warned(unfolded)
}

// The parser ends a header at some of these lines, depending on what follows them.
table HeaderLine | text: Str {
  field          | "To: a@b"
  content_field  | "Content-Language: en"
  dashed_field   | "--x: y"
  stray          | "stray"
  parameter      | "x=y"
  boundary       | "--x"
  indented       | " more"
  blank          | " "
  carriage       | "\r\r"
}

// What follows the text of a header's last line.
table Ending | text: Str {
  body       | "\n\nBody\n"
  empty_line | "\n\n"
  line_break | "\n"
  nothing    | ""
}

data Surroundings { above: List<HeaderLine>, below: List<HeaderLine>, end: Ending, has_crlf: Bool }

fn Surroundings.around(self, fields: Str) -> Text {
  above = @above.map(line => "{line.text}\n").join("")
  below = @below.map(line => "\n{line.text}").join("")
  text = "To: a@b\n{above}{fields}{below}{@end.text}"
  if @has_crlf { text.replace("\n", "\r\n") } else { text }
}

test "a field that runs into a stray line is read the same, whatever is around it" (
  lines: Surroundings,
) {
  fields = each(
    "From: a@b,\nAnn Lee <x@y>",
    "From: x@acm3.example\n.test",
    "From: a@b\nReply-To:\nx@acm3.example",
    "Reply-To: Ann\nLee\n <x@y>\nFrom: a@b",
  )
  message = lines.around("{fields}\nCc: a@b")
  expect mail.read(message) == mail.read("{fields}\nCc: a@b\n\n")
  expect outcome_of(message) == :suspicious
  expect warned(message) is not none
}

test "no lines around a forgery keep it from being flagged" (
  lines: Surroundings,
  between: List<HeaderLine>,
) {
  field = each("From:", "From: a@b\nReply-To:")
  strays = between.filter(line => not line.text.has(':')).map(line => "{line.text}\n").join("")
  forged = each("{field} Ann Lee <x@y>", "{field} c@d,\n{strays}, e@f, Ann Lee <x@y>")

  // The comma keeps the lines below from being part of the address.
  message = lines.around("{forged},")
  expect outcome_of(message) == :suspicious
}

test "a stray line after a From field doesn't replace its sender" {
  (field, stray, sender) =
    each(("x@acm3.example", ".test", "/x@acm3.example"), ("x@y (Ann Lee)", "<z@y>", "Ann Lee/x@y"))
  message = mail_from("{field}\n{stray}")
  expect spelled(message.senders).has(sender)
  expect message.flaw is not none
}

test "a stray line doesn't hide a name or a domain in an address that can't be read" (end: Ending) {
  from = each("\\x@acm3.example\n<y", "root (Ann Lee)\nZed <x@y>")
  for below in ["", "\nSubject: x"] {
    expect described("From: {from}{below}{end.text}") is not none
  }
}

test "a stray line at the header's end isn't part of another field" (end: Ending) {
  above = each("From: a@b\n", "From: a@b,\nc@d\n")
  expect mail.read("{above}Subject: Pay\nstray{end.text}").subject == "Pay"
  expect mail.read("{above}Date: 5 Jan\nstray{end.text}").date == "5 Jan"

  header = concat(["From: ", [0xe9], " <x@y>\n{ContentType.russian.field}stray{end.text}"])
  expect mail.read(header).senders[0].name == "И"
}

test "a line that may be a parameter is read the same, however the header ends" {
  expect mail.read("From: a@b\n;\na=b:\nContent-X:\nstray").senders
    == mail.read("From: a@b\n;\na=b:\nContent-X:\n\n").senders
  expect mail.read("To: a@b\nstray\nFrom: x@y;\na=b:\n").flaw
    == mail.read("From: x@y;\na=b:\n\n").flaw
}

// What decides whether a line is a field, and where a header ends.
table HeaderPiece | text: Str {
  from            | "From"
  colon           | ":"
  line_feed       | "\n"
  field           | "\nTo:"
  carriage        | "\r"
  space           | " "
  dashes          | "--"
  parameter       | ";\na=b"
  content         | "\nContent-"
  mark            | "\u{feff}"
}

test "the parser reads every field of a mended header" (pieces: List<HeaderPiece>) {
  text = stored.header(each("", "To:") + pieces.map(piece => "{piece.text}").join(""))
  unmended = mime.Headers.parse(text)
  var sent = unmended.fields()
  mended = mend(edit sent, text, unmended.raw) else return
  expect mended.fields().map(field => "{field.name}") == sent.map(field => "{field.name}")
  expect text.contains(sent.flat_map(field => field.raw.list()))
}

test "doubts a message whose malformed header hides a From line" {
  (hidden, flaw) = each(
    ("To: b@x\nstray\nFrom: Ann Lee <x@y>\nTo: b@x\nstray", Flaw.hidden_field),
    ("To: b@x\rFROM : Ann Lee <x@y>", Flaw.hidden_field),
    ("stray\nFrom: Ann Lee <x@y>\nstray", Flaw.malformed),
  )
  expect mail.read("From: a@x\n{hidden}\n\nBody\n").flaw == flaw
}

test "doesn't doubt a From line in the body or in a folded field" {
  end = each("\n", "\r\n")
  expect mail.read("From: a@x{end}Subject: Fwd{end} From: b@x{end}{end}From: c@x{end}").flaw is none
  expect mail.read("From: a@x{end}To: b@x{end}from").flaw is none

  // It's a stray line, and not a field.
  expect mail.read("From: a@x{end}from").flaw == :bad_address
}

test "a field is listed if the parser would take it for part of the body" {
  hidden = "From: a@b\nTo: a@b\nstray\n{each("From", "Reply-To")}: c@d\nTo: a@b\nstray\n\n"
  expect warned(hidden) is not none
}

test "warns of a header that hides a Reply-To line, even beside a blank one" {
  seen = each("", "Reply-To:\n", "Reply-To: c@d\n")
  hidden = each("stray\nReply-To: Ann Lee <x@y>\nstray", "Cc: b@x\rREPLY-TO : Ann Lee <x@y>")
  expect warned("From: a@b\n{seen}To: a@b\n{hidden}\n\nBody\n") == reply_warning
}
