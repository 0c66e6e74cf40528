import unicode
import ./directory { Contact, Directory }
import ./mail
import ./report { describe }
import ./samples { described, mail_from, reason_for, spelled }

test "reads the name in each of its forms" {
  message = mail_from(
    each(
      "Ann Lee <x@y.example>",
      `"Ann Lee" <X@Y.example>`,
      "Ann Lee\r\n <x@y.example> (a comment)",
      "=?utf-8?B?QW5uIExlZQ==?= <x@y.example>",
      "=?iso-8859-1?Q?Ann_?= =?utf-8?Q?Lee?= <x@y.example>",
      "x@y.example (Ann Lee)",
      `x@y.example (\Ann\ Lee)`,
      "<x@y.example> (=?utf-8?Q?Ann_Lee?=)",
    )
  )
  expect spelled(message.senders) == ["Ann Lee/x@y.example"]
  expect message.flaw is none
}

test "an address inside a name or a comment isn't the sender's" {
  quoted = mail_from(`"Ann \" <ann@acme.example>" <x@y.example> (a (b) <ann@acme.example>)`)
  expect spelled(quoted.senders) == [`Ann " <ann@acme.example>/x@y.example`]
  expect quoted.flaw is none
}

test "a sender with no name is named by its own first comment that isn't blank" {
  message = mail_from("a@x (A) (more), b@x, Lee, Cy <c@x> (C); (D) d@x, <e@x> ( ) (E), f@x, (F)")
  expect spelled(message.senders) == ["A/a@x", "/b@x", "Lee, Cy/c@x", "D/d@x", "E/e@x", "F/f@x"]
  expect message.flaw is none
}

test "a comment before a comma doesn't take the place of the next sender's name" {
  expect spelled(mail_from("(x), x@e.example (Ann Lee)").senders) == ["Ann Lee/x@e.example"]
  expect spelled(mail_from("(Ann Lee), x@e.example").senders) == ["Ann Lee/x@e.example"]
}

test "a comment counts as a space, unless it's inside an encoded word" {
  name = each("Ann(x)Lee", "=?utf-8?q?Ann?=(x)Lee", "=?utf-8?q?Ann?=(x)Lee(y?=)")
  expect spelled(mail_from("{name} <x@y>").senders) == ["Ann Lee/x@y"]
  expect spelled(mail_from("=?utf-8?q?Ann_(Sales)?= <x@y>").senders) == ["Ann (Sales)/x@y"]
  expect spelled(mail_from("=?a?b?c(x)d <x@y>").senders) == ["=?a?b?c d/x@y"]
}

test "a comment can't join two pieces into a contact's address" {
  address = each("an(x)n@acme.example", "ann@acme.ex(x)ample")
  message = mail_from("Ann Lee <{address}>")
  expect spelled(message.senders) == ["Ann Lee/?"]
  expect message.flaw == :bad_address
}

test "a contact's name with parentheses is flagged, with quotes or without" {
  name = each(`"Bob Ray (Accounts)"`, "Bob Ray (Accounts)", `"Bob Ray" (Accounts)`)
  expect described("From: {name} <x@e.example>\n") == [
    "Message 7: (no subject)",
    "  From: Bob Ray (Accounts) <x@e.example>",
    "  Reason: borrows the name of the contact Bob Ray (Accounts) <bob@acme.example>",
  ]
}

test "parentheses that don't make a contact's name are left out" {
  expect described("From: Ann Lee (Sales) <x@e.example>\n") == [
    "Message 7: (no subject)",
    "  From: Ann Lee <x@e.example>",
    "  Reason: borrows the name of the contact Ann Lee <ann@acme.example>",
  ]
  expect described("From: Bob Ray (Sales) <x@e.example>\n") is none
  expect described("From: bob  ray (ACCOUNTS) <bob@acme.example>\n") is none
}

test "a name with parentheses and a lookalike domain is one sender" {
  (name, shown) = each(("Bob Ray (Accounts)", "Bob Ray (Accounts)"), ("Ann Lee (Sales)", "Ann Lee"))
  lines = described("From: {name} <x@acm3.example>\n") else []
  expect lines.size == 4 and lines[1] == "  From: {shown} <x@acm3.example>"
}

test "an address in a name's parentheses doesn't hide the name" {
  name = "Bob (b@acme.example), CPA"
  office = Directory([Contact { name, addresses: [], verified_alternates: [] }], [])
  written = each("Bob (b@acme.example), CPA", "=?utf-8?q?Bob_(b@acme.example),_CPA?=")
  expect describe(1, mail.read("From: {written} <x@y>\n"), office)?.lines.get(1)
    == "  From: {name} <x@y>"
}

test "a quote in an unclosed address doesn't hide a name with parentheses" {
  expect reason_for(`Bob Ray (Accounts) <x@y\"`)?.contains("Bob Ray (Accounts)") == true
}

// A part of a name, as it's written, as a mail program shows it, and without its comments.
pub table NamePart | written: Str                    | shown: Str          | outside: Str {
  word             | "Ray"                           | "Ray"               | "Ray"
  quoted           | `"Ray (Jr)"`                    | "Ray (Jr)"          | "Ray (Jr)"
  encoded          | "=?utf-8?q?Jos=C3=A9_(Jr)?= Q." | "José (Jr) Q."      | "José (Jr) Q."
  comma            | "Ray, CPA"                      | "Ray, CPA"          | "Ray, CPA"
  encoded_colon    | "=?utf-8?q?EU:_(Jr);?= Q."      | "EU: (Jr); Q."      | "EU: (Jr); Q."
  comment          | "(Accounts)"                    | "(Accounts)"        | ""
  attached         | "Ray(EU)"                       | "Ray(EU)"           | "Ray"
  before_comma     | "Q. (EU), CPA"                  | "Q. (EU), CPA"      | "Q. , CPA"
  empty            | "()"                            | "()"                | ""
  folded           | "(Head\r\n office)"             | "(Head office)"     | ""
  nested           | "(EU (North))"                  | "(EU (North))"      | ""
  specials         | `(a@b, <c>; d: "e)`             | `(a@b, <c>; d: "e)` | ""
  escapes          | `(\a\)\\)`                      | `(a)\)`             | ""
  encoded_comment  | "(=?utf-8?q?Caf=C3=A9?=)"       | "(Café)"            | ""
}

// What may surround a mailbox in its From field. Some make it malformed, or read in a second way.
table Setting   | before: Str                               | after: Str {
  alone         | ""                                        | ">"
  comment_after | ""                                        | "> (x)"
  others        | "n@z (Zed), Cy (x) <n@z>, "               | ">, (x) n@z"
  same_address  | "x@y (Zed), Cy (x) <x@y>, "               | ">, Cy (x) <x@y>, x@y (Zed)"
  empty_before  | "(x), , "                                 | ">"
  group         | "Team (x): "                              | ">;"
  unclosed      | "(x); "                                   | ""
  junk_beside   | "<n@z> junk (x), "                        | ">"
  quoted_words  | `"=?utf-8?q?C?=" "=?utf-8?q?y?=" <n@z>, ` | ">"
}

pub data NameWithParts { before: List<NamePart>, after: List<NamePart> }

pub fn NameWithParts.text(self, form: fn(NamePart) -> Text) -> Text {
  (@before.map(form) + ["Bob"] + @after.map(form)).join(" ")
}

fn single_spaced(text: Str) -> Text { unicode.words(text).join(" ") }

test "a name is reported once, for each contact that it matches with its parentheses or without" (
  name: NameWithParts,
  setting: Setting,
  lists_whole: Bool,
  lists_outside: Bool,
) {
  var listed = List<Text>()
  if lists_whole { listed.push(name.text(part => "{part.shown}")) }
  if lists_outside {
    _ = listed.push_unique(single_spaced(name.text(part => "{part.outside}")))
  }

  office = Directory(
    listed.map(text => Contact { name: text, addresses: [], verified_alternates: [] }),
    [],
  )

  (written_address, address) = each(("x@y", "x@y"), ("x(z)@y", "x@y"), ("root", "root"))
  mailbox = "{name.text(part => "{part.written}")} <{written_address}"
  entry = describe(1, mail.read("From: {setting.before}{mailbox}{setting.after}\n"), office)
  expect (entry is none) == listed.is_empty()
  lines = entry?.lines else return
  expect single_spaced(lines[1]) == "From: {listed[0]} <{address}>"
  expect lines[2..] == listed.map(text => "  Reason: borrows the name of the contact {text}")
}

test "doubts a field that mail programs could read differently" {
  value = each(
    "Ann Lee <x@y.example",
    "Ann Lee <x@y.example> <ann@acme.example>",
    "Ann Lee <x@y.example> junk",
    `Ann Lee <x@y.example> "junk"`,
    "Ann Lee <<x@y.example>",
    "Ann Lee> <x@y.example>",
    `"Ann Lee <x@y.example>`,
    `x@y.example (Ann Lee\`,
  )
  expect mail_from(value).flaw == :malformed
  expect mail_from(each("Ann Lee: x@y.example;", "Ann Lee:;")).flaw == :group
}

test "whatever can be read of a doubtful field is kept" {
  expect spelled(mail_from("Ann Lee <a@x>, B <b@x").senders) == ["Ann Lee/a@x", "B/b@x"]
  expect spelled(mail_from("G: a@x, b@x (B); C <c@x>").senders) == ["/a@x", "B/b@x", "C/c@x"]
  expect spelled(mail_from("<> (Ann Lee), b@x").senders) == ["Ann Lee/?", "/b@x"]
}

test "doubts an address that can't be read, and keeps the name beside it" {
  value = each("Ann Lee", "Ann Lee x@y.example", "Ann Lee, <x@y.example>", "x@y.example junk")
  expect mail_from(value).flaw == :bad_address
  expect spelled(mail_from("Ann Lee <>").senders) == ["Ann Lee/?"]
}

test "an unclosed bracket neither hides a borrowed name nor accuses a contact" {
  expect reason_for("Ann Lee <x@y")
    == "  Reason: borrows the name of the contact Ann Lee <ann@acme.example>"
  expect reason_for("Ann Lee <ann@acme.example") is none
}

test "names a lookalike domain even if the rest of the address can't be read" {
  from = each(`"a"b@acm3.example`, "<an(x)n@acm3.example>", "Pay <x@acm3.example")
  expect reason_for(from)
    == `  Reason: acm3.example imitates the trusted domain acme.example, with "3" for "e"`
}
