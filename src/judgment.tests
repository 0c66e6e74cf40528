import unicode
import ./contacts_file
import ./report { describe, warning }
import ./samples { described, reply_warning, sample_office, warned }

// Which warning a message gets

test "warns of a message whose sender is in doubt" {
  expect warned("From: a@x\n") is none
  expect warned("To: a@x\n") == "check message 7 by hand, as it names no sender: (no subject)"
}

test "an unreadable sender comes before a doubtful line, and that before mixed alphabets" {
  (from, doubt) = each(
    ("root", "a sender's address can't be read"),
    ("=?viscii?q?Ann?= <x@y>", "a sender's name can't be decoded"),
    ("x@y", "it may hide another message"),
  )
  expect warned("From: x@a\u{4ab}me.example, {from}\n\nFrom root\nFrom: z@y\n")
    == "check message 7 by hand, as {doubt}: (no subject)"
}

test "every other warning comes before one about Reply-To" {
  (from, body) = each(
    ("", ""),
    ("root", ""),
    ("a@b\nTo: c@d\rFrom: e@f", ""),
    ("=?viscii?q?Ann?= <x@y>", ""),
    ("x@y", "From root\nFrom: z@y\n"),
    ("x@a\u{4ab}me.example", ""),
  )
  older = warned("From: {from}\n\n{body}")
  expect older is not none
  expect warned("Reply-To: <nobody\nFrom: {from}\n\n{body}") == older
}

test "warns of a Reply-To field that would be listed as a From field" {
  value = each(
    "nobody",
    "<>",
    ",",
    "(Ann Lee)",
    "undisclosed-recipients:;",
    "<x@y",
    "<x@y> <ann@acme.example>",
    "a@b (unclosed",
    "=?viscii?q?Ann?= <x@y>",
    "x@a\u{4ab}me.example",
    "x@y\n.test\nTo: a@b",
    "x@y\r.test",
    "\r\r",
    "\nx@y\nTo: a@b",
  )
  expect warned("From: {value}\n\n") is not none
  expect warned("From: a@b\nReply-To: {value}\n\n") == reply_warning
}

test "a blank Reply-To gets no warning, and nor does a contact's undecoded name" {
  value =
    each("", " \t", "\r\n ", "\nReply-To:", "\nReply-To: c@d", "=?viscii?q?A?= <ann@acme.example>")
  end = each("\n", "\r\n")
  expect warned("From: a@b{end}Reply-To:{value}{end}{end}") is none
}

// Names that can't be decoded

test "a stranger isn't clean if the parentheses in their name can't be decoded" {
  name = "Bob Ray (=?viscii?q?Accounts?=)"
  expect warned("From: {name} <x@y>\n")
    == "check message 7 by hand, as a sender's name can't be decoded: (no subject)"
  expect warned("From: {name} <bob@acme.example>\n") is none
}

test "question marks in a name aren't taken for an encoded word" {
  name = each("Who? Me? q?", "=?", "a=?b?c?d?=", "=?utf-8?q?Q=3F?=")
  expect warned("From: {name} <x@y>\n") is none
}

// Domains that mix alphabets

test "a borrowed name doesn't excuse a domain that mixes alphabets" {
  header = "From: Ann Lee <x@AC\u{39c}E.example>\n"
  expect described(header)?.last()
    == "  Reason: borrows the name of the contact Ann Lee <ann@acme.example>"
  expect warned(header)
    == "check message 7 by hand, as a sender's domain mixes alphabets: (no subject)"
}

type Alphabet = latin | like_latin | neither

// Cyrillic, Greek and Armenian are like Latin. Their signs and marks aren't letters.
table Glyph       | text: Str  | alphabet: Alphabet {
  ascii           | "x"        | :latin
  capital         | "X"        | :latin
  accented        | "ü"        | :latin
  fullwidth       | "\u{ff58}" | :latin
  listed_cyrillic | "\u{430}"  | :like_latin
  other_cyrillic  | "\u{4ab}"  | :like_latin
  rare_cyrillic   | "\u{a647}" | :like_latin
  greek           | "\u{3bb}"  | :like_latin
  greek_capital   | "\u{39c}"  | :like_latin
  armenian        | "\u{56c}"  | :like_latin
  digit           | "7"        | :neither
  hyphen          | "-"        | :neither
  roman_numeral   | "\u{2180}" | :neither
  cyrillic_sign   | "\u{482}"  | :neither
  armenian_hyphen | "\u{58a}"  | :neither
  chinese         | "中"       | :neither
}

type DrawnLabel = List<Glyph> where it.size >= 1
type DrawnLabels = List<DrawnLabel> where it.size >= 1

// What the office has to do with a sender. Only the first two leave the sender unaccounted for.
type Standing = unknown | colleague_of_contact | contact | alternate | trusted | imitating

test "just the unknown domains with a label of mixed alphabets are listed" (
  labels: DrawnLabels,
  standing: Standing,
) {
  domain = labels.map(label => label.map(glyph => "{glyph.text}").join("")).join(".") + ".example"
  (addresses, alternates, trusted) = match standing {
    :unknown => ("", "", "")
    :colleague_of_contact => ("\"ann@{domain}\"", "", "")
    :contact => ("\"x@{domain}\"", "", "")
    :alternate => ("", "\"x@{domain}\"", "")
    :trusted => ("", "", "\"{domain}\"")
    :imitating => ("", "", "\"{domain.replace(".example", ".examp1e")}\"")
  }

  office = contacts_file.parse(
    `{"contacts": [{"name": "Ann", "addresses": [`
      + "{addresses}], \"verified_alternates\": [{alternates}]"
      + `}], "trusted_domains": [`
      + trusted
      + "]}"
  )
  is_mixed = labels.any(label => {
    alphabets = label.map(glyph => glyph.alphabet)
    alphabets.has(:latin) and alphabets.has(:like_latin)
  })

  from = each("x@{domain}", "Ann <x@{domain}>", "n@z, x@{domain}, n@z")
  expect warning(1, mail.read("From: {from}\n"), office)
    == if is_mixed and standing is :unknown | :colleague_of_contact {
      "check message 1 by hand, as a sender's domain mixes alphabets: (no subject)"
    } else {
      none
    }
}

test "no Cyrillic, Greek or Armenian letter in a trusted domain passes as clean" {
  office = sample_office()
  for code in 0..0x20000 {
    c = Char.of(u32(code)) else continue
    if not unicode.is_letter(c) or unicode.script(c) is not :cyrillic | :greek | :armenian {
      continue
    }

    message = mail.read("From: x@a{c}me.example\n")
    expect describe(1, message, office) is not none or warning(1, message, office) is not none
  }
}

// A contact's mail

test "a contact in From doesn't excuse a stranger in Reply-To" {
  expect described("From: Ann Lee (CEO) <ann@acme.example>\nReply-To: Ann Lee <x@y>\n") == [
    "Message 7: (no subject)",
    "  From: Ann Lee <ann@acme.example>",
    "  Reply-To: Ann Lee <x@y>",
    "  Check: borrows the name of the contact Ann Lee <ann@acme.example>",
  ]
}

test "mail isn't a contact's if any sender is a stranger or can't be read, in either reading" {
  from = each(
    "",
    "ann@acme.example, x@y",
    "ann@acme.example\nFrom: x@y",
    "ann@acme.example, root",
    "ann@acme.example\n.test",
    "ann@acme.example,\nx@y",
  )
  expect described("From: {from}\nReply-To: x@acm3.example\n")?.last()
    == `  Reason: acm3.example imitates the trusted domain acme.example, with "3" for "e"`
}

test "a contact's mail keeps its Check line under an earlier kind of warning" {
  (from, body, doubt) = each(
    ("ann@acme.example", "From root\nFrom: z@y\n", "it may hide another message"),
    ("Team: ann@acme.example;", "", "its From field names a group"),
    (
      "ann@acme.example,\nbob@acme.example",
      "",
      "its From field runs into a line that isn't indented",
    ),
  )
  message = "From: {from}\nReply-To: José <x@y>\n\n{body}"
  expect described(message)?.last() == "  Check: borrows the name of the contact José"
  expect warned(message) == "check message 7 by hand, as {doubt}: (no subject)"
}
