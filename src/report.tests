import ./contacts_file
import ./mailboxes { NameWithParts }
import ./samples {
  described, findings, outcome_of, reason_for, reply_warning, sample_office, warned,
}
import ./spellings

test "gives the message, each flagged sender and each reason" {
  header = "From: ann lee <Ann@4crne.example>, ann@acme.example, The Bank <>\n"
    + "Subject: Invoice\nDate: 5 Jan 2027\n"
  expect described(header) == [
    "Message 7: Invoice",
    "  Date: 5 Jan 2027",
    "  From: ann lee <Ann@4crne.example>",
    "  Reason: borrows the name of the contact Ann Lee <ann@acme.example>",
    `  Reason: 4crne.example imitates the trusted domain acme.example, with "4" for "a", "rn" for "m"`,
    "  From: The Bank <>",
    "  Reason: borrows the name of the contact The Bank",
  ]
}

test "names every contact and every trusted domain that a sender could pass for" {
  office = contacts_file.parse(
    `{"contacts": [`
      + `{"name": "Sam Roe", "addresses": ["sam@a.example", "sam@b.example"]},`
      + `{"name": "Ann Lee", "addresses": ["ann@a.example"]},`
      + `{"name": "SAM ROE", "addresses": ["roe@a.example"]},`
      + `{"name": "sam  roe", "addresses": [], "verified_alternates": ["sr@a.example"]}`
      + `], "trusted_domains": ["mail.example", "a.example", "mall.example", "rnail.example"]}`
  )
  expect describe(1, mail.read("From: Sam Roe <x@ma1l.example>\n"), office)?.lines == [
    "Message 1: (no subject)",
    "  From: Sam Roe <x@ma1l.example>",
    "  Reason: borrows the name of the contact Sam Roe <sam@a.example>",
    "  Reason: borrows the name of the contact SAM ROE <roe@a.example>",
    "  Reason: borrows the name of the contact sam  roe",
    `  Reason: ma1l.example imitates the trusted domain mail.example, with "1" for "i"`,
    `  Reason: ma1l.example imitates the trusted domain mall.example, with "1" for "l"`,
    `  Reason: ma1l.example imitates the trusted domain rnail.example, with "m" for "rn", "1" for "i"`,
  ]
}

test "says nothing of a message with no flagged sender" {
  expect described("From: Ann Lee <ann@acme.example>, Bob <bob@else.example>\n") is none
}

test "gives all of the confused characters" {
  expect reason_for("x@4crn3.exarnp1e")
      ?.ends_with(`with "4" for "a", "rn" for "m", "3" for "e", "1" for "l"`)
    == true
}

test "identifies characters that can't be told apart by eye" {
  expect reason_for("x@\u{430}cme.example")
    == "  Reason: \u{430}cme.example imitates the trusted domain acme.example, "
      + "with \"\u{430}\" (Cyrillic U+0430) for \"a\""
  expect reason_for("x@muller.example")?.ends_with(`with "u" for "ü" (Latin U+00FC)`) == true
  expect reason_for("x@ac\u{200b}me.example")?.ends_with("with an extra U+200B") == true
  expect reason_for("x@q.example")?.ends_with("with a missing U+0301") == true
}

test "a disguised dot doesn't hide a lookalike domain" {
  from = each("x@acm3.example\u{3002}", "x@acm3.example.\u{200b}")
  expect reason_for(from)
    == `  Reason: acm3.example imitates the trusted domain acme.example, with "3" for "e"`
}

test "a disguised dot doesn't get Punycode passed as clean" {
  expect warned("From: x@xn--acm-dma\u{3002}example\n") is not none
}

test "a subject that's folded with a tab reads as one line" {
  subject = "Subject: Our new\n\tbank details\n"
  expect described("From: The Bank <x@y>\n{subject}")?.first() == "Message 7: Our new bank details"
  expect warned(subject) == "check message 7 by hand, as it names no sender: Our new bank details"
}

test "a sender can't add a line or an escape sequence" {
  header = "From: =?utf-8?Q?Ann=0ALee?= <x\u{202e}@y>\nSubject: =?utf-8?Q?a=1B[2J=0Db?=\n"
  expect described(header) == [
    "Message 7: a\u{fffd}[2J\u{fffd}b",
    "  From: Ann\u{fffd}Lee <x\u{fffd}@y>",
    "  Reason: borrows the name of the contact Ann Lee <ann@acme.example>",
  ]
}

// IDNA takes each of these for a dot, and drops each Invisible.
table Dot     | text: Str {
  ascii       | "."
  ideographic | "\u{3002}"
  fullwidth   | "\u{ff0e}"
  halfwidth   | "\u{ff61}"
}

table Invisible | text: Str {
  nothing       | ""
  zero_width    | "\u{200b}"
  soft_hyphen   | "\u{ad}"
}

test "no spelling of a lookalike domain passes as clean" (
  dot: Dot,
  final_dot: Dot?,
  hidden: [Invisible; 4],
) {
  label = each("acm3", "\u{430}cme", "xn--acm-dma", "\u{ff58}n--acm-dma")
  domain = "{hidden[0].text}{label}{hidden[1].text}{dot.text}example"
    + "{hidden[2].text}{final_dot?.text else ""}{hidden[3].text}"
  message = "From: x@{domain}\n"
  is_flagged = described(message) is not none
  expect is_flagged or (label.contains("--") and warned(message) is not none)
}

test "a near name is checked with its parentheses and without" {
  expect findings("From: Ray, Bob (Accounts) <x@y>\n") == [
    "  From: Ray, Bob (Accounts) <x@y>",
    "  Near: the name resembles the contact Bob Ray (Accounts) <bob@acme.example>",
  ]
  expect findings("From: Jose (Sales) <x@y>\n")
    == ["  From: Jose (Sales) <x@y>", "  Near: the name resembles the contact José"]
  expect findings("From: Bob Ray <x@y>\n").is_empty()
}

test "a near miss is printed with the comments before its <, whatever was near" {
  (from, shown) = each(
    ("Payroll (Ann Lee) <x@y>", "Payroll (Ann Lee) <x@y>"),
    ("(Ann) Pay(roll) (Lee (HR)) <x@y> (after)", "(Ann) Pay(roll) (Lee (HR)) <x@y>"),
    ("Payroll (=?utf-8?q?Ann=0ALee?=) <x@y>", "Payroll (Ann\u{fffd}Lee) <x@y>"),
    ("Payroll (EU) <x@acme.test>", "Payroll (EU) <x@acme.test>"),
    ("x@y (Lee, Ann)", "Lee, Ann <x@y>"),
  )
  expect findings("From: {from}\n").first() == "  From: {shown}"
}

test "a contact who has a Reason gets no Near line, but another does" {
  expect findings("From: The Bank (Ann Lee) <x@y>\n") == [
    "  From: The Bank <x@y>",
    "  Reason: borrows the name of the contact The Bank",
    "  Near: the name resembles the contact Ann Lee <ann@acme.example>",
  ]
}

test "a near name or domain is shown even if the rest of the address can't be read" {
  expect findings(`From: Lee Ann <"a"b@acme.test>` + "\n")[1..] == [
    "  Near: the name resembles the contact Ann Lee <ann@acme.example>",
    "  Near: acme.test resembles the trusted domain acme.example",
  ]
}

test "a near miss can't add a line or an escape sequence" {
  expect findings("From: =?utf-8?Q?Lee=0A__Reason=3A_=1B=5B2J_Ann?= <x@y>\n") == [
    "  From: Lee\u{fffd}  Reason: \u{fffd}[2J Ann <x@y>",
    "  Near: the name resembles the contact Ann Lee <ann@acme.example>",
  ]
}

test "a sender with nothing found is shown only above a Reply-To line" {
  from = "From: a@b, The Bank <x@y>\n"
  about_bank: List<Text> = [
    "  From: The Bank <x@y>",
    "  Reason: borrows the name of the contact The Bank",
  ]
  expect (described("{from}Reply-To: c@d\n") else [])[1..] == about_bank
  expect (described("{from}Reply-To: c@d, José <e@f>\n") else [])[1..]
    == ["  From: <a@b>"]
      + about_bank
      + ["  Reply-To: José <e@f>", "  Reason: borrows the name of the contact José"]
}

test "a reply address is reported even if there's no sender" {
  expect described("Reply-To: The Bank <x@y>\n") == [
    "Message 7: (no subject)",
    "  Reply-To: The Bank <x@y>",
    "  Reason: borrows the name of the contact The Bank",
  ]
}

test "a reply address can't add a line or an escape sequence" {
  expect described("From: a@b\nReply-To: =?utf-8?Q?The=0ABank?= <x\u{1b}[2J@y>\n") == [
    "Message 7: (no subject)",
    "  From: <a@b>",
    "  Reply-To: The\u{fffd}Bank <x\u{fffd}[2J@y>",
    "  Reason: borrows the name of the contact The Bank",
  ]
}

// Returns the Reply-To lines that --near gives for these two fields.
fn reply_lines(from: Str, reply_to: Str) -> List<Text> {
  findings("From: {from}\nReply-To: {reply_to}\n").filter(line => line.starts_with("  Reply-To: "))
}

test "a reply address that repeats a sender is skipped" {
  (from, reply_to) = each(
    ("Ann Lee <x@y>", "=?utf-8?q?Ann_Lee?= <x@y>"),
    ("a@b, Ann Lee <x@y>", "x@y (Ann Lee)"),
    ("x@acm3.example", "<x@acm3.example>, x@acm3.example"),
    ("Ann Lee <root>", "Ann Lee <root>"),
    ("Payroll (Ann Lee) <x@y>", "Payroll (Ann Lee) <x@y> (after)"),
    ("Ann Lee (Sales) <x@y>", `"Ann Lee (Sales)" <x@y>`),
    (`"Bob Ray (Accounts)" <x@y>`, "Bob Ray (Accounts) <x@y>"),
  )
  expect not reply_lines("a@b", reply_to).is_empty()
  expect findings("From: {from}\nReply-To: {reply_to}\n") == findings("From: {from}\n")
}

test "a reply address that differs from each sender in any letter is checked" {
  (from, reply_to) = each(
    ("Ann Lee <x@y>", "ANN Lee <x@y>"),
    ("Ann Lee <x@y>", "Ann Lee <X@y>"),
    ("Ann Lee <x@y>", "Ann Lee <x@y.>"),
    ("Ann Lee <a@b>, Zed <x@y>", "Ann Lee <x@y>"),
    ("Ann Lee (Sales) <x@y>", "Ann Lee <x@y>"),
    ("Bob Ray <x@y>", "Bob Ray (Accounts) <x@y>"),
    ("Payroll <x@y>", "Payroll (Ann Lee) <x@y>"),
  )
  expect reply_lines(from, reply_to) == ["  Reply-To: {reply_to}"]
}

test "parentheses that are quoted in From don't hide a contact's name in Reply-To" {
  expect described("From: \"Ann Lee (Sales)\" <x@y>\nReply-To: Ann Lee (Sales) <x@y>\n") == [
    "Message 7: (no subject)",
    "  From: Ann Lee (Sales) <x@y>",
    "  Reply-To: Ann Lee <x@y>",
    "  Reason: borrows the name of the contact Ann Lee <ann@acme.example>",
  ]
}

test "a sender at the same address doesn't hide a contact's name in Reply-To" (
  name: NameWithParts,
  lists_whole: Bool,
) {
  (written, shown) = (name.text(part => "{part.written}"), name.text(part => "{part.shown}"))
  outside = name.text(part => "{part.outside}")
  listed = if lists_whole { shown } else { outside }
  office = Directory([Contact { name: listed, addresses: [], verified_alternates: [] }], [])
  for from in [written, spellings.quoted(shown), spellings.quoted(outside)] {
    expect describe(1, mail.read("From: {from} <x@y>\nReply-To: {written} <x@y>\n"), office)
      is not none
  }
}
