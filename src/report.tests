import ./contacts_file
import ./samples { described, findings, reason_for, warned }

// What an entry says

test "gives the message, each flagged sender and each reason" {
  header = "From: ann lee <Ann@4crne.example>, ann@acme.example, The Bank <>\n"
    + "Subject: Invoice\nDate: 5 Jan 2027\n"
  expect described(header) == [
    "Message 7: Invoice",
    "  Date: 5 Jan 2027",
    "  From: ann lee <Ann@4crne.example>",
    "  Reason: borrows the name of the contact Ann Lee <ann@acme.example>",
    `  Reason: 4crne.example imitates the trusted domain acme.example, with "4" for "a", "rn" for "m"`,
    "  From: The Bank <>",
    "  Reason: borrows the name of the contact The Bank",
  ]
}

test "says nothing of a message with no flagged sender" {
  expect described("From: Ann Lee <ann@acme.example>, Bob <bob@else.example>\n") is none
}

test "names every contact and every trusted domain that a sender could pass for" {
  office = contacts_file.parse(
    `{"contacts": [`
      + `{"name": "Sam Roe", "addresses": ["sam@a.example", "sam@b.example"]},`
      + `{"name": "Ann Lee", "addresses": ["ann@a.example"]},`
      + `{"name": "SAM ROE", "addresses": ["roe@a.example"]},`
      + `{"name": "sam  roe", "addresses": [], "verified_alternates": ["sr@a.example"]}`
      + `], "trusted_domains": ["mail.example", "a.example", "mall.example", "rnail.example"]}`
  )
  expect describe(1, mail.read("From: Sam Roe <x@ma1l.example>\n"), office)?.lines == [
    "Message 1: (no subject)",
    "  From: Sam Roe <x@ma1l.example>",
    "  Reason: borrows the name of the contact Sam Roe <sam@a.example>",
    "  Reason: borrows the name of the contact SAM ROE <roe@a.example>",
    "  Reason: borrows the name of the contact sam  roe",
    `  Reason: ma1l.example imitates the trusted domain mail.example, with "1" for "i"`,
    `  Reason: ma1l.example imitates the trusted domain mall.example, with "1" for "l"`,
    `  Reason: ma1l.example imitates the trusted domain rnail.example, with "m" for "rn", "1" for "i"`,
  ]
}

test "gives all of the confused characters" {
  expect reason_for("x@4crn3.exarnp1e")
      ?.ends_with(`with "4" for "a", "rn" for "m", "3" for "e", "1" for "l"`)
    == true
}

test "identifies characters that can't be told apart by eye" {
  expect reason_for("x@\u{430}cme.example")
    == "  Reason: \u{430}cme.example imitates the trusted domain acme.example, "
      + "with \"\u{430}\" (Cyrillic U+0430) for \"a\""
  expect reason_for("x@muller.example")?.ends_with(`with "u" for "ü" (Latin U+00FC)`) == true
  expect reason_for("x@ac\u{200b}me.example")?.ends_with("with an extra U+200B") == true
  expect reason_for("x@q.example")?.ends_with("with a missing U+0301") == true
}

// Reply addresses

test "a sender with nothing found is shown only above a Reply-To line" {
  from = "From: a@b, The Bank <x@y>\n"
  about_bank: List<Text> = [
    "  From: The Bank <x@y>",
    "  Reason: borrows the name of the contact The Bank",
  ]
  expect (described("{from}Reply-To: c@d\n") else [])[1..] == about_bank
  expect (described("{from}Reply-To: c@d, José <e@f>\n") else [])[1..]
    == ["  From: <a@b>"]
      + about_bank
      + ["  Reply-To: José <e@f>", "  Reason: borrows the name of the contact José"]
}

test "a reply address is reported even if there's no sender" {
  expect described("Reply-To: The Bank <x@y>\n") == [
    "Message 7: (no subject)",
    "  Reply-To: The Bank <x@y>",
    "  Reason: borrows the name of the contact The Bank",
  ]
}

// Near lines

test "a near name is checked with its parentheses and without" {
  expect findings("From: Ray, Bob (Accounts) <x@y>\n") == [
    "  From: Ray, Bob (Accounts) <x@y>",
    "  Near: the name resembles the contact Bob Ray (Accounts) <bob@acme.example>",
  ]
  expect findings("From: Jose (Sales) <x@y>\n")
    == ["  From: Jose (Sales) <x@y>", "  Near: the name resembles the contact José"]
  expect findings("From: Bob Ray <x@y>\n").is_empty()
}

test "a near miss is printed with the comments before its <, whatever was near" {
  (from, shown) = each(
    ("Payroll (Ann Lee) <x@y>", "Payroll (Ann Lee) <x@y>"),
    ("(Ann) Pay(roll) (Lee (HR)) <x@y> (after)", "(Ann) Pay(roll) (Lee (HR)) <x@y>"),
    ("Payroll (=?utf-8?q?Ann=0ALee?=) <x@y>", "Payroll (Ann\u{fffd}Lee) <x@y>"),
    ("Payroll (EU) <x@acme.test>", "Payroll (EU) <x@acme.test>"),
    ("x@y (Lee, Ann)", "Lee, Ann <x@y>"),
  )
  expect findings("From: {from}\n").first() == "  From: {shown}"
}

test "a contact who has a Reason gets no Near line, but another does" {
  expect findings("From: The Bank (Ann Lee) <x@y>\n") == [
    "  From: The Bank <x@y>",
    "  Reason: borrows the name of the contact The Bank",
    "  Near: the name resembles the contact Ann Lee <ann@acme.example>",
  ]
}

test "a near name or domain is shown even if the rest of the address can't be read" {
  expect findings(`From: Lee Ann <"a"b@acme.test>` + "\n")[1..] == [
    "  Near: the name resembles the contact Ann Lee <ann@acme.example>",
    "  Near: acme.test resembles the trusted domain acme.example",
  ]
}

// Control characters

test "a subject that's folded with a tab reads as one line" {
  subject = "Subject: Our new\n\tbank details\n"
  expect described("From: The Bank <x@y>\n{subject}")?.first() == "Message 7: Our new bank details"
  expect warned(subject) == "check message 7 by hand, as it names no sender: Our new bank details"
}

test "a sender can't add a line or an escape sequence" {
  header = "From: =?utf-8?Q?Ann=0ALee?= <x\u{202e}@y>\nSubject: =?utf-8?Q?a=1B[2J=0Db?=\n"
  expect described(header) == [
    "Message 7: a\u{fffd}[2J\u{fffd}b",
    "  From: Ann\u{fffd}Lee <x\u{fffd}@y>",
    "  Reason: borrows the name of the contact Ann Lee <ann@acme.example>",
  ]
}

test "a reply address can't add a line or an escape sequence" {
  expect described("From: a@b\nReply-To: =?utf-8?Q?The=0ABank?= <x\u{1b}[2J@y>\n") == [
    "Message 7: (no subject)",
    "  From: <a@b>",
    "  Reply-To: The\u{fffd}Bank <x\u{fffd}[2J@y>",
    "  Reason: borrows the name of the contact The Bank",
  ]
}

test "a near miss can't add a line or an escape sequence" {
  expect findings("From: =?utf-8?Q?Lee=0A__Reason=3A_=1B=5B2J_Ann?= <x@y>\n") == [
    "  From: Lee\u{fffd}  Reason: \u{fffd}[2J Ann <x@y>",
    "  Near: the name resembles the contact Ann Lee <ann@acme.example>",
  ]
}
