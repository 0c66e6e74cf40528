import ./contacts_file

const contacts = `
  {
    "contacts": [
      {"name": "Ann Lee", "addresses": ["ann@acme.example"]},
      {"name": "The Bank", "addresses": []}
    ],
    "trusted_domains": ["acme.example", "müller.example", "q\u0301.example"]
  }
  `

fn described(header: Str) -> List<Text>? {
  describe(7, mail.read(header), contacts_file.parse(contacts))
}

fn reason_for(from: Str) -> Text? { (try described("From: {from}\n")).last() }

test "gives the message, each flagged sender and each reason" {
  header = "From: ann lee <Ann@4crne.example>, ann@acme.example, The Bank <>\n"
    + "Subject: Invoice\nDate: 5 Jan 2027\n"
  expect described(header) == [
    "Message 7: Invoice",
    "  Date: 5 Jan 2027",
    "  From: ann lee <Ann@4crne.example>",
    "  Reason: borrows the name of the contact Ann Lee <ann@acme.example>",
    `  Reason: 4crne.example imitates the trusted domain acme.example, with "4" for "a", "rn" for "m"`,
    "  From: The Bank <>",
    "  Reason: borrows the name of the contact The Bank",
  ]
}

test "names every contact and every trusted domain that a sender could pass for" {
  office = contacts_file.parse(
    `{"contacts": [`
      + `{"name": "Sam Roe", "addresses": ["sam@a.example", "sam@b.example"]},`
      + `{"name": "Ann Lee", "addresses": ["ann@a.example"]},`
      + `{"name": "SAM ROE", "addresses": ["roe@a.example"]},`
      + `{"name": "sam  roe", "addresses": [], "verified_alternates": ["sr@a.example"]}`
      + `], "trusted_domains": ["mail.example", "a.example", "mall.example", "rnail.example"]}`
  )
  expect describe(1, mail.read("From: Sam Roe <x@ma1l.example>\n"), office) == [
    "Message 1: (no subject)",
    "  From: Sam Roe <x@ma1l.example>",
    "  Reason: borrows the name of the contact Sam Roe <sam@a.example>",
    "  Reason: borrows the name of the contact SAM ROE <roe@a.example>",
    "  Reason: borrows the name of the contact sam  roe",
    `  Reason: ma1l.example imitates the trusted domain mail.example, with "1" for "i"`,
    `  Reason: ma1l.example imitates the trusted domain mall.example, with "1" for "l"`,
    `  Reason: ma1l.example imitates the trusted domain rnail.example, with "m" for "rn", "1" for "i"`,
  ]
}

test "says nothing of a message with no flagged sender" {
  expect described("From: Ann Lee <ann@acme.example>, Bob <bob@else.example>\n") is none
}

test "identifies characters that can't be told apart by eye" {
  expect reason_for("x@\u{430}cme.example")
    == "  Reason: \u{430}cme.example imitates the trusted domain acme.example, "
      + "with \"\u{430}\" (Cyrillic U+0430) for \"a\""
  expect reason_for("x@muller.example")?.ends_with(`with "u" for "ü" (Latin U+00FC)`) == true
  expect reason_for("x@ac\u{200b}me.example")?.ends_with("with an extra U+200B") == true
  expect reason_for("x@q.example")?.ends_with("with a missing U+0301") == true
}

test "a sender can't add a line or an escape sequence" {
  header = "From: =?utf-8?Q?Ann=0ALee?= <x\u{202e}@y>\nSubject: =?utf-8?Q?a=1B[2J=0Db?=\n"
  expect described(header) == [
    "Message 7: a\u{fffd}[2J\u{fffd}b",
    "  From: Ann\u{fffd}Lee <x\u{fffd}@y>",
    "  Reason: borrows the name of the contact Ann Lee <ann@acme.example>",
  ]
}

test "warns of a message whose sender is in doubt" {
  expect warning(3, mail.read("From: a@x\n")) is none
  expect warning(3, mail.read("To: a@x\n"))
    == "check message 3 by hand, as it names no sender: (no subject)"
}
