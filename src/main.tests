// These tests run the real main on a simulated machine. So do those in the other main_*.tests
// files, which use the helpers here.
import server/scenarios { CommandResult, run_command, start_command, write_file }

const contacts: [u8] = embed "../example/contacts.json"
const inbox: [u8] = embed "../example/inbox.mbox"
const doubts: [u8] = embed "../example/doubts.mbox"
pub const separator = "From x@y.example Tue Jan  5 09:00:00 2027\n"

pub const borrows_ann = "borrows the name of the contact Ann Lee <ann@acme.example>"
pub const imitates_acme = `acm3.example imitates the trusted domain acme.example, with "3" for "e"`

// This office has a name with parentheses, and an alternate and a trusted domain that mix
// alphabets.
pub const unusual_office = `
  {
    "contacts": [
      {"name": "Ann Lee", "addresses": ["ann@acme.example"]},
      {"name": "Bob Ray (Accounts)", "addresses": ["bob@acme.example"],
        "verified_alternates": ["bob@rayдом.example"]}
    ],
    "trusted_domains": ["acme.example", "μlab.example"]
  }
  `

// Returns the entry for a message whose one sender borrows Ann's name.
pub fn as_ann(number: Int, subject: Str, address: Str = "x@e.example") -> Text {
  "Message {number}: {subject}\n  From: Ann Lee <{address}>\n  Reason: {borrows_ann}\n\n"
}

pub fn with_tool(scene: fn()) {
  scenarios.run(main, autostart: false, () => {
    write_file("contacts.json", contacts)
    write_file("inbox.mbox", inbox)
    scene()
  })
}

pub fn check(mailbox: Str) -> CommandResult { run_command("contacts.json -", input: mailbox) }

// Checks a message with each of `headers`. `office` is the text of the contacts file.
pub fn check_headers(
  headers: [Text],
  office: [u8] = contacts,
  with_near: Bool = false,
) -> CommandResult {
  write_file("contacts.json", office)
  mailbox = headers.map(header => "{separator}{header}\n\nHello\n\n").join("")
  run_command(if with_near { "--near contacts.json -" } else { "contacts.json -" }, input: mailbox)
}

// The examples, and the exit codes

const example_report = """
  Message 2: Urgent transfer
    Date: Tue, 5 Jan 2027 10:00:00 +0000
    From: ANN  LEE <ceo.office@freemail.example>
    Reason: borrows the name of the contact Ann Lee <ann@acme.example>

  Message 4: Invoice 114
    Date: Tue, 5 Jan 2027 12:00:00 +0000
    From: Accounts <billing@papermi11.example>
    Reason: papermi11.example imitates the trusted domain papermill.example, with "1" for "l"

  Message 5: Our new bank details
    Date: Tue, 5 Jan 2027 13:00:00 +0000
    From: José Ortiz <jose@xn--ppermill-16g.example>
    Reason: borrows the name of the contact José Ortiz <jose@papermill.example>
    Reason: p\u{430}permill.example imitates the trusted domain papermill.example, with "\u{430}" (Cyrillic U+0430) for "a"
  """

test "reports the example's forgeries" with scenarios {
  with_tool(() => {
    expect run_command("contacts.json inbox.mbox") == CommandResult {
      exit_code: 1,
      stdout: "{example_report}\n\n",
      stderr: "lookalike: 6 messages, 3 suspicious\n",
    }
  })
}

const doubts_report = """
  Message 1: Supplier payment
    From: Ann Lee <ann@acme.example>
    Reply-To: Ann Lee <ann.lee@freemail.example>
    Check: borrows the name of the contact Ann Lee <ann@acme.example>

  Message 2: Invoice 115
    From: Billing <billing@papermil.example>
    Near: papermil.example resembles the trusted domain papermill.example
  """

test "the second example has a Check line, a Near line and warnings" with scenarios {
  with_tool(() => {
    write_file("doubts.mbox", doubts)
    expect run_command("--near contacts.json doubts.mbox") == CommandResult {
      exit_code: 1,
      stdout: "{doubts_report}\n\n",
      stderr: "lookalike: check message 1 by hand, as its Reply-To field is doubtful: Supplier payment\n"
        + "lookalike: check message 3 by hand, as a sender's address can't be read: Returned mail\n"
        + "lookalike: 3 messages, 0 suspicious, 1 near miss, 2 to check by hand\n",
    }
  })
}

test "clean mail exits with 0" with scenarios {
  with_tool(() => {
    expect check("") == CommandResult { stderr: "lookalike: 0 messages, 0 suspicious\n" }
    expect check("{separator}From: Ann Lee <ann.lee@home.example>\n")
      == CommandResult { stderr: "lookalike: 1 message, 0 suspicious\n" }
  })
}

fn refused(message: Str) -> CommandResult {
  CommandResult { exit_code: 2, stderr: "lookalike: {message}\n" }
}

test "a file that can't be used exits with 2" with scenarios {
  with_tool(() => {
    write_file("bad.json", `{"contacts": [], "trusted_domains": ["a b"]}`)
    expect run_command("bad.json inbox.mbox")
      == refused(`bad.json: "a b" isn't a domain, such as acme.example`)
    expect run_command("x inbox.mbox") == refused("x: no such file or folder")
    expect run_command("contacts.json x") == refused("x: no such file or folder")
    expect run_command("contacts.json bad.json") == refused(
      "bad.json: the file isn't an mbox, because it doesn't begin with a From line that ends in LF "
        + "or CR LF"
    )
    expect run_command("contacts.json").exit_code == 2
  })
}

test "a contacts file with a pasted invisible character is refused" with scenarios {
  (name, address, domain, message) = each(
    (`Ann Lee\u200e`, "ann@a", "a", "contact 1's name has the format character U+200E"),
    ("Ann Lee", `ann@a\u200e`, "a", "contact 1's address 1 has the format character U+200E"),
    (`علی\u200cرضا`, "ali@a", `a\u200b`, "trusted domain 1 has the format character U+200B"),
  )
  with_tool(() => {
    write_file(
      "contacts.json",
      "\{\"contacts\": [\{\"name\": \"{name}\", \"addresses\": [\"{address}\"]}], "
        + "\"trusted_domains\": [\"{domain}\"]}",
    )
    expect check("{separator}From: Ann Lee <x@e.example>\n") == refused("contacts.json: {message}")
  })
}

test "a reader that goes away exits with 2" with scenarios {
  with_tool(() => {
    process = start_command("contacts.json inbox.mbox")
    process.close_output()
    expect process.wait_for_exit(1m) == 2
  })
}

// Borrowed names

const parentheses_report = """
  Message 2: New bank details
    From: Bob Ray (Accounts) <x@e.example>
    Reason: borrows the name of the contact Bob Ray (Accounts) <bob@acme.example>

  Message 3: Gift cards
    From: Ann Lee <x@e.example>
    Reason: borrows the name of the contact Ann Lee <ann@acme.example>
  """

test "reports just the names with parentheses that are borrowed" with scenarios {
  headers: List<Text> = [
    "From: bob  ray (ACCOUNTS) <bob@acme.example>\nSubject: Payroll",
    "From: Bob Ray (Accounts) <x@e.example>\nSubject: New bank details",
    "From: Ann Lee (Sales) <x@e.example>\nSubject: Gift cards",
    "From: Bob Ray (Sales) <x@e.example>\nSubject: Offer",
  ]
  with_tool(() => {
    expect check_headers(headers, unusual_office) == CommandResult {
      exit_code: 1,
      stdout: "{parentheses_report}\n\n",
      stderr: "lookalike: 4 messages, 2 suspicious\n",
    }
  })
}

test "a comment names a sender who has no name, and is otherwise a space" with scenarios {
  with_tool(() => {
    outcome = check_headers([
      "From: (x), x@e.example (Ann Lee)\nSubject: Own comment",
      "From: (Ann Lee), x@e.example\nSubject: Spare comment",
      "From: Ann(x)Lee <x@e.example>\nSubject: As a space",
      "From: =?utf-8?q?Ann?= (x) =?utf-8?q?Lee?= <x@e.example>\nSubject: Between words",
      "From: (Ann Lee), x@e.example (Bob)\nSubject: Not used",
    ])
    expect outcome == CommandResult {
      exit_code: 1,
      stdout: as_ann(1, "Own comment")
        + as_ann(2, "Spare comment")
        + as_ann(3, "As a space")
        + as_ann(4, "Between words"),
      stderr: "lookalike: 5 messages, 4 suspicious\n",
    }
  })
}

const utf16_report = """
  Message 1: Two orders
    From: Ann Lee <x@e.example>
    Reason: borrows the name of the contact Ann Lee <ann@acme.example>

  Message 2: One order
    From: <news@shop.example>
    Reply-To: Ann Lee <x@e.example>
    Reason: borrows the name of the contact Ann Lee <ann@acme.example>

  Message 3: One mark
    From: Ann Lee <x@e.example>
    Reason: borrows the name of the contact Ann Lee <ann@acme.example>
  """

test "a contact's name in two UTF-16 words is flagged" with scenarios {
  with_tool(() => {
    outcome = check_headers([
      "From: =?utf-16?b?/v8AQQBuAG4AIA==?= =?utf-16?b?//5MAGUAZQA=?= <x@e.example>\n"
        + "Subject: Two orders",
      "From: news@shop.example\nReply-To: =?utf-16?b?//5BAG4AbgAgAA==?=\n"
        + " =?utf-16?b?//5MAGUAZQA=?= <x@e.example>\nSubject: One order",
      "From: =?utf-16?b?//5BAG4AbgAgAA==?= =?utf-16?b?TABlAGUA?= <x@e.example>\nSubject: One mark",
    ])
    expect outcome == CommandResult {
      exit_code: 1,
      stdout: "{utf16_report}\n\n",
      stderr: "lookalike: 3 messages, 3 suspicious\n",
    }
  })
}

// Lookalike domains

const accents_report = """
  Message 1: Accent
    From: <x@мӹло.рф>
    Reason: мӹло.рф imitates the trusted domain мыло.рф, with "ӹ" (Cyrillic U+04F9) for "ы" (Cyrillic U+044B)

  Message 2: Punycode
    From: <news@shop.example>
    Reply-To: <x@xn--k1abh06e.xn--p1ai>
    Reason: мӹло.рф imitates the trusted domain мыло.рф, with "ӹ" (Cyrillic U+04F9) for "ы" (Cyrillic U+044B)

  Message 3: Short
    From: <x@ӝэк.рф>
    Reason: ӝэк.рф imitates the trusted domain жэк.рф, with "ӝ" (Cyrillic U+04DD) for "ж" (Cyrillic U+0436)
  """

test "an accent outside Latin doesn't hide a lookalike domain" with scenarios {
  office = `{"contacts": [], "trusted_domains": ["мыло.рф", "жэк.рф"]}`
  headers: List<Text> = [
    "From: x@мӹло.рф\nSubject: Accent",
    "From: news@shop.example\nReply-To: x@xn--k1abh06e.xn--p1ai\nSubject: Punycode",
    "From: x@ӝэк.рф\nSubject: Short",
    "From: x@мыло.рф\nSubject: Honest",
    "From: x@мюло.рф\nSubject: Another letter",
  ]
  with_tool(() => {
    expect check_headers(headers, office) == CommandResult {
      exit_code: 1,
      stdout: "{accents_report}\n\n",
      stderr: "lookalike: 5 messages, 3 suspicious\n",
    }
  })
}

// The report

const twins_report = """
  Message 1: Twins
    From: Sam Roe <x@ma1l.example>
    Reason: borrows the name of the contact Sam Roe <sam@a.example>
    Reason: borrows the name of the contact SAM ROE
    Reason: ma1l.example imitates the trusted domain mail.example, with "1" for "i"
    Reason: ma1l.example imitates the trusted domain mall.example, with "1" for "l"

  Message 2: Unseen
    From: <x@ma\u{200b}il.example>
    Reason: ma\u{200b}il.example imitates the trusted domain mail.example, with an extra U+200B
    Reason: ma\u{200b}il.example imitates the trusted domain mall.example, with an extra U+200B, "i" for "l"
  """

test "contacts or trusted domains that are alike each get a reason" with scenarios {
  office = `{"contacts": [{"name": "Sam Roe", "addresses": ["sam@a.example"]}, `
    + `{"name": "SAM ROE", "addresses": []}], `
    + `"trusted_domains": ["mail.example", "mall.example"]}`
  headers: List<Text> = [
    "From: Sam Roe <x@ma1l.example>\nSubject: Twins",
    "From: x@ma\u{200b}il.example\nSubject: Unseen",
    "From: x@mall.example\nSubject: Honest",
  ]
  with_tool(() => {
    expect check_headers(headers, office) == CommandResult {
      exit_code: 1,
      stdout: "{twins_report}\n\n",
      stderr: "lookalike: 3 messages, 2 suspicious\n",
    }
  })
}

const control_chars_report = """
  Message 1: Pay\u{fffd}[2J today
    From: Ann\u{fffd}Lee <x@e.example>
    Reason: {borrows_ann}

  Message 2: (no subject)
    From: <pay@acm3.example>
    Reason: {imitates_acme}
  """

test "no control character reaches the report, even from mail in CR LF" with scenarios {
  mailbox = "{separator}From: =?utf-8?Q?Ann=0ALee?= <x@e.example>\n"
    + "Subject: =?utf-8?Q?Pay=1B[2J?=\n\ttoday\n\nHello\n\n"
    + "{separator}From: pay@acm3.example\n\nHello\n\n"
  with_tool(() => {
    expect check(mailbox.replace("\n", "\r\n")) == CommandResult {
      exit_code: 1,
      stdout: "{control_chars_report}\n\n",
      stderr: "lookalike: 2 messages, 2 suspicious\n",
    }
  })
}

// The model. Each row says by hand what its text amounts to, so nothing here calls the real code.
table Name | written: Str               | shown: Str  | is_anns: Bool {
  exact    | "Ann Lee"                  | "Ann Lee"   | true
  folded   | `"aNN  lee"`               | "aNN  lee"  | true
  encoded  | "=?utf-8?B?QW5uIExlZQ==?=" | "Ann Lee"   | true
  longer   | "Ann Leeds"                | "Ann Leeds" | false
}

table Local | written: Str | is_anns: Bool {
  ann       | "ann"        | true
  capitals  | "ANN"        | true
  stranger  | "eve"        | false
}

// `swaps` is how the domain differs from acme.example, if it's a lookalike of that.
table Host | written: Str          | decoded: Str    | swaps: Str? {
  genuine  | "acme.example"        | "acme.example"  | none
  capitals | "ACME.example"        | "acme.example"  | none
  digit    | "acm3.example"        | "acm3.example"  | `"3" for "e"`
  letters  | "acrne.example"       | "acrne.example" | `"rn" for "m"`
  punycode | "xn--acm-dma.example" | "acmé.example"  | `"é" (Latin U+00E9) for "e"`
  other    | "acne.example"        | "acne.example"  | none
}

data Sent { name: Name, local: Local, host: Host }

// Ann has an address at acme.example, and an alternate at the given host.
data Office { alternate: Host, trusts_acme: Bool }

fn Office.file(self) -> Text {
  trusted = if @trusts_acme { `["acme.example"]` } else { "[]" }
  `{"contacts": [{"name": "Ann Lee", "addresses": ["ann@acme.example"], "verified_alternates": `
    + "[\"ann@{@alternate.decoded}\"]}], "
    + "\"trusted_domains\": {trusted}}"
}

fn Office.is_anns(self, sent: Sent) -> Bool {
  domain = sent.host.decoded
  sent.local.is_anns and (domain == "acme.example" or domain == @alternate.decoded)
}

fn Office.reasons(self, sent: Sent) -> List<Text> {
  if @is_anns(sent) { return [] }

  var reasons = List<Text>()
  if sent.name.is_anns {
    reasons.push("borrows the name of the contact Ann Lee <ann@acme.example>")
  }

  if @trusts_acme and sent.host.swaps is some(swaps) {
    reasons.push("{sent.host.decoded} imitates the trusted domain acme.example, with {swaps}")
  }

  reasons
}

fn Sent.address(self) -> Text { "<{@local.written}@{@host.written}>" }
fn Sent.written(self) -> Text { "{@name.written} {@address()}" }
fn Sent.shown(self) -> Text { "{@name.shown} {@address()}" }

fn Office.lines(self, field: Str, sent: Sent, label: Str = "Reason") -> Text {
  "  {field}: {sent.shown()}\n" + @reasons(sent).map(reason => "  {label}: {reason}\n").join("")
}

// Two drawn addresses are seldom the same, so a reply address may have just its name drawn.
type Reply = elsewhere(Sent) | to_sender(Name)
data Received { sender: Sent, replies: List<Reply> }

test "matches a simple model" (office: Office, received: List<Received>) with scenarios {
  var mailbox = "", expected = "", warnings = List<Text>(), suspicious = 0
  for index, message in received {
    sender = message.sender
    replies = message.replies.map(reply => match reply {
      :elsewhere(sent) => sent
      :to_sender(name) => Sent { ..sender, name }
    })

    mailbox.add("{separator}From: {sender.written()}\n")
    for reply in replies { mailbox.add("Reply-To: {reply.written()}\n") }
    mailbox.add("Subject: Hi\n\nHello\n\n")

    forged = replies.filter(
      reply => reply.shown() != sender.shown() and not office.reasons(reply).is_empty()
    )
    if office.reasons(sender).is_empty() and forged.is_empty() { continue }
    expected.add("Message {index + 1}: Hi\n{office.lines("From", sender)}")
    label = if office.is_anns(sender) { "Check" } else { "Reason" }
    for reply in forged { expected.add(office.lines("Reply-To", reply, label)) }
    expected.add("\n")
    if office.is_anns(sender) {
      warnings.push(
        "lookalike: check message {index + 1} by hand, as its Reply-To field is doubtful: Hi\n"
      )
    } else {
      suspicious += 1
    }
  }

  by_hand = if warnings.is_empty() { "" } else { ", {warnings.size} to check by hand" }
  summary = "{received.size.with_noun("message", "messages")}, {suspicious} suspicious{by_hand}"

  with_tool(() => {
    write_file("contacts.json", office.file())
    outcome = check(mailbox)
    expect outcome.stdout == expected
    expect outcome.stderr == "{warnings.join("")}lookalike: {summary}\n"
    expect outcome.exit_code == if expected.is_empty() { 0 } else { 1 }
  })
}
