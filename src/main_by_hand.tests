// Runs the real main on mail that has to be checked by hand, and on mail that only seems to.
import server/scenarios { CommandResult, run_command }
import ./main { as_ann, check, check_headers, separator, unusual_office, with_tool }

// A sender that can't be read

test "a message that can't be checked isn't clean, and doesn't stop the rest" with scenarios {
  with_tool(() => {
    expect check("{separator}From: Bob <x@y\nSubject: Pay\n\n{separator}From: a@b\n")
      == CommandResult {
        exit_code: 1,
        stderr: "lookalike: check message 1 by hand, as its From field is malformed: Pay\n"
          + "lookalike: 2 messages, 0 suspicious, 1 to check by hand\n",
      }
  })
}

test "a warning says why a sender can't be read" with scenarios {
  with_tool(() => {
    outcome = check_headers([
      "Subject: No sender",
      "From: Ann Lee: x@e.example;\nSubject: Group",
      "From: Ann Lee <x@e.example\nSubject: Unclosed",
      "From: =?viscii?q?Ann_Lee?= <x@e.example>\nSubject: Unknown charset",
      "From: =?viscii?q?Ann_Lee?= <ann@acme.example>\nSubject: Her own",
    ])
    expect outcome == CommandResult {
      exit_code: 1,
      stdout: as_ann(3, "Unclosed"),
      stderr: "lookalike: check message 1 by hand, as it names no sender: No sender\n"
        + "lookalike: check message 2 by hand, as its From field names a group: Group\n"
        + "lookalike: check message 3 by hand, as its From field is malformed: Unclosed\n"
        + "lookalike: check message 4 by hand, as a sender's name can't be decoded: Unknown charset\n"
        + "lookalike: 5 messages, 1 suspicious, 4 to check by hand\n",
    }
  })
}

// Stray lines

const stray_report = """
  Message 1: Last field
    From: Billing <billing@papermill.example>
    Reply-To: Billing <billing@papermi11.example>
    Reason: papermi11.example imitates the trusted domain papermill.example, with "1" for "l"

  Message 2: Two strays
    From: Ann Lee <x@e.example>
    Reason: borrows the name of the contact Ann Lee <ann@acme.example>

  Message 4: Cut short
    From: <x@acm3.example>
    Reason: acm3.example imitates the trusted domain acme.example, with "3" for "e"
  """

test "a forgery in a stray line at the header's end is flagged and listed" with scenarios {
  messages = [
    "Subject: Last field\nFrom: Billing <billing@papermill.example>\nReply-To:\n"
      + "Billing <billing@papermi11.example>\n\nHello\n\n",
    "From: a@b.example,\nAnn Lee <x@e.example>\nSubject: Two strays\nstray\n\nHello\n\n",
    "From: b@other.example\nSubject: Harmless\nX-Note: y\nstray\n\nHello\n\n",
    "From: x@acm3.example\n.test\nSubject: Cut short\n",
  ]
  runs_on = "by hand, as its From field runs into a line that isn't indented"
  with_tool(() => {
    expect check(messages.map(message => "{separator}{message}").join("")) == CommandResult {
      exit_code: 1,
      stdout: "{stray_report}\n\n",
      stderr: "lookalike: check message 1 by hand, as its Reply-To field is doubtful: Last field\n"
        + "lookalike: check message 2 {runs_on}: Two strays\n"
        + "lookalike: check message 4 {runs_on}: Cut short\n"
        + "lookalike: 4 messages, 3 suspicious, 3 to check by hand\n",
    }
  })
}

test "a hidden From field is listed, and is checked unless it's behind a lone CR" with scenarios {
  hidden = "by hand, as its header is malformed, and has another From line"
  with_tool(() => {
    outcome = check_headers([
      "Subject: Behind a stray line\nFrom: a@b.example\nTo: c@d.example\nstray\n"
        + "From: Ann Lee <x@e.example>\nTo: c@d.example\nstray",
      "Subject: Behind a lone CR\nFrom: a@b.example\nTo: c@d.example\rFrom: Ann Lee <x@e.example>",
      "Subject: Above a stray line\nFrom: Ann Lee <root>\nstray",
    ])
    expect outcome == CommandResult {
      exit_code: 1,
      stdout: as_ann(1, "Behind a stray line") + as_ann(3, "Above a stray line", "root"),
      stderr: "lookalike: check message 1 {hidden}: Behind a stray line\n"
        + "lookalike: check message 2 {hidden}: Behind a lone CR\n"
        + "lookalike: check message 3 by hand, as its From field is malformed: Above a stray line\n"
        + "lookalike: 3 messages, 2 suspicious, 3 to check by hand\n",
    }
  })
}

// A name that can't be decoded

test "a stranger whose name can't be decoded isn't clean" with scenarios {
  name = each("=?viscii?q?Ann_Lee?=", "=?cp037?b?wZWVQNOFhQ==?=", "=?utf-8?q?Jos=E9_Ortiz?=")
  with_tool(() => {
    expect check("{separator}From: {name} <x@y>\nSubject: Pay\n") == CommandResult {
      exit_code: 1,
      stderr: "lookalike: check message 1 by hand, as a sender's name can't be decoded: Pay\n"
        + "lookalike: 1 message, 0 suspicious, 1 to check by hand\n",
    }
  })
}

test "a stranger whose unencoded name isn't UTF-8 isn't clean" with scenarios {
  (field, doubt) = each(
    ("From", "a sender's name can't be decoded"),
    ("From: a@b\nReply-To", "its Reply-To field is doubtful"),
  )
  kind = each("", "Content-Type: text/plain; charset=utf-8\n")
  mailbox =
    concat(["{separator}{field}: José Ortiz", [0xff], " <x@e.example>\n{kind}Subject: Pay\n"])
  with_tool(() => {
    expect run_command("contacts.json -", input: mailbox) == CommandResult {
      exit_code: 1,
      stderr: "lookalike: check message 1 by hand, as {doubt}: Pay\n"
        + "lookalike: 1 message, 0 suspicious, 1 to check by hand\n",
    }
  })
}

type CharsetLetter = u8 where it is 'a'..='z' | '0'..='9' | '-'

test "in any charset, only a contact's own mail is clean with their name" (
  letters: List<CharsetLetter>,
  invalid: u8?,
) with scenarios {
  charset = letters.map(letter => "{Char(letter)}").join("")
  damage = if invalid is some(byte) { "={Int(byte | 0x80).hex(2)}" } else { "" }
  names = ["=?{charset}?q?Ann_Lee?=", "=?{charset}?B?QW5uIExlZQ==?=", "=?utf-8?q?Ann{damage}_Lee?="]
  with_tool(() => {
    for name in names {
      expect check("{separator}From: {name} <x@y>\n").exit_code == 1
      expect check("{separator}From: x@y ({name})\n").exit_code == 1
      expect check("{separator}From: {name} <ann@acme.example>\n").exit_code == 0
    }
  })
}

// A domain that mixes alphabets

test "a stranger's domain that mixes alphabets isn't clean" with scenarios {
  domain = each("a\u{4ab}me.example", "AC\u{39c}E.example", "xn--ame-8qd.example")
  with_tool(() => {
    expect check("{separator}From: x@{domain}\nSubject: Pay\n") == CommandResult {
      exit_code: 1,
      stderr: "lookalike: check message 1 by hand, as a sender's domain mixes alphabets: Pay\n"
        + "lookalike: 1 message, 0 suspicious, 1 to check by hand\n",
    }
  })
}

test "a domain with one alphabet in each label is clean" with scenarios {
  domain = each("münchen.example", "пример.example")
  with_tool(() => {
    expect check("{separator}From: x@{domain}\n")
      == CommandResult { stderr: "lookalike: 1 message, 0 suspicious\n" }
  })
}

test "a trusted domain or a contact's alternate may mix alphabets" with scenarios {
  with_tool(() => {
    expect check_headers(["From: x@μlab.example", "From: Bob <bob@rayдом.example>"], unusual_office)
      == CommandResult { stderr: "lookalike: 2 messages, 0 suspicious\n" }
  })
}

// A message that may hide another

test "a Content-Length can't hide the next message" with scenarios {
  body = "Hello\n\n{separator}From: x@acm3.example\n\nPay me\n"
  with_tool(() => {
    outcome = check("{separator}From: a@b\nContent-Length: {body.size}\n\n{body}\n")
    expect outcome.stderr == "lookalike: 2 messages, 1 suspicious\n"
  })
}

test "a message after an odd separator isn't passed as clean" with scenarios {
  odd = each("From root", "From x@y Tue Jan  5 09:00:00 27", "From a\rb@y Tue Jan  5 09:00:00 2027")
  honest = "{separator}From: Ann Lee <ann@acme.example>\nSubject: Lunch\n\nHello\n\n"
  with_tool(() => {
    expect check("{honest}{odd}\nFrom: Ann Lee <x@e.example>\nSubject: Pay today\n\nHello\n\n")
      == CommandResult {
        exit_code: 1,
        stderr: "lookalike: check message 1 by hand, as it may hide another message: Lunch\n"
          + "lookalike: 1 message, 0 suspicious, 1 to check by hand\n",
      }
  })
}

test "the message after one that may hide another is reported" with scenarios {
  hidden =
    "From a\rb@e.example Tue Jan  5 09:00:00 2027\nSubject: Pay today\nFROM: Ann Lee <x@e.example>"
  headers: List<Text> = [
    "From: z@y.example\nSubject: Hello\n\nHello\n\n{hidden}",
    "From: x@acm3.example\nSubject: Invoice",
  ]
  with_tool(() => {
    expect check_headers(headers, unusual_office) == CommandResult {
      exit_code: 1,
      stdout: "Message 2: Invoice\n  From: <x@acm3.example>\n"
        + "  Reason: acm3.example imitates the trusted domain acme.example, with \"3\" for \"e\"\n\n",
      stderr: "lookalike: check message 1 by hand, as it may hide another message: Hello\n"
        + "lookalike: 2 messages, 1 suspicious, 1 to check by hand\n",
    }
  })
}

test "a quoted From line, or one with no From field below it, is clean" with scenarios {
  body = ">From the supplier:\nFrom: Sales <s@y.example>\n\n"
    + "From now on we pay monthly.\n\nFrom: Sales <s@y.example>\n\n"
  with_tool(() => {
    expect check("{separator}From: Ann Lee <ann@acme.example>\n\n{body}")
      == CommandResult { stderr: "lookalike: 1 message, 0 suspicious\n" }
  })
}

// What a line of a body is, as it stands in the file. An opener is one that begins with "From ".
type LineKind = empty | opener | from_field | other

table BodyLine | text: Str                              | kind: LineKind {
  empty        | ""                                     | :empty
  no_date      | "From root"                            | :opener
  short_year   | "From x@y Tue Jan  5 09:00:00 27"      | :opener
  has_cr       | "From a\rb@y Tue Jan  5 09:00:00 2027" | :opener
  prose        | "From now on: pay monthly"             | :opener
  spaced_field | "From : Ann Lee"                       | :opener
  field        | "From: Ann Lee <x@y>"                  | :from_field
  mixed_case   | "fROM:"                                | :from_field
  quoted       | ">From root"                           | :other
  quoted_twice | ">>From root"                          | :other
  lowercase    | "from root"                            | :other
  indented     | " From: Ann Lee <x@y>"                 | :other
  longer_name  | "Fromage: Brie"                        | :other
  after_cr     | "Hello\rFrom root\rFrom: x@y"          | :other
  blank        | " "                                    | :other
}

fn has_doubtful_line(body: [BodyLine]) -> Bool {
  for at, line in body {
    paragraph = body[at..].split_where(later => later.kind == :empty)[0]
    if line.kind == :opener and paragraph.any(later => later.kind == :from_field) { return true }
  }

  false
}

test "just the messages with a doubtful line are listed, and the next is still checked" (
  bodies: List<List<BodyLine>>,
  is_contact: Bool,
  has_crlf: Bool,
) with scenarios {
  from = if is_contact { "Ann Lee <ann@acme.example>" } else { "z@y" }
  var mailbox = "", expected = List<Text>()
  for index, body in bodies {
    mailbox.add("{separator}From: {from}\nSubject: Hi\n\n")
    for line in body { mailbox.add("{line.text}\n") }
    if has_doubtful_line(body) {
      expected.push(
        "lookalike: check message {index + 1} by hand, as it may hide another message: Hi"
      )
    }
  }

  mailbox.add("{separator}From: x@acm3.example\nSubject: Pay\n")
  with_tool(() => {
    outcome = check(if has_crlf { mailbox.replace("\n", "\r\n") } else { mailbox })
    expect outcome.stderr.lines().filter(line => line.contains("by hand, as")).map(line => "{line}")
      == expected
    expect outcome.stdout.starts_with("Message {bodies.size + 1}: Pay\n")
  })
}
