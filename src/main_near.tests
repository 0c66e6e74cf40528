// Runs the real main with --near.
import server/scenarios { CommandResult }
import ./main { check_headers, with_tool }

const near_contacts = `
  {
    "contacts": [
      {"name": "Ann Lee", "addresses": ["ann@acme.example"],
        "verified_alternates": ["ann.lee@home.example"]},
      {"name": "José Ortiz", "addresses": ["jose@papermill.example"]},
      {"name": "Mary Q. O'Neil", "addresses": ["mary@acme.example"]},
      {"name": "Accounts", "addresses": ["accounts@papermill.example"]}
    ],
    "trusted_domains":
      ["papermill.example", "acme.example", "widgets.co.uk", "ups.example", "acme.test"]
  }
  `

// Checks a message from each of `senders`.
fn check_senders(senders: [Text], with_near: Bool = true) -> CommandResult {
  check_headers(senders.map(from => "From: {from}\nSubject: Hi"), near_contacts, with_near)
}

// Returns the entry for a near miss that has one sender and one Near line.
fn near_miss(number: Int, from: Str, near: Str) -> Text {
  "Message {number}: Hi\n  From: {from}\n  Near: {near}\n\n"
}

test "--near shows names that resemble a contact's" with scenarios {
  cases = [
    ("Lee, Ann", "Ann Lee <ann@acme.example>"),
    ("\u{410}nn Lee (CEO)", "Ann Lee <ann@acme.example>"),
    ("JOSE ORT1Z", "José Ortiz <jose@papermill.example>"),
    ("Mary O’Neil", "Mary Q. O'Neil <mary@acme.example>"),
    ("[Acc0unts]", "Accounts <accounts@papermill.example>"),
  ]
  var expected = ""
  for at, (name, contact) in cases {
    expected.add(
      near_miss(at + 1, "{name} <x@e.example>", "the name resembles the contact {contact}")
    )
  }

  with_tool(() => {
    expect check_senders(cases.map(((name, _)) => "\"{name}\" <x@e.example>")) == CommandResult {
      exit_code: 1,
      stdout: expected,
      stderr: "lookalike: 5 messages, 0 suspicious, 5 near misses\n",
    }
  })
}

test "--near shows an address that resembles a contact's, or a name that holds one" with scenarios {
  expected = near_miss(
    1,
    "ann@acme.example <x@e.example>",
    "resembles ann@acme.example, an address of the contact Ann Lee",
  )
    + near_miss(
      2,
      "<ann.lee@horne.example>",
      "resembles ann.lee@home.example, an address of the contact Ann Lee",
    )
    + near_miss(
      3,
      "Ann Lee <ann@acme.example> <x@e.example>",
      "the name resembles the contact Ann Lee <ann@acme.example>",
    )
  with_tool(() => {
    outcome = check_senders([
      `"ann@acme.example" <x@e.example>`,
      "ann.lee@horne.example",
      `"Ann Lee <ann@acme.example>" <x@e.example>`,
      `"joann@acme.example" <joann@acme.example>`,
    ])
    expect outcome == CommandResult {
      exit_code: 1,
      stdout: expected,
      stderr: "lookalike: 4 messages, 0 suspicious, 3 near misses\n",
    }
  })
}

test "--near shows domains that resemble a trusted one" with scenarios {
  cases = [
    ("papermill.test", "papermill.example"),
    ("mail.papermi11.example", "papermill.example"),
    ("papermill-billing.example", "papermill.example"),
    ("papermill.example.pay.test", "papermill.example"),
    ("paper-mill.example", "papermill.example"),
    ("papremill.example", "papermill.example"),
    ("widgets.example", "widgets.co.uk"),
    ("acne.example", "acme.example"),
    ("ups.test", "ups.example"),
  ]
  var expected = ""
  for at, (domain, trusted) in cases {
    expected.add(
      near_miss(at + 1, "<b@{domain}>", "{domain} resembles the trusted domain {trusted}")
    )
  }

  with_tool(() => {
    expect check_senders(cases.map(((domain, _)) => "b@{domain}")) == CommandResult {
      exit_code: 1,
      stdout: expected,
      stderr: "lookalike: 9 messages, 0 suspicious, 9 near misses\n",
    }
  })
}

const sigma_report = """
  Message 1: Name
    From: Νικοσ Παπασ <x@e.example>
    Near: the name resembles the contact Νίκος Παπάς <nikos@a.example>

  Message 2: Domain
    From: <x@οδοσ.example>
    Near: οδοσ.example resembles the trusted domain οδος.example
  """

test "a name or a domain with the other Greek sigma is only a near miss" with scenarios {
  headers: List<Text> = [
    "From: Νικοσ Παπασ <x@e.example>\nSubject: Name",
    "From: x@οδοσ.example\nSubject: Domain",
  ]
  office = `{"contacts": [{"name": "Νίκος Παπάς", "addresses": ["nikos@a.example"]}], `
    + `"trusted_domains": ["οδος.example"]}`
  with_tool(() => {
    expect check_headers(headers, office, with_near: true) == CommandResult {
      exit_code: 1,
      stdout: "{sigma_report}\n\n",
      stderr: "lookalike: 2 messages, 0 suspicious, 2 near misses\n",
    }
  })
}

test "--near passes contacts, suppliers and senders who aren't close" with scenarios {
  with_tool(() => {
    outcome = check_senders([
      `"Lee, Ann" <ann.lee@home.example>`,
      `"Ortiz, Jose" <ANN@acme.example>`,
      `"Ann Leeson" <x@e.example>`,
      `"Accounts Payable" <x@e.example>`,
      "b@mail.papermill.example",
      "b@acme.test",
      "b@usps.example",
      "b@papermillers.example",
    ])
    expect outcome == CommandResult { stderr: "lookalike: 8 messages, 0 suspicious\n" }
  })
}

test "without --near, a near miss is clean" with scenarios {
  senders: List<Text> = [`"Lee, Ann" <x@e.example>`, `"ann@acme.example" <b@papermil.example>`]
  with_tool(() => {
    expect check_senders(senders, with_near: false)
      == CommandResult { stderr: "lookalike: 2 messages, 0 suspicious\n" }
  })
}

const near_report = """
  Message 1: Hi
    From: Ann Lee <ann@acm3.example>
    Reason: borrows the name of the contact Ann Lee <ann@acme.example>
    Reason: acm3.example imitates the trusted domain acme.example, with "3" for "e"
    Near: acm3.example resembles the trusted domain acme.test

  Message 2: Hi
    From: Jose Ortiz and Ann Lee <x@acme-papermill.example>
    Near: the name resembles the contact Ann Lee <ann@acme.example>
    Near: the name resembles the contact José Ortiz <jose@papermill.example>
    Near: acme-papermill.example resembles the trusted domain papermill.example
    Near: acme-papermill.example resembles the trusted domain acme.example
    Near: acme-papermill.example resembles the trusted domain acme.test

  Message 3: Hi
    From: Lee, Ann <temp@mail.acme.example>
    Near: the name resembles the contact Ann Lee <ann@acme.example>
    From: Ann Lee <x@e.example>
    Reason: borrows the name of the contact Ann Lee <ann@acme.example>
  """

test "Near lines follow a sender's Reason lines, in the order of the file" with scenarios {
  with_tool(() => {
    outcome = check_senders([
      `"Ann Lee" <ann@acm3.example>`,
      `"Jose Ortiz and Ann Lee" <x@acme-papermill.example>`,
      `"Lee, Ann" <temp@mail.acme.example>, "José Ortiz" <jose@papermill.example>, `
        + `"Ann Lee" <x@e.example>`,
    ])
    expect outcome == CommandResult {
      exit_code: 1,
      stdout: "{near_report}\n\n",
      stderr: "lookalike: 3 messages, 2 suspicious, 1 near miss\n",
    }
  })
}

const near_replies_report = """
  Message 1: Only near
    From: <billing@papermill.example>
    Reply-To: <billing@papermil.example>
    Near: papermil.example resembles the trusted domain papermill.example

  Message 2: Both
    From: Lee, Ann <x@e.example>
    Near: the name resembles the contact Ann Lee <ann@acme.example>
    Reply-To: <pay@acm3.example>
    Reason: acm3.example imitates the trusted domain acme.example, with "3" for "e"

  Message 3: Comment
    From: Payroll (Ann Lee) <x@e.example>
    Near: the name resembles the contact Ann Lee <ann@acme.example>

  Message 4: Reply
    From: Ann Lee <x@e.example>
    Reason: borrows the name of the contact Ann Lee <ann@acme.example>
    Reply-To: Payroll (Ann Lee) <y@e.example>
    Near: the name resembles the contact Ann Lee <ann@acme.example>
  """

test "--near shows reply addresses too, with their comments" with scenarios {
  headers: List<Text> = [
    "From: billing@papermill.example\nReply-To: billing@papermil.example\nSubject: Only near",
    "From: \"Lee, Ann\" <x@e.example>\nReply-To: pay@acm3.example\nSubject: Both",
    "From: Payroll (Ann Lee) <x@e.example>\nSubject: Comment",
    "From: Ann Lee (Sales) <x@e.example>\nReply-To: Payroll (Ann Lee) <y@e.example>\nSubject: Reply",
  ]
  with_tool(() => {
    expect check_headers(headers, with_near: true) == CommandResult {
      exit_code: 1,
      stdout: "{near_replies_report}\n\n",
      stderr: "lookalike: 4 messages, 2 suspicious, 2 near misses\n",
    }
  })
}

test "a near domain that mixes alphabets is still listed" with scenarios {
  with_tool(() => {
    expect check_senders(["b@xn--ame-8qd.example"]) == CommandResult {
      exit_code: 1,
      stdout: near_miss(
        1,
        "<b@xn--ame-8qd.example>",
        "a\u{4ab}me.example resembles the trusted domain acme.example",
      ),
      stderr: "lookalike: check message 1 by hand, as a sender's domain mixes alphabets: Hi\n"
        + "lookalike: 1 message, 0 suspicious, 1 near miss, 1 to check by hand\n",
    }
  })
}

test "a message with a Reason isn't a near miss, but one to check by hand may be" with scenarios {
  with_tool(() => {
    expect check_senders(["Lee Ann <x@y>, Ann Lee <x@y>", "Lee Ann <root>", "x@y"]).stderr
      == "lookalike: check message 2 by hand, as a sender's address can't be read: Hi\n"
        + "lookalike: 3 messages, 1 suspicious, 1 near miss, 1 to check by hand\n"
  })
}
