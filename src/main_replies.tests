// Runs the real main on mail that has a Reply-To field.
import server/scenarios { CommandResult }
import ./main { borrows_ann, check_headers, imitates_acme, with_tool }

// What's reported

const replies_report = """
  Message 1: New bank details
    From: Billing <billing@papermill.example>
    Reply-To: Billing <billing@papermi11.example>
    Reason: papermi11.example imitates the trusted domain papermill.example, with "1" for "l"

  Message 2: Order
    Date: Tue, 5 Jan 2027 10:00:00 +0000
    From: <orders@shop.example>
    From: Sales <sales@shop.example>
    Reply-To: Ann Lee <ann@acm3.example>
    Reason: borrows the name of the contact Ann Lee <ann@acme.example>
    Reason: acm3.example imitates the trusted domain acme.example, with "3" for "e"

  Message 3: Today
    From: Ann Lee <ceo@free.example>
    Reason: borrows the name of the contact Ann Lee <ann@acme.example>
    Reply-To: José Ortiz <jose@free.example>
    Reason: borrows the name of the contact José Ortiz <jose@papermill.example>
    Reply-To: <pay@acm3.example>
    Reason: acm3.example imitates the trusted domain acme.example, with "3" for "e"
  """

test "forged reply addresses follow the senders, and a message counts once" with scenarios {
  with_tool(() => {
    outcome = check_headers([
      "From: Billing <billing@papermill.example>\nReply-To: Billing <billing@papermi11.example>\n"
        + "Subject: New bank details",
      "From: orders@shop.example, Sales <sales@shop.example>\n"
        + "Reply-To: Ann Lee <ann@acm3.example>\n"
        + "Date: Tue, 5 Jan 2027 10:00:00 +0000\nSubject: Order",
      "reply-to: help@shop.example,\n =?utf-8?Q?Jos=C3=A9_Ortiz?= <jose@free.example>\n"
        + "From: Ann Lee <ceo@free.example>\nREPLY-TO: pay@acm3.example\nSubject: Today",
    ])
    expect outcome == CommandResult {
      exit_code: 1,
      stdout: "{replies_report}\n\n",
      stderr: "lookalike: 3 messages, 3 suspicious\n",
    }
  })
}

test "a blank or honest Reply-To is clean, and Sender and Cc aren't read" with scenarios {
  with_tool(() => {
    outcome = check_headers([
      "From: news@shop.example\nReply-To: ",
      "From: Docs <share@docs.example>\nReply-To: Ann Lee <ann.lee@home.example>",
      "From: news@shop.example\nReply-To: Help <help@desk.example>\n"
        + "Sender: x@acm3.example\nCc: Ann Lee <x@e.example>",
      "From: billing@papermill.example\nReply-To: billing@papermil.example",
    ])
    expect outcome == CommandResult { stderr: "lookalike: 4 messages, 0 suspicious\n" }
  })
}

const repeats_report = """
  Message 1: Same
    From: Ann Lee <ceo@free.example>
    Reason: borrows the name of the contact Ann Lee <ann@acme.example>

  Message 2: No excuse
    From: Ann Lee <ceo@free.example>
    Reason: borrows the name of the contact Ann Lee <ann@acme.example>

  Message 3: Other name
    From: Office <ceo@free.example>
    Reply-To: Ann Lee <ceo@free.example>
    Reason: borrows the name of the contact Ann Lee <ann@acme.example>
  """

test "a sender is reported once, and isn't excused by a contact in Reply-To" with scenarios {
  with_tool(() => {
    outcome = check_headers([
      "From: Ann Lee <ceo@free.example>\nReply-To: \"Ann Lee\" <ceo@free.example>\nSubject: Same",
      "From: Ann Lee <ceo@free.example>\nReply-To: Ann Lee <ann@acme.example>\nSubject: No excuse",
      "From: Office <ceo@free.example>\nReply-To: Ann Lee <ceo@free.example>\nSubject: Other name",
    ])
    expect outcome == CommandResult {
      exit_code: 1,
      stdout: "{repeats_report}\n\n",
      stderr: "lookalike: 3 messages, 3 suspicious\n",
    }
  })
}

const second_reading_report = """
  Message 1: In From
    From: <pay@acm3.example>
    Reason: {imitates_acme}
    From: Ann Lee <x@e.example>
    Reason: {borrows_ann}

  Message 2: In Reply-To
    From: <news@shop.example>
    Reply-To: Ann Lee <x@e.example>
    Reason: {borrows_ann}
    Reply-To: <pay@acm3.example>
    Reason: {imitates_acme}
  """

test "a second reading comes last in From, but keeps its place in Reply-To" with scenarios {
  value = `"=?utf-8?q?Ann?=" "=?utf-8?q?Lee?=" <x@e.example>, pay@acm3.example`
  with_tool(() => {
    outcome = check_headers([
      "From: {value}\nSubject: In From",
      "From: news@shop.example\nReply-To: {value}\nSubject: In Reply-To",
    ])
    expect outcome == CommandResult {
      exit_code: 1,
      stdout: "{second_reading_report}\n\n",
      stderr: "lookalike: 2 messages, 2 suspicious\n",
    }
  })
}

// What's listed to be checked by hand

test "a doubtful Reply-To is listed, unless the From field is" with scenarios {
  with_tool(() => {
    outcome = check_headers([
      "From: news@shop.example\nReply-To: nobody\nSubject: No domain",
      "From: news@shop.example\nReply-To: pay@a\u{4ab}me.example\nSubject: Mixed",
      "From: MAILER-DAEMON\nReply-To: <pay@e.example\nSubject: Bounce",
    ])
    expect outcome == CommandResult {
      exit_code: 1,
      stderr: "lookalike: check message 1 by hand, as its Reply-To field is doubtful: No domain\n"
        + "lookalike: check message 2 by hand, as its Reply-To field is doubtful: Mixed\n"
        + "lookalike: check message 3 by hand, as a sender's address can't be read: Bounce\n"
        + "lookalike: 3 messages, 0 suspicious, 3 to check by hand\n",
    }
  })
}

test "a name in Reply-To is checked even if its address can't be read" with scenarios {
  with_tool(() => {
    expect check_headers(["From: news@shop.example\nReply-To: Ann Lee <nobody>\nSubject: Invoice"])
      == CommandResult {
        exit_code: 1,
        stdout: "Message 1: Invoice\n  From: <news@shop.example>\n  Reply-To: Ann Lee <nobody>\n"
          + "  Reason: borrows the name of the contact Ann Lee <ann@acme.example>\n\n",
        stderr: "lookalike: check message 1 by hand, as its Reply-To field is doubtful: Invoice\n"
          + "lookalike: 1 message, 1 suspicious, 1 to check by hand\n",
      }
  })
}

// A contact's mail

const contacts_report = """
  Message 1: New bank details
    From: Ann Lee <ann@acme.example>
    Reply-To: Ann Lee <ann+bills@acme.example>
    Check: borrows the name of the contact Ann Lee <ann@acme.example>

  Message 2: Two contacts
    From: <ann.lee@home.example>
    From: José Ortiz <jose@papermill.example>
    Reply-To: Ann Lee <ann@acm3.example>
    Check: borrows the name of the contact Ann Lee <ann@acme.example>
    Check: acm3.example imitates the trusted domain acme.example, with "3" for "e"

  Message 3: With a stranger
    From: Ann Lee <ann@acme.example>
    From: <news@shop.example>
    Reply-To: <pay@acm3.example>
    Reason: acm3.example imitates the trusted domain acme.example, with "3" for "e"
  """

const doubtful_reply = "by hand, as its Reply-To field is doubtful"

test "a contact's mail with a forged reply address is listed, and isn't suspicious" with scenarios {
  with_tool(() => {
    outcome = check_headers([
      "From: Ann Lee <ann@acme.example>\nReply-To: Ann Lee <ann+bills@acme.example>\n"
        + "Subject: New bank details",
      "From: ann.lee@home.example, José Ortiz <jose@papermill.example>\n"
        + "Reply-To: Ann Lee <ann@acm3.example>\nSubject: Two contacts",
      "From: Ann Lee <ann@acme.example>, news@shop.example\nReply-To: pay@acm3.example\n"
        + "Subject: With a stranger",
      "From: Ann Lee <ann@acme.example>\nReply-To: Ann Lee <ann.lee@home.example>\n"
        + "Subject: Her alternate",
    ])
    expect outcome == CommandResult {
      exit_code: 1,
      stdout: "{contacts_report}\n\n",
      stderr: "lookalike: check message 1 {doubtful_reply}: New bank details\n"
        + "lookalike: check message 2 {doubtful_reply}: Two contacts\n"
        + "lookalike: 4 messages, 1 suspicious, 2 to check by hand\n",
    }
  })
}

const near_contacts_report = """
  Message 1: Both
    From: Ann Lee <ann@acme.example>
    Reply-To: Ortiz, Jose <pay@acm3.example>
    Check: acm3.example imitates the trusted domain acme.example, with "3" for "e"
    Near: the name resembles the contact José Ortiz <jose@papermill.example>
    Reply-To: <pay@papermil.example>
    Near: papermil.example resembles the trusted domain papermill.example

  Message 2: Only near
    From: Ann Lee <ann@acme.example>
    Reply-To: <ann@acne.example>
    Near: acne.example resembles the trusted domain acme.example
  """

test "a contact's mail is a near miss only if it has no Check line" with scenarios {
  headers: List<Text> = [
    "From: Ann Lee <ann@acme.example>\n"
      + "Reply-To: \"Ortiz, Jose\" (Sales) <pay@acm3.example>, pay@papermil.example\nSubject: Both",
    "From: Ann Lee <ann@acme.example>\nReply-To: ann@acne.example\nSubject: Only near",
  ]
  with_tool(() => {
    expect check_headers(headers, with_near: true) == CommandResult {
      exit_code: 1,
      stdout: "{near_contacts_report}\n\n",
      stderr: "lookalike: check message 1 {doubtful_reply}: Both\n"
        + "lookalike: 2 messages, 0 suspicious, 1 near miss, 1 to check by hand\n",
    }
  })
}

const malformed_contacts_report = """
  Message 1: Malformed
    From: <ann@acme.example>
    Reply-To: <pay@acm3.example>
    Check: {imitates_acme}

  Message 2: No sender
    Reply-To: <pay@acm3.example>
    Reason: {imitates_acme}

  Message 3: Unreadable
    From: <ann@acme.example>
    From: <root>
    Reply-To: <pay@acm3.example>
    Reason: {imitates_acme}
  """

test "a malformed From field is a contact's if only contacts are found in it" with scenarios {
  with_tool(() => {
    outcome = check_headers([
      "From: <x@e.example> <ann@acme.example>\nReply-To: pay@acm3.example\nSubject: Malformed",
      "Reply-To: pay@acm3.example\nSubject: No sender",
      "From: ann@acme.example, root\nReply-To: pay@acm3.example\nSubject: Unreadable",
    ])
    expect outcome == CommandResult {
      exit_code: 1,
      stdout: "{malformed_contacts_report}\n\n",
      stderr: "lookalike: check message 1 by hand, as its From field is malformed: Malformed\n"
        + "lookalike: check message 2 by hand, as it names no sender: No sender\n"
        + "lookalike: check message 3 by hand, as a sender's address can't be read: Unreadable\n"
        + "lookalike: 3 messages, 2 suspicious, 3 to check by hand\n",
    }
  })
}
