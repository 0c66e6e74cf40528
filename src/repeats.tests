import ./directory { Contact }
import ./mailboxes { NameWithParts }
import ./report { describe }
import ./samples { described, findings }
import ./spellings

// Returns the Reply-To lines that --near gives for these two fields.
fn reply_lines(from: Str, reply_to: Str) -> List<Text> {
  findings("From: {from}\nReply-To: {reply_to}\n").filter(line => line.starts_with("  Reply-To: "))
}

test "a reply address that repeats a sender is skipped" {
  (from, reply_to) = each(
    ("Ann Lee <x@y>", "=?utf-8?q?Ann_Lee?= <x@y>"),
    ("a@b, Ann Lee <x@y>", "x@y (Ann Lee)"),
    ("x@acm3.example", "<x@acm3.example>, x@acm3.example"),
    ("Ann Lee <root>", "Ann Lee <root>"),
    ("Payroll (Ann Lee) <x@y>", "Payroll (Ann Lee) <x@y> (after)"),
    ("Ann Lee (Sales) <x@y>", `"Ann Lee (Sales)" <x@y>`),
    (`"Bob Ray (Accounts)" <x@y>`, "Bob Ray (Accounts) <x@y>"),
  )
  expect not reply_lines("a@b", reply_to).is_empty()
  expect findings("From: {from}\nReply-To: {reply_to}\n") == findings("From: {from}\n")
}

test "a reply address that differs from each sender in any letter is checked" {
  (from, reply_to) = each(
    ("Ann Lee <x@y>", "ANN Lee <x@y>"),
    ("Ann Lee <x@y>", "Ann Lee <X@y>"),
    ("Ann Lee <x@y>", "Ann Lee <x@y.>"),
    ("Ann Lee <a@b>, Zed <x@y>", "Ann Lee <x@y>"),
    ("Ann Lee (Sales) <x@y>", "Ann Lee <x@y>"),
    ("Bob Ray <x@y>", "Bob Ray (Accounts) <x@y>"),
    ("Payroll <x@y>", "Payroll (Ann Lee) <x@y>"),
  )
  expect reply_lines(from, reply_to) == ["  Reply-To: {reply_to}"]
}

test "parentheses that are quoted in From don't hide a contact's name in Reply-To" {
  expect described("From: \"Ann Lee (Sales)\" <x@y>\nReply-To: Ann Lee (Sales) <x@y>\n") == [
    "Message 7: (no subject)",
    "  From: Ann Lee (Sales) <x@y>",
    "  Reply-To: Ann Lee <x@y>",
    "  Reason: borrows the name of the contact Ann Lee <ann@acme.example>",
  ]
}

test "a sender at the same address doesn't hide a contact's name in Reply-To" (
  name: NameWithParts,
  lists_whole: Bool,
) {
  (written, shown) = (name.text(part => "{part.written}"), name.text(part => "{part.shown}"))
  outside = name.text(part => "{part.outside}")
  listed = if lists_whole { shown } else { outside }
  office = Directory([Contact { name: listed, addresses: [], verified_alternates: [] }], [])
  for from in [written, spellings.quoted(shown), spellings.quoted(outside)] {
    expect describe(1, mail.read("From: {from} <x@y>\nReply-To: {written} <x@y>\n"), office)
      is not none
  }
}
