import ./mail
import ./samples { mail_from, spelled }
import ./spellings { DrawnName, Run }

test "a comment or a quote keeps the space between two encoded words" {
  expect spelled(mail_from("=?utf-8?q?Ann?= (x) =?utf-8?q?Lee?= <x@y>").senders) == ["Ann Lee/x@y"]

  // Mail programs differ on these, so both readings are checked.
  expect spelled(mail_from(`"=?utf-8?q?Ann?=" "=?utf-8?q?Lee?=" <x@y>`).senders)
    == ["AnnLee/x@y", "Ann Lee/x@y"]
}

type Runs = List<Run> where it.size >= 1

test "text reads the same however it's split into words with byte-order marks" (
  name: DrawnName,
  runs: Runs,
  is_folded: Bool,
) {
  words = spellings.marked_words(name.text(), runs)
  written = words.join(if is_folded { "\r\n " } else { "" })
  mailboxes: List<Text> = [
    "{written} <x@y>",
    "\"{written}\" <x@y>",
    "\"{spellings.all_escaped(words.join(" "))}\" <x@y>",
    "x@y ({written})",
    "{written} <x@y",
  ]
  for mailbox in mailboxes {
    message = mail.read("From: {mailbox}\nReply-To: {mailbox}\nSubject: {written}\n\n")
    expect spelled(message.senders) == ["{name.text()}/x@y"]
    expect message.replies == message.senders
    expect message.subject == name.text()
  }

  expect mail_from("Bob ({written}) <x@y>").senders[0].whole_name() == "Bob ({name.text()})"
}

test "a byte-order mark counts only at the start of a word, and not in an address" {
  expect spelled(mail_from("=?utf-16?q?=FE=FF=00A=FE=FF=00B?= <x@y>").senders) == ["A\u{feff}B/x@y"]

  address = "=?utf-16?q?=fe=ff?==?utf-16?q?=fe=ff?=@y"
  expect spelled(mail_from("A <{address}>").senders) == ["A/{address}"]
}
