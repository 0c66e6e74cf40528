import json
import ./address { Address }
import ./charsets { ContentType }
import ./contacts_file
import ./directory { Directory }
import ./samples { mail_from, spelled }
import ./spellings { DrawnAddress, DrawnName, Gap, NameForm, Spelling, WordSpelling }

fn Mail.listed(self) -> List<Text> { spelled(@senders) }

test "decodes other charsets, the subject and the date" {
  mail = read(
    "from: =?koi8-r?B?6dfBzg==?= <x@y.example>\r\n"
      + "Subject: =?utf-8?Q?caf=C3=A9?=\r\nDate: Tue, 5 Jan 2027 09:00:00 +0000\r\n\r\n"
  )
  expect mail.listed() == ["Иван/x@y.example"]
  expect mail.subject == "café"
  expect mail.date == "Tue, 5 Jan 2027 09:00:00 +0000"
}

test "returns every sender of every From field, and none from the body" {
  mail = read("From: A <a@x>, B <b@x>\nFrom: c@x\n\nFrom: d@x\n")
  expect mail.listed() == ["A/a@x", "B/b@x", "/c@x"]
  expect mail.flaw is none
}

test "doubts a message with no sender" {
  expect read(each("", "Subject: Hello\n\n", "From:\n\n", "\nFrom: a@x\n")).flaw == :no_sender
}

test "a sound From field doesn't clear the doubt about another" {
  expect mail_from(each("<a@x> junk\nFrom: b@x", "b@x\nFrom: <a@x> junk")).flaw == :malformed
}

test "returns every address of every Reply-To field, apart from the senders" {
  mail = read(
    "reply-to: A <a@x>,\r\n b@x (B)\nFrom: s@x\nSender: t@x\nCc: u@x\nIn-Reply-To: <v@x>\n"
      + "REPLY-TO : =?utf-8?q?C?= <c@x>\n\nReply-To: d@x\n"
  )
  expect spelled(mail.replies) == ["A/a@x", "B/b@x", "C/c@x"]
  expect mail.listed() == ["/s@x"]
}

test "a second reading of a reply address keeps its place in the header" {
  joiner = each(", ", "\nReply-To: ")
  fields = ["a@x", `"=?utf-8?q?Ann?=" "=?utf-8?q?Lee?=" <x@y>`, "b@x"].join(joiner)
  expect spelled(read("Reply-To: {fields}\n").replies)
    == ["/a@x", "AnnLee/x@y", "Ann Lee/x@y", "/b@x"]

  header = concat(["Reply-To: x@\u{430}cme (", [0xe9], "){joiner}b@x\n", ContentType.latin.field])
  expect spelled(read(header).replies)[1..] == ["é/x@\u{430}cme", "/b@x"]
}

test "a reply address doesn't stand in for a sender" {
  expect read("Reply-To: a@x\n").flaw == :no_sender
}

// Returns the names of the contacts that the message's senders are said to impersonate.
fn Mail.borrowed_names(self, office: Directory) -> List<Text> {
  @senders
    .flat_map(sender => office.check(sender.names(), sender.origin).impersonated)
    .map(contact => contact.name)
}

data Listed { address: DrawnAddress, spelling: Spelling }
data DrawnContact { addresses: List<Listed>, alternates: List<Listed> }
type DrawnContacts = List<DrawnContact> where it.size <= 3

// The office also has Ann Lee, who has no address.
fn office_with(contacts: [DrawnContact]) -> Directory {
  var entries: List<Text> = [`{"name": "Ann Lee", "addresses": []}`]
  for contact in contacts {
    entries.push(
      `{"name": "Bob", "addresses": `
        + json_list(contact.addresses)
        + `, "verified_alternates": `
        + json_list(contact.alternates)
        + "}"
    )
  }

  contacts_file.parse(`{"trusted_domains": [], "contacts": [` + entries.join(",") + "]}")
}

fn json_list(listed: [Listed]) -> Text {
  json.encode(listed.map(entry => entry.address.spelled(entry.spelling)))
}

// Returns From fields that give the name Ann Lee and this address.
fn fields_for(address: DrawnAddress, spelling: Spelling) -> List<Text> {
  (local, domain) = (address.local_part(spelling), address.domain(spelling))
  [
    "Ann Lee <{local}@{domain}>",
    "{local}@{domain} (Ann Lee)",
    "Ann Lee\r\n\t< {local} (a) @ (b) {domain} >",
    "Ann Lee <@relay.example,@other.example:{local}@{domain}>",
  ]
}

test "a listed address is known in any spelling, and no other is" (
  contacts: DrawnContacts,
  other: DrawnAddress,
  spelling: Spelling,
) {
  office = office_with(contacts)
  known =
    contacts.flat_map(contact => contact.addresses + contact.alternates).map(entry => entry.address)
  for address in known + [other] {
    for field in fields_for(address, spelling) {
      mail = mail_from(field)
      expect mail.flaw is none
      expect mail.borrowed_names(office) == if known.has(address) { [] } else { ["Ann Lee"] }
    }
  }
}

test "a contact who's listed with needless quotes is known" {
  office = contacts_file.parse(
    `{"contacts": [{"name": "Ann", "addresses": ["\"a.lee\"@x"]}], "trusted_domains": []}`
  )
  expect mail_from(each(`Ann <"a.lee"@x>`, "Ann <a.lee@x>")).borrowed_names(office).is_empty()
}

// Any text may be a local part here, so that this doesn't depend on which pieces were thought of.
test "whatever is accepted as an address can be written in a From field" (
  local: Text,
  quote: Bool,
) {
  written = "{if quote { spellings.quoted(local) } else { local }}@acme.example"
  address = Address.parse(written) else return
  mail = mail_from("Ann Lee <{written}>")
  expect mail.senders.map(sender => sender.origin) == [:whole(address)]
  expect mail.flaw is none
}

// Another sender of the same message.
table Neighbor | text: Str   | joiner: Str {
  nobody       | ""          | ""
  bare         | "n@z"       | ","
  named        | "Zed <n@z>" | ", "
  commented    | "n@z (Zed)" | ",\r\n "
  other_field  | "n@z (Zed)" | "\nFROM: "
  empty_item   | ""          | ","
  comment_item | "(Zed)"     | ", "
  empty_items  | "(Y),,(Z)"  | ";"
}

type DrawnNames = List<DrawnName> where it.size <= 3

test "a stranger is flagged for a contact's name in any form, and for no other name" (
  names: DrawnNames,
  other: DrawnName,
  gap: Gap,
  is_varied: Bool,
  before: Neighbor,
  after: Neighbor,
) {
  entries = names.map(name => `{"addresses": [], "name": ` + json.encode(name.text()) + "}")
  office = contacts_file.parse(`{"trusted_domains": [], "contacts": [` + entries.join(",") + "]}")
  for used in names + [other] {
    expected = names.filter(name => name == used).map(name => name.text())
    for form in NameForm.all {
      mailbox = used.mailbox("x@y.example", form, gap, is_varied)
      mail = mail_from("{before.text}{before.joiner}{mailbox}{after.joiner}{after.text}")
      expect mail.borrowed_names(office) == expected
      expect mail.flaw is none
    }
  }
}

test "a stranger is flagged for a name whose words are in different forms" (
  name: DrawnName,
  forms: [WordSpelling; 3],
) {
  entry = `{"addresses": [], "name": ` + json.encode(name.text()) + "}"
  office = contacts_file.parse(`{"trusted_domains": [], "contacts": [` + entry + "]}")
  mail = mail_from("{name.mixed(forms)} <x@y.example>")
  expect mail.borrowed_names(office) == [name.text()]
  expect mail.flaw is none
}
