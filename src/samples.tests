// Helpers that several modules' tests share, such as an office and what the report says of its
// mail.
import ./address { Address, Domain }
import ./contacts_file
import ./directory { Directory }
import ./judgment { Outcome }
import ./mail { Mail }
import ./near { NearIndex }
import ./report
import ./senders { Sender }

pub fn an_address(written: Str) -> Address { Address.parse(written) else panic("not an address") }
pub fn a_domain(written: Str) -> Domain { Domain.parse(written) else panic("not a domain") }

const contacts = `
  {
    "contacts": [
      {"name": "Ann Lee", "addresses": ["ann@acme.example"]},
      {"name": "Bob Ray (Accounts)", "addresses": ["bob@acme.example"]},
      {"name": "José", "addresses": []},
      {"name": "The Bank", "addresses": []}
    ],
    "trusted_domains": ["acme.example", "müller.example", "q\u0301.example"]
  }
  `

pub fn sample_office() -> Directory { contacts_file.parse(contacts) }

// Returns the lines of a message's entry, as message 7.
pub fn described(message: [u8], with_near: Bool = false) -> List<Text>? {
  office = sample_office()
  near: NearIndex? = if with_near { NearIndex(office) } else { none }
  report.describe(7, mail.read(message), office, near)?.lines
}

// Returns just what --near says below a message's heading.
pub fn findings(message: [u8]) -> List<Text> {
  (described(message, with_near: true) else []).filter(
    line => line.starts_with("  ") and not line.starts_with("  Date: ")
  )
}

pub fn outcome_of(message: [u8]) -> Outcome? {
  report.describe(7, mail.read(message), sample_office())?.outcome
}

pub fn warned(message: [u8]) -> Text? { report.warning(7, mail.read(message), sample_office()) }

pub fn mail_from(value: Str) -> Mail { mail.read("From: {value}\nSubject: Hello\n\nBody\n") }

// Returns each sender as `name/address`.
pub fn spelled(senders: [Sender]) -> List<Text> {
  senders.map(sender => match sender.origin {
    :whole(address) => "{sender.name}/{address.text()}"
    :only_domain(_) | :unreadable => "{sender.name}/?"
  })
}

pub const reply_warning = "check message 7 by hand, as its Reply-To field is doubtful: (no subject)"

// Returns the last line of the entry for a message with this From field.
pub fn reason_for(from: Str) -> Text? { (try described("From: {from}\n")).last() }
