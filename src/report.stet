// Words what was found in a message. Most of the text comes from its sender, and may be hostile.
import printf
import unicode
import ./address { Domain }
import ./confusions { Confusion }
import ./directory { Contact, Directory, Verdict }
import ./header { FieldKind }
import ./judgment { Doubt, Outcome, is_from_contacts, resemblances }
import ./mail { Mail }
import ./near { NearContact, NearIndex, Resemblances }
import ./repeats { unrepeated_replies }
import ./senders { Sender }
import ./skeleton { skeleton }

pub data Entry { lines: List<Text>, outcome: Outcome }

// How a line that gives a forgery begins.
table Finding | label: Str {
  reason      | "Reason"
  check       | "Check"
}

// How an entry gives the addresses of one kind of field. An address that nothing was found in gets
// no lines, unless `shows_all` asks for its first.
data Section { field: FieldKind, finding: Finding, shows_all: Bool }

fn from_section(shows_all: Bool) -> Section {
  Section { field: :from, finding: :reason, shows_all }
}

fn reply_section(is_contacts_mail: Bool) -> Section {
  Section {
    field: :reply_to,
    finding: if is_contacts_mail { :check } else { :reason },
    shows_all: false,
  }
}

// Returns a message's entry in the report, or none if there's nothing to say about its senders or
// its reply addresses. `near` is none unless near misses were asked for.
pub fn describe(number: Int, message: Mail, office: Directory, near: NearIndex? = none) -> Entry? {
  claim never panics
  claim terminates

  // `near` has no say in whether a message is suspicious, and nothing excuses a sender.
  claim (result is some(entry) and entry.outcome == :suspicious)
    == ((any sender in message.senders { office.must_flag(sender) })
      or (not is_from_contacts(message, office)
        and any reply in message.replies { office.must_flag(reply) }))

  claim (result is some(entry) and entry.outcome == :to_check)
    == (is_from_contacts(message, office)
      and any reply in message.replies { office.must_flag(reply) })

  // A contact's mail is never flagged, whatever else is in it.
  claim if result is some(entry) and entry.outcome == :suspicious {
    message.senders.is_empty()
      or any sender in message.senders { not office.is_contact(sender.origin) }
  }

  spec checked = unrepeated_replies(message, office)
  spec shows_reply = any reply in checked {
    office.must_flag(reply) or not resemblances(reply, office, near).is_empty()
  }

  claim (result is not none)
    == (shows_reply or any sender in message.senders {
      office.must_flag(sender) or not resemblances(sender, office, near).is_empty()
    })

  claim if result is some(entry) {
    every line in entry.lines { line.char_list().all(c => not c.is_unsafe_to_print()) }
  }

  // After the heading come all the lines about each sender and then each reply address, in
  // order, and nothing else.
  spec heading_size = if message.date is none { 1 } else { 2 }
  spec expected = if is_from_contacts(message, office) { Finding.check } else { Finding.reason }
  spec of_senders = Section { field: :from, finding: :reason, shows_all: shows_reply }
  spec of_replies = Section { field: :reply_to, finding: expected, shows_all: false }
  claim if result is some(entry) {
    entry.lines[heading_size..]
      == (
        of_senders.describe_all(message.senders, office, near)
          + of_replies.describe_all(checked, office, near)
      ).map(line => printable(line))
  }

  replies = unrepeated_replies(message, office)
  about_replies =
    reply_section(judgment.is_contacts_mail(message, office)).describe_all(replies, office, near)
  about_senders = from_section(shows_all: not about_replies.is_empty())
    .describe_all(message.senders, office, near)
  prove shows_reply == not about_replies.is_empty()
  if about_senders.is_empty() and about_replies.is_empty() { return none }

  var lines: List<Text> = ["Message {number}: {subject(message)}"]
  if message.date is some(date) { lines.push("  Date: {date}") }
  lines.append(about_senders + about_replies)
  Entry { lines: lines.map(line => printable(line)), outcome: judgment.outcome(message, office) }
}

// Returns a warning if the message's senders and reply addresses may not all have been checked, or
// if it's a contact's and has a forged reply address.
pub fn warning(number: Int, message: Mail, office: Directory) -> Text? {
  claim never panics
  spec is_sound = message.flaw is none
    and not message.has_doubtful_line
    and not message.has_unreadable_reply
    and every sender in message.senders + message.replies {
      (office.is_contact(sender.origin) or not sender.has_undecoded_name())
        and not office.doubts_domain(sender.origin)
    }

  // These are apart so that a caller's proof can use the first without the others.
  claim if result is none { is_sound }
  claim if result is none and is_from_contacts(message, office) {
    every reply in message.replies { not office.must_flag(reply) }
  }

  claim if result is not none and is_sound {
    is_from_contacts(message, office) and any reply in message.replies { office.must_flag(reply) }
  }

  // A stranger whose domain mixes alphabets is flagged or warned of, unless it's trusted itself.
  claim if result is none {
    every sender in message.senders + message.replies {
      if sender.origin.domain() is some(domain) and domain.mixes_alphabets() {
        office.is_contact(sender.origin)
          or office.trusted_domains.has(domain)
          or office.must_flag(sender)
      }
    }
  }

  claim if result is some(line) { line.char_list().all(c => not c.is_unsafe_to_print()) }

  doubt = try judgment.first_doubt(message, office)
  printable("check message {number} by hand, as {describe_doubt(doubt)}: {subject(message)}")
}

table describe_doubt(doubt: Doubt) -> Str {
  :flaw(:no_sender)    => "it names no sender"
  :flaw(:malformed)    => "its From field is malformed"
  :flaw(:group)        => "its From field names a group"
  :flaw(:bad_address)  => "a sender's address can't be read"
  :flaw(:hidden_field) => "its header is malformed, and has another From line"
  :flaw(:stray_line)   => "its From field runs into a line that isn't indented"
  :bad_name            => "a sender's name can't be decoded"
  :doubtful_line       => "it may hide another message"
  :mixed_domain        => "a sender's domain mixes alphabets"
  :reply_to            => "its Reply-To field is doubtful"
}

// A long header is often folded with a tab, which stands for a space.
fn printable(line: Str) -> Text {
  claim result.char_list().all(c => not c.is_unsafe_to_print())

  printf.replace_control_chars(line.replace("\t", " "))
}

fn subject(message: Mail) -> Text { message.subject else "(no subject)" }

fn Section.describe_all(
  self,
  senders: [Sender],
  office: Directory,
  near: NearIndex?,
) -> List<Text> {
  claim result == senders.flat_map(sender => @describe_address(sender, office, near))
  claim result.is_empty() == every sender in senders {
    not @shows_all
      and not office.must_flag(sender)
      and resemblances(sender, office, near).is_empty()
  }

  senders.flat_map(sender => @describe_address(sender, office, near))
}

fn Section.describe_address(
  self,
  sender: Sender,
  office: Directory,
  near: NearIndex?,
) -> List<Text> {
  // Near lines only add to a sender's other lines.
  spec found = office.check(sender.names(), sender.origin)
  spec alike = resemblances(sender, office, near)
  claim found.is_flagged() == office.must_flag(sender)
  claim result.is_empty() == (not @shows_all and not found.is_flagged() and alike.is_empty())
  claim if @shows_all and not found.is_flagged() and alike.is_empty() {
    result == [address_line(@field, sender, usual_name(sender, office))]
  }

  claim if found.is_flagged() {
    result
      == [address_line(@field, sender, usual_name(sender, office))]
        + finding_lines(@finding, sender, found)
        + near_lines(sender, alike)
  }

  claim if not found.is_flagged() and not alike.is_empty() {
    result == [address_line(@field, sender, sender.whole_name())] + near_lines(sender, alike)
  }

  verdict = office.check(sender.names(), sender.origin)
  resembled = resemblances(sender, office, near)
  if not @shows_all and not verdict.is_flagged() and resembled.is_empty() { return [] }

  // A near miss keeps its comments, since those may be what's near.
  is_near_miss = not verdict.is_flagged() and not resembled.is_empty()
  name = if is_near_miss { sender.whole_name() } else { usual_name(sender, office) }
  [address_line(@field, sender, name)]
    + finding_lines(@finding, sender, verdict)
    + near_lines(sender, resembled)
}

// Comments are left out, unless they make it a contact's name.
fn usual_name(sender: Sender, office: Directory) -> Text {
  sender.whole_names.first_where(whole => office.has_name(whole)) else sender.name
}

fn address_line(field: FieldKind, sender: Sender, name: Str) -> Text {
  shown_name = if name.is_empty() { "" } else { "{name} " }
  "  {field.label}: {shown_name}<{sender.written_address}>"
}

fn finding_lines(finding: Finding, sender: Sender, verdict: Verdict) -> List<Text> {
  proved require every trusted in verdict.imitated {
    sender.origin.domain() is some(domain) and skeleton(domain.chars) == skeleton(trusted.chars)
  }

  // There's one line for each reason in the verdict, and nothing else.
  claim result.size == verdict.impersonated.size + verdict.imitated.size
  claim every at, contact in verdict.impersonated {
    result[at] == "  {finding.label}: {borrowed_name(contact)}"
  }

  claim every at, trusted in verdict.imitated {
    sender.origin.domain() is some(domain)
      and result[verdict.impersonated.size + at]
        == "  {finding.label}: {imitation(domain, trusted)}"
  }

  var lines = verdict.impersonated.map(contact => "  {finding.label}: {borrowed_name(contact)}")
  if sender.origin.domain() is some(domain) {
    for trusted in verdict.imitated {
      lines.push("  {finding.label}: {imitation(domain, trusted)}")
    }
  }

  lines
}

fn near_lines(sender: Sender, alike: Resemblances) -> List<Text> {
  proved require alike.domains.is_empty() or sender.origin.domain() is not none

  // There's one line for each resemblance, with contacts first, and nothing else.
  claim result.size == alike.contacts.size + alike.domains.size
  claim every at, contact in alike.contacts { result[at] == "  Near: {near_contact(contact)}" }
  claim every at, trusted in alike.domains {
    sender.origin.domain() is some(domain)
      and result[alike.contacts.size + at] == "  Near: {near_domain(domain, trusted)}"
  }

  var lines = alike.contacts.map(contact => "  Near: {near_contact(contact)}")
  if sender.origin.domain() is some(domain) {
    for trusted in alike.domains { lines.push("  Near: {near_domain(domain, trusted)}") }
  }

  lines
}

fn borrowed_name(contact: Contact) -> Text {
  "borrows the name of the contact {name_and_address(contact)}"
}

fn near_contact(near: NearContact) -> Text {
  match near.detail {
    :name => "the name resembles the contact {name_and_address(near.contact)}"
    :address(address) => "resembles {address.text()}, an address of the contact {near.contact.name}"
  }
}

fn near_domain(domain: Domain, trusted: Domain) -> Text {
  "{domain.text()} resembles the trusted domain {trusted.text()}"
}

fn name_and_address(contact: Contact) -> Text {
  shown_address = if contact.addresses.first() is some(first) { " <{first.text()}>" } else { "" }
  "{contact.name}{shown_address}"
}

fn imitation(lookalike: Domain, trusted: Domain) -> Text {
  proved require skeleton(lookalike.chars) == skeleton(trusted.chars)

  swaps = confusions.between(lookalike.chars, trusted.chars).map(pair => describe_confusion(pair))
  "{lookalike.text()} imitates the trusted domain {trusted.text()}, with {swaps.join(", ")}"
}

fn describe_confusion(pair: Confusion) -> Text {
  if pair.genuine.is_empty() { return "an extra {code_points(pair.used)}" }
  if pair.used.is_empty() { return "a missing {code_points(pair.genuine)}" }
  "{quoted(pair.used)} for {quoted(pair.genuine)}"
}

// The two sides of a confusion may look identical, so anything past ASCII is identified too.
fn quoted(text: Str) -> Text {
  if text.is_ascii() { "\"{text}\"" } else { "\"{text}\" ({code_points(text)})" }
}

fn code_points(text: Str) -> Text {
  text.char_list().filter(c => Int(c) >= 128).map(c => code_point(c)).join(" ")
}

fn code_point(c: Char) -> Text {
  code = "U+{Int(c).hex(4).upper_ascii()}"
  script = unicode.script(c)
  if script is :common | :inherited | :unknown { return code }
  "{script.name[..1].upper_ascii()}{script.name[1..].replace("_", " ")} {code}"
}
