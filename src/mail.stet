// Reads who a message says that it's from, and where it asks for replies to go.
import ./address { Origin }
import ./encoded_words { with_quoted_words_apart }
import ./header { FieldKind, Fields, Header }
import ./mailboxes
import ./senders { Addresses, Flaw, Sender }
import ./stored

// `flaw` is about the From fields. A warning gives no detail of a flaw in Reply-To.
pub data Mail {
  subject: Text?,
  date: Text?,
  senders: List<Sender>,
  flaw: Flaw?,
  replies: List<Sender>,
  has_unreadable_reply: Bool,
  has_doubtful_line: Bool,
}

// Takes a message as it stands in the mbox, with its quoting. Mail programs disagree on which
// sender to show if there are several, so this returns them all.
pub fn read(message: [u8]) -> Mail {
  claim terminates
  claim result.has_doubtful_line == stored.has_doubtful_line(message)

  // A message has no flaw only if it has a sender, and every sender's address could be read.
  claim if result.flaw is none {
    not result.senders.is_empty() and result.senders.all(sender => sender.origin is :whole(_))
  }

  claim result.has_unreadable_reply or result.replies.all(reply => reply.origin is :whole(_))

  header = Header.read(stored.header(message))
  from = read_fields(header, :from)
  reply_to = read_fields(header, :reply_to)
  Mail {
    subject: header.decoded("subject"),
    date: header.decoded("date"),
    senders: from.senders,
    flaw: from.flaw,
    replies: reply_to.senders,
    has_unreadable_reply: reply_to.flaw is not none,
    has_doubtful_line: stored.has_doubtful_line(message),
  }
}

// Reads every field of one kind.
fn read_fields(header: Header, kind: FieldKind) -> Addresses {
  Fields { joined: values, as_sent, runs_on, has_hidden } = header.fields(kind)
  var senders = List<Sender>(), flaw: Flaw? = none
  for value in values {
    field = mailboxes.read(value)
    senders.extend(field.senders)
    flaw = flaw else field.flaw
  }

  found_at_first = senders.size
  add_readings(edit senders, other_senders(as_sent, values, senders))
  var converted = List<List<u8>>()
  if values.any(value => value.utf8() is none) {
    if header.charset() is some(charset) {
      converted =
        values.map(value => if value.utf8() is none { charset.convert(value) } else { [] })
    }

    check_raw_names(edit senders, values, converted)
  }

  may_be_empty = kind == :reply_to and values.all(value => value.is_empty())
  flaw = flaw else flaw_in(senders, may_be_empty)
  if flaw is none and has_hidden { flaw = :hidden_field }
  if runs_on {
    flaw = flaw else :stray_line
    add_readings(edit senders, unreadable_senders(as_sent, senders))
  }

  if kind == :reply_to and senders.size > found_at_first {
    sort_by_place(edit senders, [values, as_sent, converted])
  }

  Addresses { senders, flaw }
}

// Returns the senders that a mail program might show in place of those `found` in `values`. The
// parser joins a stray line to the field above it, and reads all of a field in the Content-Type's
// charset if any of it isn't UTF-8. Other programs take the field as it was sent, and some keep the
// space between encoded words that are quoted.
fn other_senders(as_sent: [List<u8>], values: [List<u8>], found: [Sender]) -> List<Sender> {
  readings = as_sent + (values + as_sent).filter_map(value => with_quoted_words_apart(value))
  if readings == values { return [] }

  // A name in ISO-2022-JP is full of ASCII punctuation, which splits off senders that aren't there.
  senders = readings
    .flat_map(reading => mailboxes.read(reading).senders)
    .filter(sender => sender.origin is :whole(_) or not sender.written_address.is_ascii())
  Set.of(senders).difference(Set.of(found)).keys()
}

// A field that's cut off at a stray line may end in part of a mailbox. So a sender there whose
// address can't be read only counts if they have a name or a domain that wasn't `found`.
fn unreadable_senders(as_sent: [List<u8>], found: [Sender]) -> List<Sender> {
  names = Set.of(found.flat_map(sender => sender.names()))
  domains = Set.of(found.filter_map(sender => sender.origin.domain()?.chars))
  as_sent
    .flat_map(reading => mailboxes.read(reading).senders)
    .filter(
      sender => sender.names().any(name => not name.is_empty() and not names.has(name))
        or (sender.origin is :only_domain(domain) and not domains.has(domain.chars))
    )
}

// Deals with the `values` that the parser couldn't convert to UTF-8. A sender is added if they can
// only be read in `converted`, and is marked if their name can't be read there either.
fn check_raw_names(edit senders: List<Sender>, values: [List<u8>], converted: [List<u8>]) {
  in_utf8 = values
    .filter(value => value.utf8() is none)
    .flat_map(value => mailboxes.read(value.utf8_lossy()).senders)
  in_charset = (converted + converted.filter_map(value => with_quoted_words_apart(value)))
    .flat_map(reading => mailboxes.read(reading).senders)
    .filter(sender => sender.origin is :whole(_))

  seen = Set.of(in_utf8.map(sender => sender.origin))
  (not_utf8, not_in_charset) = (undecoded_origins(in_utf8), undecoded_origins(in_charset))
  added = in_charset.filter(
    sender => not seen.has(sender.origin)
      or (not_utf8.has(sender.origin) and not not_in_charset.has(sender.origin))
  )
  add_readings(edit senders, Set.of(added).difference(Set.of(senders)).keys())

  invalid = not_utf8.difference(Set.of(added.map(sender => sender.origin)))
  for edit sender in senders { sender.has_invalid_bytes = invalid.has(sender.origin) }
}

fn undecoded_origins(senders: [Sender]) -> Set<Origin> {
  Set.of(senders.filter(sender => sender.has_undecoded_name()).map(sender => sender.origin))
}

// A reading that differs only in its comments is the same sender, so that it's reported once.
fn add_readings(edit senders: List<Sender>, take others: List<Sender>) {
  if others.is_empty() { return }

  var positions = Map<(Text, Text), Int>()
  for at, sender in senders { positions[(sender.name, sender.written_address)] = at }
  for other in take others {
    at = positions.get_or_insert((other.name, other.written_address), senders.size)
    if edit senders.get(at) is some(sender) {
      sender.whole_names.extend(other.whole_names)
    } else {
      senders.push(other)
    }
  }
}

// `add_readings` puts a second reading last. This moves it to where its mailbox first stands.
fn sort_by_place(edit senders: List<Sender>, versions: [List<List<u8>>]) {
  claim is_permutation(senders, old senders)

  var places = Map<(Text, Text), (Int, Int)>()
  for texts in versions {
    for field_at, text in texts {
      for reading in [copy text, with_quoted_words_apart(text) else []] {
        for at, sender in mailboxes.read_without_comments(reading).senders {
          _ = places.get_or_insert((sender.name, sender.written_address), (field_at, at))
        }
      }
    }
  }

  senders.sort_by(
    sender => places.get((sender.name, sender.written_address))
      else panic("every sender came from one of these readings")
  )
}

fn flaw_in(senders: [Sender], may_be_empty: Bool) -> Flaw? {
  if senders.is_empty() and not may_be_empty { return :no_sender }
  if senders.any(sender => sender.origin is not :whole(_)) { return :bad_address }
  none
}
