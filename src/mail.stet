// Reads who a message says that it's from.
import extra/mime
import ./address { Address }
import ./quoting

// `address` is none if `written_address` isn't an address.
pub data Sender { name: Text, written_address: Text, address: Address? }

// Why a message's senders may not be the ones that a mail program would show.
pub table Doubt | message: Str {
  no_sender     | "it names no sender"
  malformed     | "its From field is malformed"
  group         | "its From field names a group"
  bad_address   | "a sender's address can't be read"
}

pub data Mail { subject: Text?, date: Text?, senders: List<Sender>, doubt: Doubt? }

// Mail programs disagree on which sender to show if there are several, so this returns them all.
pub fn read(message: [u8]) -> Mail {
  // A message has no doubt only if it has a sender, and every sender's address could be read.
  claim if result.doubt is none {
    not result.senders.is_empty() and result.senders.all(sender => sender.address is not none)
  }

  headers = mime.Headers.parse(message)
  var senders = List<Sender>(), doubt: Doubt? = none
  for value in headers.get_all("from") {
    field = read_from_field(value)
    senders.extend(field.senders)
    doubt = doubt else field.doubt
  }

  Mail {
    subject: headers.get_text("subject"),
    date: headers.get_text("date"),
    doubt: doubt else doubt_about(senders),
    senders,
  }
}

fn doubt_about(senders: [Sender]) -> Doubt? {
  if senders.is_empty() { return :no_sender }
  if senders.any(sender => sender.address is none) { return :bad_address }
  none
}

data FromField { senders: List<Sender>, doubt: Doubt? }

fn read_from_field(value: [u8]) -> FromField {
  groups = mime.parse_groups_lossy(value)
  var senders = groups.flat_map(group => group.mailboxes).map(mailbox => Sender {
    name: mailbox.name,
    written_address: mailbox.address,
    address: Address.parse(mailbox.address),
  })

  layout = scan_layout(value) else return FromField { senders, doubt: :malformed }

  // Mail programs still show the name in the old form, `ann@acme.example (Ann Lee)`.
  if senders.size == 1 and senders[0].name.is_blank() {
    senders[0].name = mime.decode_header_text(layout.first_comment else [])
  }

  FromField {
    senders,
    doubt: if groups.any(group => group.name is not none) { :group } else { none },
  }
}

// What the mailbox parser doesn't report about a field.
data Layout { first_comment: List<u8>? }

// Where a byte is, in relation to the angle brackets of its mailbox.
type Place = before | inside | after

// Returns none if a quote, a comment or an angle bracket isn't closed, or if more follows a
// mailbox's address. The parser reads `<evil@x.example> <ann@acme.example>` as Ann's address, where
// a mail program might reply to the other.
fn scan_layout(value: [u8]) -> Layout? {
  var first_comment: List<u8>? = none, place = Place.before, at = 0
  while at < value.size {
    byte = value[at]
    size = if byte is '"' | '(' { try quoting.enclosed_size(value[at..]) } else { 1 }
    if byte == '(' {
      if first_comment is none { first_comment = quoting.contents(value[at..at + size]) }
    } else if not byte.is_space() {
      place = try next_place(place, byte)
    }

    at += size
  }

  if place == :inside { none } else { Layout { first_comment } }
}

table next_place(place: Place, byte: u8) -> Place? {
  :before | '<'        => :inside
  :before | '>'        => none
  :before | _          => :before
  :inside | '<'        => none
  :inside | '>'        => :after
  :inside | _          => :inside
  :after  | ',' or ';' => :before
  :after  | _          => none
}
