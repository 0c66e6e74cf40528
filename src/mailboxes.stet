// Cuts the text of one From or Reply-To field into mailboxes, each with a name and an address.
import extra/mime
import ./address { Origin }
import ./encoded_words { with_marks_heeded }
import ./quoting
import ./senders { Addresses, Flaw, Sender }

// Returns each sender with the name that has no comments, and with any whole name that has them.
pub fn read(value: [u8]) -> Addresses {
  var field = read_without_comments(value)
  shown = with_comments_quoted(value) else return field

  // The senders are paired by address, since quoting can add or drop one that has no @.
  var twins = read_without_comments(shown).senders.group_by(sender => sender.written_address)
  for edit sender in reverse field.senders {
    edit same_address = twins.get(sender.written_address) else continue
    twin = same_address.pop() else continue
    if twin.name != sender.name { sender.whole_names.push(twin.name) }
  }

  field
}

// How much of a mailbox has gone by, apart from comments and space.
type Progress = nothing | words | in_brackets | address

// Quotes each comment that comes before a mailbox's <, so that it's read as part of the name.
// Returns none if that changes nothing.
fn with_comments_quoted(value: [u8]) -> List<u8>? {
  if not value.has('(') { return none }

  // `name` replaces `value[start..at]` if a < follows. `shown` has replaced `value[..copied]`.
  var shown = List<u8>(), name = List<u8>(), copied = 0, start = 0, at = 0
  var progress = Progress.nothing, encoded_end = 0
  while value.get(at) is some(byte) {
    size = if byte is '"' | '(' { quoting.enclosed_size(value[at..]) else break } else { 1 }
    token = value[at..at + size]
    if encoded_words.skip_word(value[at..]) is some(after) { encoded_end = value.size - after.size }

    match byte {
      '>' if progress == :in_brackets => {
        start = at + 1
        progress = :address
      }
      _ if progress == :in_brackets => {}
      '(' => name.extend(quoting.quoted_comment(token))
      // The parser keeps these in a name, but may not once there's a quoted comment beside them.
      ',' | ';' | ':' if progress == :words and (byte == ',' or at < encoded_end) =>
        name.extend(['"', byte, '"'])
      ',' | ';' | ':' => {
        name.clear()
        start = at + 1
        progress = :nothing
      }
      '<' => {
        shown.extend(value[copied..start])
        shown.extend(name)
        name.clear()
        copied = at
        start = at
        progress = :in_brackets
      }
      else => {
        name.extend(token)
        if progress == :nothing and not byte.is_space() { progress = :words }
        if token.has('@') { progress = :address }
      }
    }

    at += size
  }

  shown.extend(value[copied..])
  if shown == value { none } else { shown }
}

// Returns each sender with just the name that has no comments.
pub fn read_without_comments(value: [u8]) -> Addresses {
  var field = read_ignoring_marks(value)
  heeded = with_marks_heeded(value) else return field

  // Only the names are taken from this, since an address isn't decoded.
  for at, twin in read_ignoring_marks(heeded).senders {
    if edit field.senders.get(at) is some(sender) { sender.name = twin.name }
  }

  field
}

// A name from this may be garbled, if one of its encoded words has a byte-order mark.
fn read_ignoring_marks(value: [u8]) -> Addresses {
  pieces = split_after_addresses(value)
    else return Addresses { senders: senders_in(malformed_groups(value)), flaw: :malformed }

  var senders = List<Sender>(), flaw: Flaw? = none
  for piece in pieces {
    groups = mime.parse_groups_lossy(piece.text)
    if groups.any(group => group.name is not none) { flaw = :group }
    senders.append(senders_in(groups))

    // Mail programs still show the name in the old form, `ann@acme.example (Ann Lee)`.
    if edit senders.last() is some(sender) and sender.name.is_blank() {
      sender.name = piece.first_comment else piece.spare_comment else ""
    }
  }

  Addresses { senders, flaw }
}

// The parser would leave out a mailbox whose bracket isn't closed, but mail programs show it.
fn malformed_groups(value: [u8]) -> List<mime.Group> {
  mime.parse_groups_strict(value) catch _ { mime.parse_groups_lossy(concat([value, ">"])) }
}

fn senders_in(groups: [mime.Group]) -> List<Sender> {
  groups.flat_map(group => group.mailboxes).map(mailbox => Sender {
    name: mailbox.name,
    written_address: mailbox.address,
    origin: Origin.read(mailbox.address),
  })
}

// A part of a field that has at most one address. The mailbox parser doesn't report comments, so
// this keeps the first that isn't blank. One that's in an earlier item of the list is only a spare.
data Piece { text: List<u8> = [], first_comment: Text? = none, spare_comment: Text? = none }

// A comment counts as a space (RFC 5322, 3.2.2), where the parser would join what's around it. But
// some programs write parentheses in an encoded word, and the parser keeps those in the name.
fn Piece.add_comment(edit self, comment: [u8], following: [u8], is_encoded: Bool) {
  require comment.size >= 2

  if is_encoded {
    @text.extend(comment)
  } else if encoded_words.is_between_words(@text, following) {
    @text.extend(encoded_words.encoded_space)
  } else {
    @text.push(' ')
  }

  if @first_comment is not none { return }
  said = mime.decode_header_text(quoting.contents(comment))
  if not said.is_blank() { @first_comment = said }
}

// Where a byte is, in relation to the angle brackets of its mailbox.
type Place = before | inside | after

// A comma before an address doesn't end a piece, since `Lee, Ann <ann@acme.example>` is one sender.
//
// Returns none if a quote, a comment or an angle bracket isn't closed, or if more follows a
// mailbox's address. The parser reads `<evil@x.example> <ann@acme.example>` as Ann's address, where
// a mail program might reply to the other.
fn split_after_addresses(value: [u8]) -> List<Piece>? {
  var pieces = List<Piece>(), piece = Piece {}
  var has_address = false, place = Place.before, rest = value
  var after_encoded_word = value
  while rest.first() is some(byte) {
    size = if byte is '"' | '(' { try quoting.enclosed_size(rest) } else { 1 }
    if byte != '(' and not byte.is_space() { place = try next_place(place, byte) }
    if byte is '@' | '<' { has_address = true }
    if encoded_words.skip_word(rest) is some(after) { after_encoded_word = after }

    if byte == '(' {
      piece.add_comment(rest[..size], rest[size..], is_encoded: rest.size > after_encoded_word.size)
    } else if byte is ',' | ';' and has_address and place == :before {
      pieces.push(replace(edit piece, Piece {}))
      has_address = false
    } else {
      if byte is ',' | ';' and not has_address {
        comment = piece.first_comment.take()
        if piece.spare_comment is none { piece.spare_comment = comment }
      }

      piece.text.extend(rest[..size])
    }

    rest = rest[size..]
  }

  if place == :inside { return none }
  pieces.push(piece)
  pieces
}

table next_place(place: Place, byte: u8) -> Place? {
  :before | '<'        => :inside
  :before | '>'        => none
  :before | _          => :before
  :inside | '<'        => none
  :inside | '>'        => :after
  :inside | _          => :inside
  :after  | ',' or ';' => :before
  :after  | _          => none
}
