// Cuts the text of one From or Reply-To field into mailboxes, each with a name and an address.
import extra/mime
import ./address { Origin }
import ./encoded_words { with_marks_heeded }
import ./quoting
import ./senders { Addresses, Flaw, Sender }
import ./tokens { Progress, Scanner, Token }

// Returns each sender with the name that has no comments, and with any whole name that has them.
pub fn read(value: [u8]) -> Addresses {
  var field = read_without_comments(value)
  shown = with_comments_quoted(value) else return field

  // The senders are paired by address, since quoting can add or drop one that has no @.
  var twins = read_without_comments(shown).senders.group_by(sender => sender.written_address)
  for edit sender in reverse field.senders {
    edit same_address = twins.get(sender.written_address) else continue
    twin = same_address.pop() else continue
    if twin.name != sender.name { sender.whole_names.push(twin.name) }
  }

  field
}

// Quotes each comment that comes before a mailbox's <, so that it's read as part of the name.
// Returns none if that changes nothing.
fn with_comments_quoted(value: [u8]) -> List<u8>? {
  if not value.has('(') { return none }

  // `name` replaces `value[name_start..]` up to a <. `shown` has replaced `value[..copied]`.
  var shown = List<u8>(), name = List<u8>(), copied = 0, name_start = 0
  var scanner = Scanner(value), progress = Progress.nothing
  while scanner.next() is some(token) {
    decreases scanner.rest.size

    end = value.size - scanner.rest.size
    before = progress
    progress = before.after(token)
    is_separator = token.first is ',' | ';' | ':'
    if before == :in_brackets or (is_separator and progress != :words) {
      name.clear()
      name_start = end
    } else if token.first == '<' {
      shown.extend(value[copied..name_start])
      shown.extend(name)
      copied = end - 1
      name_start = end
    } else if is_separator {
      // The parser keeps this in a name, but may not once there's a quoted comment beside it.
      name.extend(['"', token.first, '"'])
    } else if token.first == '(' {
      name.extend(quoting.quoted_comment(token.text))
    } else {
      name.extend(token.text)

      // The parser ends a name at a comma after any @, even one that's in quotes.
      if token.text.has('@') { progress = :bare_address }
    }
  }

  shown.extend(value[copied..])
  if shown == value { none } else { shown }
}

// Returns each sender with just the name that has no comments.
fn read_without_comments(value: [u8]) -> Addresses {
  var field = read_ignoring_marks(value)
  heeded = with_marks_heeded(value) else return field

  // Only the names are taken from this, since an address isn't decoded.
  for at, twin in read_ignoring_marks(heeded).senders {
    if edit field.senders.get(at) is some(sender) { sender.name = twin.name }
  }

  field
}

// A name from this may be garbled, if one of its encoded words has a byte-order mark.
fn read_ignoring_marks(value: [u8]) -> Addresses {
  var senders = List<Sender>(), flaw: Flaw? = none
  pieces = split_after_addresses(value) else {
    add_senders(edit senders, malformed_groups(value))
    return Addresses { senders, flaw: :malformed }
  }

  for piece in pieces {
    groups = mime.parse_groups_lossy(piece.text)
    if groups.any(group => group.name is not none) { flaw = :group }
    add_senders(edit senders, groups)

    // Mail programs still show the name in the old form, `ann@acme.example (Ann Lee)`.
    if edit senders.last() is some(sender) and sender.name.is_blank() {
      sender.name = piece.first_comment else piece.spare_comment else ""
    }
  }

  Addresses { senders, flaw }
}

// The parser would leave out a mailbox whose bracket isn't closed, but mail programs show it.
fn malformed_groups(value: [u8]) -> List<mime.Group> {
  mime.parse_groups_strict(value) catch _ { mime.parse_groups_lossy(concat([value, ">"])) }
}

fn add_senders(edit senders: List<Sender>, take groups: List<mime.Group>) {
  for group in take groups {
    for mailbox in take group.mailboxes {
      origin = Origin.read(mailbox.address)
      senders.push(Sender { name: mailbox.name, written_address: mailbox.address, origin })
    }
  }
}

// A part of a field that has at most one address. The mailbox parser doesn't report comments, so
// this keeps the first that isn't blank. One that's in an earlier item of the list is only a spare.
data Piece { text: List<u8> = [], first_comment: Text? = none, spare_comment: Text? = none }

// A comment counts as a space (RFC 5322, 3.2.2), where the parser would join what's around it. But
// some programs write parentheses in an encoded word, and the parser keeps those in the name.
fn Piece.add_comment(edit self, comment: Token, following: [u8]) {
  require comment.text.size >= 2

  if comment.is_encoded {
    @text.extend(comment.text)
  } else if encoded_words.is_between_words(@text, following) {
    @text.extend(encoded_words.encoded_space)
  } else {
    @text.push(' ')
  }

  if @first_comment is not none { return }
  said = mime.decode_header_text(quoting.contents(comment.text))
  if not said.is_blank() { @first_comment = said }
}

// A comma before an address doesn't end a piece, since `Lee, Ann <ann@acme.example>` is one sender.
//
// Returns none if a quote, a comment or an angle bracket isn't closed, or if more follows a
// mailbox's address. The parser reads `<evil@x.example> <ann@acme.example>` as Ann's address, where
// a mail program might reply to the other.
fn split_after_addresses(value: [u8]) -> List<Piece>? {
  var pieces = List<Piece>(), piece = Piece {}, copied = 0
  var scanner = Scanner(value), progress = Progress.nothing
  while scanner.next() is some(token) {
    decreases scanner.rest.size

    if not token.is_blank() and is_misplaced(progress, token.first) { return none }

    ends_item = token.first is ',' | ';' and progress != :in_brackets
    ends_piece = ends_item and progress is :bare_address | :after_brackets
    if token.first == '(' or ends_piece {
      end = value.size - scanner.rest.size
      piece.text.extend(value[copied..end - token.text.size])
      copied = end
    }

    if token.first == '(' {
      piece.add_comment(token, scanner.rest)
    } else if ends_piece {
      pieces.push(replace(edit piece, Piece {}))
    } else if ends_item and piece.first_comment is not none {
      comment = piece.first_comment.take()
      if piece.spare_comment is none { piece.spare_comment = comment }
    }

    // A colon starts a new name but not a new piece, so this piece still has its address.
    if token.first != ':' or progress != :bare_address { progress = progress.after(token) }
  }

  if not scanner.rest.is_empty() or progress == :in_brackets { return none }
  piece.text.extend(value[copied..])
  pieces.push(piece)
  pieces
}

table is_misplaced(progress: Progress, byte: u8) -> Bool {
  :in_brackets    | '<'        => true
  :in_brackets    | _          => false
  :after_brackets | ',' or ';' => false
  :after_brackets | _          => true
  _               | '>'        => true
  _               | _          => false
}
