// Finds a header's fields, down to its first empty line.
//
// A stray line is one that isn't a field and isn't indented. The parser joins it to the field above
// if the header goes on to end soundly, and otherwise takes it for the start of the body. A sender
// can choose which, so this mends the header to have what the parser left out.
import extra/mime
import ./charsets { Charset }
import ./encoded_words { with_marks_heeded }
import ./stored

// The fields whose addresses are checked.
pub table FieldKind | label: Str {
  from              | "From"
  reply_to          | "Reply-To"
}

fn FieldKind.is_named(self, field_name: [u8]) -> Bool {
  field_name.trim_end().equals_no_case_ascii(@label)
}

fn is_checked(field_name: Str) -> Bool { FieldKind.all.any(kind => kind.is_named(field_name)) }

// Every field of one kind. Both lists have the fields' unfolded values, in the header's order.
pub data Fields {
  // Each has its stray lines joined on, and is converted from the header's charset if it isn't
  // UTF-8 and all of it is valid there.
  joined: List<List<u8>>,
  // Each stops at its first stray line or lone CR, and has the bytes that were sent.
  as_sent: List<List<u8>>,
  // Whether one of them goes on past where `as_sent` stops.
  runs_on: Bool,
  // Whether there's a field of this kind that only some mail programs would find.
  has_hidden: Bool,
}

// `parsed` has been mended, so it has every field. It's only asked for those that aren't checked.
pub type Header { parsed: mime.Headers, from: Fields, reply_to: Fields }

pub fn Header.read(text: [u8]) -> Header {
  unmended = mime.Headers.parse(text)
  var sent = unmended.fields()
  parsed_count = sent.size
  mended = mend(edit sent, text, unmended.raw)
  hidden = hidden_kinds(text, sent, parsed_count)

  // `sent` borrows from `unmended`, so naming `mended else unmended` here would copy the header.
  from = Fields(:from, sent, mended else unmended, hidden)
  reply_to = Fields(:reply_to, sent, mended else unmended, hidden)
  Header { parsed: mended else unmended, from, reply_to }
}

pub fn Header.fields(self, kind: FieldKind) -> read Fields {
  match kind {
    :from => @from
    :reply_to => @reply_to
  }
}

// Returns the first field with this name, as a mail program would show it.
pub fn Header.decoded(self, name: Str) -> Text? {
  value = try @parsed.get(name)
  mime.decode_header_text(with_marks_heeded(value) else value)
}

pub fn Header.charset(self) -> Charset? {
  Charset.named(try @parsed.param_lossy("content-type", "charset"))
}

fn Fields.new(
  kind: FieldKind,
  sent: [mime.Field],
  parsed: mime.Headers,
  hidden: [FieldKind],
) -> Fields {
  var as_sent = List<List<u8>>(), runs_on = false
  for field in sent {
    if not kind.is_named(field.name) { continue }

    value = own_lines(field.value)
    as_sent.push(mime.Field { ..field, value }.unfolded_value())
    if value.size < field.value.size { runs_on = true }
  }

  joined = if as_sent.is_empty() { [] } else { parsed.get_all(kind.label) }
  Fields { joined, as_sent, runs_on, has_hidden: hidden.has(kind) }
}

const indent = ascii_set(" \t")

// The parser took only `taken` from the start of `text`, and found the fields in `sent`. This adds
// the lines that it left out to `sent`, and returns a header in which it finds all of those fields.
// Returns none if it left nothing out, or if the first line is stray, which leaves no fields.
fn mend(edit sent: List<mime.Field>, text: [u8], taken: [u8]) -> mime.Headers? {
  from text

  if taken.size >= text.size { return none }

  last = try sent.pop()
  var mended = copy taken, name = last.name, has_strayed = false, end = taken.size
  var start = Size.of(end - last.raw.size) else panic("it's part of the header")
  while end < text.size {
    line = text[end..].cut('\n').0
    if stored.is_empty_line(line) { break }
    if field_name(line) is some(next) {
      sent.push(as_field(name, text[start..end]))
      name = next
      start = end
      has_strayed = false
    } else if line.skip(0, indent) == 0 {
      has_strayed = true
      if is_checked(name) { mended.push(' ') }
    }

    // A stray line may hold an address, but it would only garble another field, such as Subject.
    if is_checked(name) or not has_strayed {
      mended.extend(line)
      mended.push('\n')
    }

    end = min(end + line.size + 1, text.size)  // The last line may have no line break.
  }

  sent.push(as_field(name, text[start..end]))
  mime.Headers.parse(mended)
}

// The parser may take a line such as `boundary="a:b"` for a parameter, so that's stray here too.
const name_bytes = ascii_set_where(c => c is '!'..='~' and c != '=')

fn field_name(line: [u8]) -> Str? {
  (written, some(_)) = line.cut(':') else return none
  name = written.trim_end_chars(indent)
  if name.is_empty() or name.any(byte => not name_bytes.has(byte)) { none } else { name.utf8() }
}

fn as_field(name: Str, raw: [u8]) -> mime.Field {
  mime.Field { name, value: raw.cut(':').1 else panic("a field has a colon"), raw }
}

// Returns each kind that has a hidden field: a line with its name, which isn't one of the first
// `parsed_count` fields that were `sent`. That's a line behind a lone CR, or one that only mending
// finds. The second sort is let off if a checked field runs on, since that's warned of instead.
fn hidden_kinds(text: [u8], sent: [mime.Field], parsed_count: Size) -> List<FieldKind> {
  var lines = List<FieldKind>()
  for line in text.split('\n') {
    for part in line.split('\r') {
      (name, some(_)) = part.cut(':') else continue
      if FieldKind.all.first_where(kind => kind.is_named(name)) is some(kind) { lines.push(kind) }
    }
  }

  is_let_off = sent.size > parsed_count
    and sent.any(field => is_checked(field.name) and own_lines(field.value).size < field.value.size)
  in_view = if is_let_off { sent } else { sent.first_items(parsed_count) }
  FieldKind.all.filter(
    kind => lines.count(line => line == kind) > in_view.count(field => kind.is_named(field.name))
  )
}

const line_breaks = ascii_set("\r\n")

// Returns a field as far as the first line that isn't indented. A lone CR ends a line too.
fn own_lines(field: [u8]) -> [u8] {
  var end = 0
  while field[end..].find_in(line_breaks) is some(distance) {
    end += distance + 1
    if field.get(end) is some(next) and not line_breaks.has(next) and not indent.has(next) {
      return field[..end]
    }
  }

  field
}
