// A stray line of a header is one that isn't a field and isn't indented. The parser joins it to the
// field above if the header goes on to end soundly, and otherwise takes it for the start of the
// body. A sender can choose which, so this finds what the parser left out.
import extra/mime
import ./stored

const indent = ascii_set(" \t")

// The parser may take a line such as `boundary="a:b"` for a parameter, so that's stray here too.
const name_bytes = ascii_set_where(c => c is '!'..='~' and c != '=')

// Returns the fields down to the first empty line, each with any stray lines below it. A header
// that starts with a stray line has none.
pub fn all_fields(header: [u8], parsed: mime.Headers) -> List<mime.Field> {
  var fields = parsed.fields(), end = parsed.raw.size
  if end >= header.size { return fields }

  last = fields.pop() else return []
  var name = last.name, start = Size.of(end - last.raw.size) else panic("it's part of the header")
  while end < header.size {
    line = first_line(header[end..])
    if stored.is_empty_line(line.cut('\n').0) { break }
    if field_name(line) is some(next) {
      fields.push(as_field(name, header[start..end]))
      name = next
      start = end
    }

    end += line.size
  }

  fields.push(as_field(name, header[start..end]))
  fields
}

fn first_line(text: [u8]) -> [u8] { text.first_items(text.find_or_end('\n') + 1) }

fn field_name(line: [u8]) -> Str? {
  (written, some(_)) = line.cut(':') else return none
  name = written.trim_end_chars(indent)
  if name.is_empty() or name.any(byte => not name_bytes.has(byte)) { none } else { name.utf8() }
}

fn as_field(name: Str, raw: [u8]) -> mime.Field {
  mime.Field { name, value: raw.cut(':').1 else panic("a field has a colon"), raw }
}

// Returns a header that has all of those fields, or none if `parsed` already does. A field gains
// the stray lines that were left out only if `takes_strays` says so of its name.
pub fn mended(header: [u8], parsed: mime.Headers, takes_strays: fn(Str) -> Bool) -> mime.Headers? {
  if parsed.raw.size >= header.size { return none }

  fields = parsed.fields()
  var whole = copy parsed.raw, name = (try fields.last()).name, has_strayed = false
  for line in header[parsed.raw.size..].split('\n') {
    if stored.is_empty_line(line) { break }
    if field_name(line) is some(next) {
      name = next
      has_strayed = false
    } else if line.skip(0, indent) == 0 {
      has_strayed = true
      if takes_strays(name) { whole.push(' ') }
    }

    if has_strayed and not takes_strays(name) { continue }
    whole.extend(line)
    whole.push('\n')
  }

  mime.Headers.parse(whole)
}

// Returns a field as far as the first line that isn't indented. A lone CR ends a line too.
pub fn own_lines(field: [u8]) -> [u8] {
  for at in 1..field.size {
    if field[at - 1] is '\r' | '\n' and field[at] is not ' ' | '\t' | '\r' | '\n' {
      return field[..at]
    }
  }

  field
}

pub fn runs_on(field: mime.Field) -> Bool { own_lines(field.value).size < field.value.size }
