// The parser converts a field from the Content-Type's charset only if all of it is valid there. So
// an invalid byte anywhere in the field would garble a name that's sound.
import extra/mime

// The limit in RFC 2978. The decoder would find a charset in a longer name, or before other text.
const max_name_bytes = 40

const name_bytes =
  ascii_set_where(c => c is 'a'..='z' | 'A'..='Z' | '0'..='9' | '-' | '_' | '.' | ':')

// The decoder is told of a charset by a Content-Type that names it.
pub type Charset { content_type: Text }

// Returns none unless this is the name of a known charset.
pub fn Charset.named(written: Str) -> Charset? {
  name = written.trim()
  if name.size > max_name_bytes or name.skip(0, name_bytes) < name.size { return none }

  content_type = "text/plain; charset={name}"
  if is_guessed(content_type) { none } else { Charset { content_type } }
}

// Returns a field's value in UTF-8, with U+FFFD for invalid bytes.
pub fn Charset.convert(self, value: [u8]) -> List<u8> {
  // The space keeps a value's first bytes from being taken for a byte-order mark.
  mime.decode_web_page_lossy(concat([" ", value]), @content_type).into_bytes()
}

// The decoder falls back on Windows-1252 if the charset is unknown, or is US-ASCII.
fn is_guessed(content_type: Str) -> Bool {
  e_acute: [u8; 1] = [0xe9]
  _ = mime.decode_web_page_strict(e_acute, content_type) catch _ {
    return mime.decode_web_page_lossy(e_acute, content_type) == "é"
  }

  false
}
