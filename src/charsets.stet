// The parser converts a field from the Content-Type's charset only if all of it is valid there. So
// an invalid byte anywhere in the field would garble a name that's sound.
import extra/mime

// The limit in RFC 2978. The decoder would find a charset in a longer name, or before other text.
const max_name_bytes = 40

const name_bytes =
  ascii_set_where(c => c is 'a'..='z' | 'A'..='Z' | '0'..='9' | '-' | '_' | '.' | ':')

// Returns each value that isn't UTF-8 in the header's charset, with U+FFFD for invalid bytes. The
// others are empty, and there are none at all if the header names no known charset.
pub fn converted(values: [List<u8>], headers: mime.Headers) -> List<List<u8>> {
  written = headers.param_lossy("content-type", "charset") else return []
  charset = written.trim()
  if charset.size > max_name_bytes or charset.skip(0, name_bytes) < charset.size { return [] }

  content_type = "text/plain; charset={charset}"
  if is_guessed(content_type) { return [] }

  // The space keeps a value's first bytes from being taken for a byte-order mark.
  values.map(value => if value.utf8() is none {
    mime.decode_web_page_lossy(concat([" ", value]), content_type).into_bytes()
  } else {
    []
  })
}

// The decoder falls back on Windows-1252 if the charset is unknown, or is US-ASCII.
fn is_guessed(content_type: Str) -> Bool {
  e_acute: [u8; 1] = [0xe9]
  _ = mime.decode_web_page_strict(e_acute, content_type) catch _ {
    return mime.decode_web_page_lossy(e_acute, content_type) == "é"
  }

  false
}
