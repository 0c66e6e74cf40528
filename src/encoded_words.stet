// The parser joins neighboring encoded words of one charset before it decodes them, since a
// character may be split between two. So it would only heed the first of their byte-order marks.
import extra/mime

const byte_order_marks: List<List<u8>> = [[0xfe, 0xff], [0xff, 0xfe], [0xef, 0xbb, 0xbf]]

// This goes between a word's `=?` and its charset, and so puts two empty words before it. Their
// charsets differ, so that whichever the word has, it isn't joined to the words before them.
const empty_words = "us-ascii?q??==?utf-8?q??==?"

// The parser drops a name's quotes and escapes before it looks for encoded words.
const quoting = ascii_set("\"\\")

// Has the parser start afresh at each word that begins with a mark. Returns none if no word does.
pub fn with_marks_heeded(value: [u8]) -> List<u8>? {
  var heeded = List<u8>(), copied = 0, at = 0
  while value[at..].find('?') is some(distance) {
    before = value[at..at + distance]
    at += distance + 1
    if before.trim_end_chars(quoting).ends_with("=") and is_marked_word(value[at..]) {
      heeded.extend(value[copied..at])
      heeded.extend(empty_words)
      copied = at
    }
  }

  if heeded.is_empty() { return none }
  heeded.extend(value[copied..])
  heeded
}

// `rest` is what follows the `=?` of `=?charset?encoding?text?=`.
fn is_marked_word(rest: [u8]) -> Bool {
  (_, some(after_charset)) = rest.cut('?') else return false
  (letter, some(after_letter)) = after_charset.cut('?') else return false
  (text, some(after)) = after_letter.cut('?') else return false
  if not after.trim_start_chars(quoting).starts_with("=") { return false }
  encoding: mime.Encoding = match letter.trim_chars(quoting) {
    ['b' | 'B'] => :base64
    ['q' | 'Q'] => :quoted_printable
    else => return false
  }

  var decoder = mime.Decoder.new(encoding), bytes = List<u8>()
  decoder.push(text.filter(byte => not quoting.has(byte)), edit bytes)
  decoder.end_lossy(edit bytes)
  byte_order_marks.any(mark => bytes.starts_with(mark))
}
