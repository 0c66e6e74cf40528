// The parser joins neighboring encoded words of one charset before it decodes them, since a
// character may be split between two. So it would only heed the first of their byte-order marks.
import extra/mime

const byte_order_marks: List<List<u8>> = [[0xfe, 0xff], [0xff, 0xfe], [0xef, 0xbb, 0xbf]]

// This goes between a word's `=?` and its charset, and so puts two empty words before it. Their
// charsets differ, so that whichever the word has, it isn't joined to the words before them.
const empty_words = "us-ascii?q??==?utf-8?q??==?"

// Has the parser start afresh at each word that begins with a mark. Returns none if no word does.
pub fn with_marks_heeded(value: [u8]) -> List<u8>? {
  if not value.has('?') { return none }

  parts = value.split('?').list()
  var heeded = List<u8>()
  for at, part in parts {
    if at > 0 {
      heeded.push('?')
      if starts_marked_word(parts[at - 1..]) { heeded.extend(empty_words) }
    }

    heeded.extend(part)
  }

  if heeded.size == value.size { none } else { heeded }
}

// `parts` is what's between the question marks of `=?charset?encoding?text?=`, and any that follow.
fn starts_marked_word(parts: [[u8]]) -> Bool {
  [before, _, letter, text, after, ..] = parts else return false
  encoding: mime.Encoding = match unquoted(letter) {
    ['b' | 'B'] => :base64
    ['q' | 'Q'] => :quoted_printable
    else => return false
  }

  if not unquoted(before).ends_with("=") or not unquoted(after).starts_with("=") { return false }

  var decoder = mime.Decoder.new(encoding), bytes = List<u8>()
  decoder.push(unquoted(text), edit bytes)
  decoder.end_lossy(edit bytes)
  byte_order_marks.any(mark => bytes.starts_with(mark))
}

// The parser drops a name's quotes and escapes before it looks for encoded words.
fn unquoted(part: [u8]) -> List<u8> { part.filter(byte => byte is not '"' | '\\') }
