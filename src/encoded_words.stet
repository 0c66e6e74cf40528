// An encoded word (RFC 2047) is `=?charset?encoding?text?=`. The mail parser decodes them. This
// finds where it will see one, and rewrites a field where it would differ from a mail program.
//
// The parser has more than one idea of what a word is, so each function says which it follows.
import extra/mime

// `rest` is all that follows the question mark after `text`.
data Parts { charset: [u8], encoding: [u8], text: [u8], rest: [u8] }

// Cuts up what follows a word's `=?`. It's left to the caller to judge the parts.
fn cut_parts(after_start: [u8]) -> Parts? {
  (charset, some(after_charset)) = after_start.cut('?') else return none
  (encoding, some(after_encoding)) = after_charset.cut('?') else return none
  (text, some(rest)) = after_encoding.cut('?') else return none
  Parts { charset, encoding, text, rest }
}

const blanks = ascii_set(" \t")

// If `text` starts with a word, returns what follows that. This follows the parser as it cuts a
// field into mailboxes, when nothing is decoded yet. So any encoding will do, but a space won't.
pub fn skip_word(text: [u8]) -> [u8]? {
  word = try cut_parts(try text.strip_prefix("=?"))
  after = try word.rest.strip_prefix("=")
  has_blank = [word.charset, word.encoding, word.text].any(part => part.find_in(blanks) is not none)
  if has_blank { none } else { after }
}

// The parser drops spaces and quotes between two words, but it keeps an encoded space.
const dropped_between_words = ascii_set(" \t\"")
pub const encoded_space = "=?us-ascii?q?_?="

// Whether the parser would drop a space that's put between these two texts.
pub fn is_between_words(before: [u8], after: [u8]) -> Bool {
  starts_word(after) and before.trim_end_chars(dropped_between_words).ends_with("?=")
}

// Only the `=?` is looked for, since an encoded space reads as a space even if no word follows it.
fn starts_word(text: [u8]) -> Bool {
  text[text.skip(0, dropped_between_words)..].starts_with("=?")
}

// Adds an encoded space between two words that have both a space and a quote between them. Returns
// none if there are no such words.
pub fn with_quoted_words_apart(value: [u8]) -> List<u8>? {
  if not value.has('"') { return none }

  var apart = List<u8>(), rest = value
  while rest.cut_bytes("?=") is (word, some(after)) {
    decreases rest.size

    apart.extend(word)
    apart.extend("?=")
    gap = after[..after.skip(0, dropped_between_words)]
    if gap.has('"') and gap.any(byte => byte != '"') and starts_word(after) {
      apart.extend(encoded_space)
    }

    rest = after
  }

  apart.extend(rest)
  if apart.size == value.size { none } else { apart }
}

const byte_order_marks: List<List<u8>> = [[0xfe, 0xff], [0xff, 0xfe], [0xef, 0xbb, 0xbf]]

// This goes between a word's `=?` and its charset, and so puts two empty words before it. Their
// charsets differ, so that whichever the word has, it isn't joined to the words before them.
const empty_words = "us-ascii?q??==?utf-8?q??==?"

const quoting = ascii_set("\"\\")

// The parser joins neighboring words of one charset before it decodes them, since a character may
// be split between two. So it would only heed the first of their byte-order marks. This has it
// start afresh at each word that begins with a mark, and returns none if no word does.
pub fn with_marks_heeded(value: [u8]) -> List<u8>? {
  var heeded = List<u8>(), copied = 0, at = 0
  while value[at..].find('?') is some(distance) {
    before = value[at..at + distance]
    at += distance + 1
    if before.trim_end_chars(quoting).ends_with("=") and is_marked_word(value[at..]) {
      heeded.extend(value[copied..at])
      heeded.extend(empty_words)
      copied = at
    }
  }

  if heeded.is_empty() { return none }
  heeded.extend(value[copied..])
  heeded
}

// This follows the parser as it decodes a name, having dropped its quotes and escapes. So unlike
// `skip_word`, it looks past those, allows a space and needs an encoding that's known.
fn is_marked_word(after_start: [u8]) -> Bool {
  word = cut_parts(after_start) else return false
  if not word.rest.trim_start_chars(quoting).starts_with("=") { return false }
  encoding: mime.Encoding = match word.encoding.trim_chars(quoting) {
    ['b' | 'B'] => :base64
    ['q' | 'Q'] => :quoted_printable
    else => return false
  }

  var decoder = mime.Decoder.new(encoding), bytes = List<u8>()
  decoder.push(word.text.filter(byte => not quoting.has(byte)), edit bytes)
  decoder.end_lossy(edit bytes)
  byte_order_marks.any(mark => bytes.starts_with(mark))
}

// Whether the parser left a word in a name that it has decoded, as it does if the charset is
// unknown. A mail program might decode one that has no end, so `=?charset?q?` is enough here.
pub fn has_undecoded_word(name: Str) -> Bool {
  parts = name.split('?').list()
  for at in 3..parts.size {
    if parts[at - 3].ends_with("=") and parts[at - 1] is "b" | "B" | "q" | "Q" { return true }
  }

  false
}
