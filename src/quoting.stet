// The quoted strings and comments of RFC 5322, in which a backslash escapes the next character.

// Returns the size of the quoted string or the comment that starts `text`, if it's closed.
pub fn enclosed_size(text: [u8]) -> Size? {
  require not text.is_empty()
  claim if result is some(size) { 2 <= size <= text.size }

  is_comment = text[0] == '('
  closer: u8 = if is_comment { ')' } else { '"' }
  var depth = 1, at = 1
  while depth > 0 {
    byte = try text.get(at)
    if byte == closer { depth -= 1 }
    if byte == '(' and is_comment { depth += 1 }
    at += if byte == '\\' { 2 } else { 1 }
  }

  at
}

// Returns what a whole quoted string or comment says, without its ends or its escapes.
pub fn contents(enclosed: [u8]) -> List<u8> {
  require enclosed.size >= 2

  var said = List<u8>(), is_escaped = false
  for byte in enclosed[1..enclosed.size - 1] {
    is_escaped = byte == '\\' and not is_escaped
    if not is_escaped { said.push(byte) }
  }

  said
}

pub fn quoted(text: Str) -> Text { "\"{text.replace("\\", "\\\\").replace("\"", "\\\"")}\"" }

// Returns a quoted string that says what a whole comment does, with the parentheses around it.
pub fn quoted_comment(comment: [u8]) -> List<u8> {
  require comment.size >= 2

  concat(["\"(", contents(comment).replace("\\", "\\\\").replace("\"", "\\\""), ")\""])
}
