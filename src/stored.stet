// Reads the lines of a message as it stands in an mbox, where ">From " quotes a "From ".

fn is_empty_line(line: [u8]) -> Bool { line == "" or line == "\r" }

fn starts_from_field(line: [u8]) -> Bool { line.first_items(5).equals_no_case_ascii("from:") }

// Returns the lines up to and including the first empty one, as they were sent.
pub fn header(message: [u8]) -> List<u8> {
  var sent = List<u8>(), rest = message
  loop {
    decreases rest.size

    (line, after) = rest.cut('\n')
    is_quoted = line.starts_with(">") and line.trim_start_chars(">").starts_with("From ")
    sent.extend(if is_quoted { line[1..] } else { line })
    rest = after else return sent
    sent.push('\n')
    if is_empty_line(line) { return sent }
  }
}

type Section = header | body | below_from

// The mbox reader takes an odd separator, such as "From root", for a line of the body, but a mail
// program may start a message there. So a body's line is doubtful if it begins with "From ", and a
// From field follows it before the next empty line.
pub fn has_doubtful_line(message: [u8]) -> Bool {
  var section = Section.header
  for line in message.split('\n') {
    if is_empty_line(line) {
      section = :body
    } else if section == :body and line.starts_with("From ") {
      section = :below_from
    } else if section == :below_from and starts_from_field(line) {
      return true
    }
  }

  false
}
