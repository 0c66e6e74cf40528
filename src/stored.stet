// Reads the lines of a message as it stands in an mbox, where ">From " quotes a "From ".

pub fn is_empty_line(line: [u8]) -> Bool {
  claim result == (line.size <= 1 and line.all(byte => byte == '\r'))

  line == "" or line == "\r"
}

fn starts_from_field(line: [u8]) -> Bool {
  claim result == (line is ['F' | 'f', 'R' | 'r', 'O' | 'o', 'M' | 'm', ':', ..])

  line.first_items(5).equals_no_case_ascii("from:")
}

// Returns the lines up to and including the first empty one, as they were sent.
pub fn header(message: [u8]) -> List<u8> {
  var sent = List<u8>(), rest = message
  loop {
    decreases rest.size

    (line, after) = rest.cut('\n')
    is_quoted = line.starts_with(">") and line.trim_start_chars(">").starts_with("From ")
    sent.extend(if is_quoted { line[1..] } else { line })
    rest = after else return sent
    sent.push('\n')
    if is_empty_line(line) { return sent }
  }
}

// The mbox reader takes an odd separator, such as "From root", for a line of the body, but a mail
// program may start a message there. So a line of the body is doubtful if it begins with "From ",
// and a From field follows it before the next empty line.
spec fn is_doubtful(lines: [[u8]], at: Int, field: Int) -> Bool {
  is_open(lines, at, field) and field < lines.size and starts_from_field(lines[field])
}

// Whether line `at` is in the body and begins with "From ", with no empty line from there to `end`.
spec fn is_open(lines: [[u8]], at: Int, end: Int) -> Bool {
  0 <= at < end <= lines.size
    and lines[at].starts_with("From ")
    and (any above in 0..at { is_empty_line(lines[above]) })
    and every below in at..end { not is_empty_line(lines[below]) }
}

type Section = header | body | below_from

pub fn has_doubtful_line(message: [u8]) -> Bool {
  spec lines = message.parts('\n')
  claim result == any field in 0..lines.size {
    any at in 0..field { is_doubtful(lines, at, field) }
  }

  var section = Section.header
  spec var done = 0
  for line in message.split('\n') {
    invariant 0 <= done <= lines.size and _rest.remaining() == lines[done..]
    invariant (section != :header) == any above in 0..done { is_empty_line(lines[above]) }
    invariant (section == :below_from) == any at in 0..done { is_open(lines, at, done) }

    if is_empty_line(line) {
      section = :body
    } else if section == :body and line.starts_with("From ") {
      section = :below_from
    } else if section == :below_from and starts_from_field(line) {
      return true
    }

    spec done += 1
  }

  false
}
