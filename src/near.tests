// Compares --near with a slow model of its rules. The model has its skeletons written by hand, and
// calls none of the real code. Its rows are few, so that draws are often close.
import ./mail
import ./report
import ./samples { a_domain, an_address }

// `word` is none for an initial.
table Token | text: Str           | word: Str? | skeleton: Str {
  ann       | "Ann"               | "ann"      | "ann"
  disguised | "\u{410}N\u{200b}N" | "ann"      | "ann"
  lee       | "Lee"               | "lee"      | "lee"
  digits    | "1é3"               | "lee"      | "lee"
  roe       | "Roe"               | "roe"      | "roe"
  initial   | "M"                 | none       | "rn"
  digit     | "1"                 | "l"        | "l"
}

table Gap | text: Str {
  space   | " "
  dot     | "."
  at_sign | "@"
}

data Name { first: Token, rest: List<(Gap, Token)> }

fn Name.text(self) -> Text {
  "{@first.text}" + @rest.map(((gap, token)) => "{gap.text}{token.text}").join("")
}

fn Name.skeleton(self) -> Text {
  "{@first.skeleton}" + @rest.map(((gap, token)) => "{gap.text}{token.skeleton}").join("")
}

fn Name.words(self) -> Set<Text> {
  tokens = [@first].list() + @rest.map(((_, token)) => token)
  Set.of(tokens.filter_map(token => token.word.map(word => "{word}")))
}

fn Name.resembles(self, contact: Name) -> Bool {
  match contact.words().size {
    0 => false
    1 => @words() == contact.words()
    else => @words().has_all(contact.words())
  }
}

table Mailbox | text: Str     | skeleton: Str {
  ann         | "ann@lee"     | "ann@lee"
  lookalike   | "4nn@lee"     | "ann@lee"
  longer      | "ann@lee.roe" | "ann@lee.roe"
  overlapping | "lee@ann"     | "lee@ann"
  short       | "nn@l"        | "nn@l"
}

fn holds(name: Str, address: Str) -> Bool {
  padded = " {name} "
  for start in 1..padded.size - address.size {
    is_apart = not padded[start - 1].is_letter() and not padded[start + address.size].is_letter()
    if is_apart and padded[start..].starts_with(address) { return true }
  }

  false
}

type Mailboxes = List<Mailbox> where it.size <= 2
data Person { name: Name, addresses: Mailboxes, alternates: Mailboxes }

fn Person.contact(self) -> Contact {
  Contact {
    name: @name.text(),
    addresses: @addresses.map(mailbox => an_address(mailbox.text)),
    verified_alternates: @alternates.map(mailbox => an_address(mailbox.text)),
  }
}

fn Person.mailboxes(self) -> List<Mailbox> { @addresses + @alternates }

fn Person.near_line(self, name: Name, from: Mailbox?) -> Text? {
  if name.text() == @name.text() { return none }  // That's a Reason.
  if name.resembles(@name) {
    shown = if @addresses.first() is some(first) { " <{first.text}>" } else { "" }
    return "  Near: the name resembles the contact {@name.text()}{shown}"
  }

  mailbox = try @mailboxes()
    .first_where(own => from?.skeleton == own.skeleton or holds(name.skeleton(), own.skeleton))
  "  Near: resembles {mailbox.text}, an address of the contact {@name.text()}"
}

// Returns a sender's Near lines, having checked that they're all that --near changes.
fn near_lines(from: Str, office: Directory) -> List<Text> {
  message = mail.read("From: {from}\n")
  with_near = report.describe(1, message, office, NearIndex(office))
  lines = with_near?.lines else []
  added = lines.filter(line => line.starts_with("  Near: "))
  if report.describe(1, message, office) is some(without) {
    expect lines == without.lines + added and with_near?.outcome == :suspicious
  } else if with_near is some(entry) {
    expect lines.size == 2 + added.size and not added.is_empty() and entry.outcome == :near_miss
  }

  added
}

test "contacts are near as the model says" (people: List<Person>, name: Name, from: Mailbox?) {
  office = Directory(people.map(person => person.contact()), [])
  is_contact = from is some(own) and people.any(person => person.mailboxes().has(own))
  expect near_lines("\"{name.text()}\" <{from?.text else "x@y"}>", office)
    == if is_contact { [] } else { people.filter_map(person => person.near_line(name, from)) }
}

table Piece | text: Str {
  acme      | "acme"
  lookalike | "acm3"
  typo      | "acne"
  short     | "mé"
  co        | "co"
  com       | "com"
  org       | "org"
}

type Label = List<Piece> where 1 <= it.size <= 2
type Host = List<Label> where 1 <= it.size <= 4

fn spelled(labels: [Label]) -> Text {
  labels.map(label => label.map(piece => "{piece.text}").join("-")).join(".")
}

// Returns the skeleton of a domain that has only the letters above.
fn reduced(domain: Str) -> Text {
  domain.replace("3", "e").replace("é", "e").replace("m", "rn")
}

fn dotted_parts(domain: Str) -> Text {
  ".{reduced(domain).replace("-", " ").replace(".", " ").words().list().join(".")}."
}

// Lists every text that's one edit from `domain`.
fn typos(domain: Str) -> List<Text> {
  chars = domain.char_list()
  var edited = List<List<Char>>()
  for at in 0..=chars.size {
    (before, after) = (chars[..at], chars[at..])
    for c in "acemnorg3é.-".chars {
      edited.push(before + [c] + after)
      if after.size >= 1 { edited.push(before + [c] + after[1..]) }
    }

    if after.size >= 1 { edited.push(before + after[1..]) }
    if after.size >= 2 { edited.push(before + [after[1], after[0]] + after[2..]) }
  }

  edited.map(typo => Text.from_chars(typo))
}

fn is_near_host(domain: Str, trusted: Host) -> Bool {
  var stem = trusted[..trusted.size - 1]
  if stem is [_, .., [:co | :com | :org]] { stem = stem[..stem.size - 1] }
  if stem.is_empty() or reduced(domain) == reduced(spelled(trusted)) { return false }
  dotted_parts(domain).contains(dotted_parts(spelled(stem)))
    or (spelled(stem).char_count() >= 4 and typos(spelled(trusted)).has("{domain}"))
}

type Hosts = List<Host> where 1 <= it.size <= 5

test "domains are near as the model says" (hosts: Hosts, other: Host, edits: List<u16>) {
  trusted = Set.of(hosts).keys()
  office = Directory([], trusted.map(host => a_domain(spelled(host))))

  // Each sender is an edit of the one before, or of a trusted domain.
  var senders = [spelled(other), "{spelled(other)}.{spelled(hosts[0])}"].list()
  for at, choice in edits {
    candidates = typos(if at % 2 == 0 { spelled(hosts[0]) } else { senders[senders.size - 1] })
    senders.push(candidates[Int(choice) % candidates.size])
  }

  for domain in senders {
    if domain.split('.').any(label => label.is_empty()) { continue }  // That can't be read.
    is_exempt = trusted.any(host => ".{domain}".ends_with(".{spelled(host)}"))
    expect near_lines("x@{domain}", office)
      == trusted
        .filter(host => not is_exempt and is_near_host(domain, host))
        .map(host => "  Near: {domain} resembles the trusted domain {spelled(host)}")
  }
}
