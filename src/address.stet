// Domains and addresses in one spelling each, so that `==` says whether two are the same.
import unicode
import ./punycode
import ./quoting
import ./skeleton { shape, skeleton }

// The limit in DNS. A longer label isn't Punycode, and would take quadratic time to decode.
const max_label_bytes = 63

const label_bytes = ascii_set_where(c => c is 'a'..='z' | '0'..='9' | '-' | '_')
const needs_quotes = ascii_set(" \t\"(),:;<>@[]\\")
const line_breaks = ascii_set("\r\n")

// The mail parser puts this in place of bytes that it can't decode.
const undecoded = "\u{fffd}"

// `chars` is in lowercase and NFC, with Punycode decoded and no final dot.
pub type Domain { pub readonly chars: List<Char> }

pub fn Domain.parse(written: Str) -> Domain? {
  if written.contains(undecoded) { return none }

  // `lower` keeps İ apart from i, as IDNA does. It mustn't be left to choose a final sigma.
  name = unicode.nfc(unicode.lower(written.trim_suffix(".").replace("Σ", "σ")))
  var chars = List<Char>()
  for label in name.split('.') {
    if not is_label(label) or hides_punycode(label) { return none }
    if not chars.is_empty() { chars.push('.') }
    chars.extend(decoded_label(label) else label.char_list())
  }

  if hides_empty_label(chars) { return none }
  Domain { chars }
}

pub fn Domain.text(self) -> Text { Text.from_chars(@chars) }

// Whether some label has both a Latin letter and a Cyrillic, Greek or Armenian one.
pub fn Domain.mixes_alphabets(self) -> Bool {
  if @chars.all(c => Int(c) < 128) { return false }
  @chars
    .split_where(c => c == '.')
    .any(label => label.any(c => is_latin(c)) and label.any(c => is_like_latin(c)))
}

fn is_latin(c: Char) -> Bool { unicode.is_letter(c) and unicode.script(c) == :latin }

fn is_like_latin(c: Char) -> Bool {
  unicode.is_letter(c) and unicode.script(c) is :cyrillic | :greek | :armenian
}

// Almost any character past ASCII is let in, so that a forged domain gets as far as its skeleton.
fn is_label(label: Str) -> Bool {
  not label.is_empty() and label.chars.all(c => if Int(c) < 128 {
    label_bytes.has(u8(Int(c)))
  } else {
    not c.is_space()
  })
}

// IDNA reads styled letters and dots as ASCII, and drops invisible characters, before it looks for
// Punycode or a final dot. A domain that relies on that would have a skeleton that matches nothing.
fn hides_punycode(label: Str) -> Bool {
  not label.is_ascii() and Text.from_chars(skeleton(label.char_list())).contains("xn--")
}

fn hides_empty_label(chars: [Char]) -> Bool {
  chars.any(c => Int(c) >= 128)
    and Text.from_chars(skeleton(chars)).split('.').any(label => label.is_empty())
}

// What this returns is never normalized, and never all ASCII. Either would let a stranger's label,
// such as xn--acme-, become equal to a trusted one.
fn decoded_label(label: Str) -> List<Char>? {
  if label.size > max_label_bytes { return none }
  chars = try punycode.decode(try label.strip_prefix("xn--"))
  if chars.all(c => Int(c) < 128) { return none }
  chars
}

// `local` has no ASCII capitals, and is what's left once its quotes and escapes have been read.
pub type Address { pub readonly local: Text, pub readonly domain: Domain }

pub fn Address.parse(written: Str) -> Address? {
  claim never panics

  (written_local, some(domain)) = written.cut_last('@') else return none
  if written_local.contains(undecoded) { return none }
  local = try read_local_part(written_local)
  Address { local: local.lower_ascii(), domain: try Domain.parse(domain) }
}

pub fn Address.text(self) -> Text {
  is_plain = not @local.is_empty() and @local.find_in(needs_quotes) is none
  "{if is_plain { @local } else { quoting.quoted(@local) }}@{@domain.text()}"
}

// A local part is words with dots between them, and any word may be quoted.
fn read_local_part(written: [u8]) -> Text? {
  if written.is_empty() or written.find_in(line_breaks) is not none { return none }

  var local = List<u8>(), rest = written
  loop {
    is_quoted = rest.first() == '"'
    size = if is_quoted { try quoting.enclosed_size(rest) } else { rest.find_or_end('.') }
    word = rest[..size]
    if is_quoted {
      local.extend(quoting.contents(word))
    } else {
      if word.find_in(needs_quotes) is not none { return none }
      local.extend(word)
    }

    if size == rest.size { return local.into_text() }
    if rest[size] != '.' { return none }
    local.push('.')
    rest = rest[size + 1..]
  }
}

// As much of a sender's address as can be read.
pub type Origin = whole(Address) | only_domain(Domain) | unreadable

pub fn Origin.read(written: Str) -> Origin {
  claim never panics
  claim if Address.parse(written) is some(address) { result == :whole(address) }

  if Address.parse(written) is some(address) { return :whole(address) }
  (_, some(domain)) = written.cut_last('@') else return :unreadable
  without_dots = unicode.trim_where(domain, c => shape(c).all(part => part == '.'))
  :only_domain(Domain.parse(domain) else Domain.parse(without_dots) else return :unreadable)
}

pub fn Origin.domain(self) -> read Domain? {
  match self {
    :whole(address) => address.domain
    :only_domain(domain) => domain
    :unreadable => none
  }
}
