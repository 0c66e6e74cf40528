// Finds the trusted domains whose stem a sender's domain has, or that it's one typo away from.
import ./address { Domain }
import ./positions
import ./skeleton { skeleton }

// A shorter stem is one typo away from too many honest domains.
const min_typo_stem = 4

// A part of a skeleton, between its dots and hyphens.
type Part = List<Char>

// A domain's stem is what's left without its last label, and then without .co, .com or .org. It's
// empty if the domain has one label.
fn stem(domain: [Char]) -> [Char] {
  rest = domain[..domain.find_last('.') else 0]
  dot = rest.find_last('.') else return rest
  if Text.from_chars(rest[dot..]) is ".co" | ".com" | ".org" { rest[..dot] } else { rest }
}

fn parts(chars: [Char]) -> List<Part> {
  skeleton(chars)
    .split_where(c => c is '.' | '-')
    .filter(part => not part.is_empty())
    .map(part => part.list())
}

// Whether one character was added, dropped or changed, or two neighbors were swapped.
fn is_one_typo(a: [Char], b: [Char]) -> Bool {
  same = a.common_prefix(b).size
  (left, right) = (a[same..], b[same..])
  if left.is_empty() or right.is_empty() { return left.size + right.size == 1 }
  if left[1..] == right or left == right[1..] or left[1..] == right[1..] { return true }
  left.size >= 2 and right.starts_with([left[1], left[0]]) and left[2..] == right[2..]
}

// Returns a domain, and each way of dropping one character from it. Two domains that are one typo
// apart have one of these in common.
fn typo_keys(domain: [Char]) -> List<List<Char>> {
  var keys: List<List<Char>> = [domain.list()]
  for at in 0..domain.size { keys.push(domain[..at] + domain[at + 1..]) }

  keys
}

// A sender's domain may be of any length, so only the sizes that could match are looked up.
pub type DomainIndex {
  domains: List<Domain>,
  trusted: Set<List<Char>>,
  sizes: Set<Size>,
  positions_by_stem: Map<List<Part>, List<Int>>,
  stem_sizes: Set<Size>,
  positions_by_typo: Map<List<Char>, List<Int>>,
}

pub fn DomainIndex.new(domains: [Domain]) -> DomainIndex {
  stems = domains.map(domain => parts(stem(domain.chars)))
  DomainIndex {
    domains,
    trusted: Set.of(domains.map(domain => domain.chars)),
    sizes: Set.of(domains.map(domain => domain.chars.size)),
    positions_by_stem: positions.by_key<List<Part>>(stems.map(own => if own.is_empty() {
      []
    } else {
      [own]
    })),
    stem_sizes: Set.of(stems.map(own => own.size)),
    positions_by_typo: positions.by_key<List<Char>>(
      domains.map(domain => if stem(domain.chars).size >= min_typo_stem {
        typo_keys(domain.chars)
      } else {
        []
      })
    ),
  }
}

// Returns the trusted domains that `domain` is near, in the order that they were listed.
pub fn DomainIndex.find(self, domain: Domain) -> List<Domain> {
  if @is_within_trusted(domain.chars) { return [] }
  found = Set.of(@with_stem_in(parts(domain.chars)) + @one_typo_from(domain.chars))
  found.keys().sorted().map(at => @domains[at])
}

// Whether the domain is a trusted one, or a subdomain of one.
fn DomainIndex.is_within_trusted(self, domain: [Char]) -> Bool {
  @sizes.any(size => {
    start = domain.size - size
    (start == 0 or domain.get(start - 1) == '.') and @trusted.has(domain[start..])
  })
}

fn DomainIndex.with_stem_in(self, own: [Part]) -> List<Int> {
  var stems = Set<List<Part>>()
  for start in 0..own.size {
    for size in @stem_sizes {
      if own.slice(start, start + size) is some(row) and @positions_by_stem.has(row) {
        stems.add(row)
      }
    }
  }

  stems.keys().flat_map(row => @positions_by_stem.get(row) else [])
}

fn DomainIndex.one_typo_from(self, domain: [Char]) -> List<Int> {
  if not @sizes.any(size => size - 1 <= domain.size <= size + 1) { return [] }
  typo_keys(domain)
    .flat_map(key => @positions_by_typo.get(key) else [])
    .filter(at => is_one_typo(domain, @domains[at].chars))
}
