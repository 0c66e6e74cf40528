// Finds the trusted domains whose stem a sender's domain has, or that it's one typo away from.
import ./address { Domain }
import ./positions
import ./skeleton { skeleton }

// A shorter stem is one typo away from too many honest domains.
const min_typo_stem = 4

// A part of a skeleton, between its dots and hyphens.
type Part = List<Char>

// A domain's stem is what's left without its last label, and then without .co, .com or .org. It's
// empty if the domain has one label.
fn stem(domain: [Char]) -> [Char] {
  rest = domain[..domain.find_last('.') else 0]
  dot = rest.find_last('.') else return rest
  if Text.from_chars(rest[dot..]) is ".co" | ".com" | ".org" { rest[..dot] } else { rest }
}

fn parts(chars: [Char]) -> List<Part> {
  skeleton(chars)
    .split_where(c => c is '.' | '-')
    .filter(part => not part.is_empty())
    .map(part => part.list())
}

// Being trusted aside, a domain is near a trusted one if it has its stem or is one typo from it.
pub spec fn is_near_domain(domain: Domain, trusted: Domain) -> Bool {
  has_in_a_row(parts(domain.chars), parts(stem(trusted.chars)))
    or (stem(trusted.chars).size >= 4 and differ_by_typo(domain.chars, trusted.chars))
}

pub spec fn is_within(domain: [Char], trusted: [Char]) -> Bool {
  start = domain.size - trusted.size
  start >= 0 and domain[start..] == trusted and (start == 0 or domain[start - 1] == '.')
}

spec fn has_in_a_row(own: [Part], row: [Part]) -> Bool {
  row.size > 0 and any start in 0..own.size { has_row_at(own, row, start) }
}

spec fn has_row_at(own: [Part], row: [Part], start: Int) -> Bool {
  0 <= start <= own.size - row.size and own[start..start + row.size] == row
}

spec fn differ_by_typo(a: [Char], b: [Char]) -> Bool {
  a != b and any at in 0..=min(a.size, b.size) { has_typo_at(a, b, at) }
}

// Whether a character was added, dropped or changed there, or was swapped with the next.
spec fn has_typo_at(a: [Char], b: [Char], at: Int) -> Bool {
  0 <= at <= min(a.size, b.size)
    and a[..at] == b[..at]
    and ((at < a.size and a[at + 1..] == b[at..])
      or (at < b.size and a[at..] == b[at + 1..])
      or (at < a.size and at < b.size and a[at + 1..] == b[at + 1..])
      or (at + 1 < a.size
        and at + 1 < b.size
        and a[at] == b[at + 1]
        and a[at + 1] == b[at]
        and a[at + 2..] == b[at + 2..]))
}

fn is_one_typo(a: [Char], b: [Char]) -> Bool {
  claim result == differ_by_typo(a, b)

  same = a.common_prefix(b).size
  (left, right) = (a[same..], b[same..])
  if left.is_empty() or right.is_empty() { return left.size + right.size == 1 }
  if left[1..] == right or left == right[1..] or left[1..] == right[1..] { return true }
  left.size >= 2 and right.starts_with([left[1], left[0]]) and left[2..] == right[2..]
}

// A domain's typo keys are itself, and each way of dropping one character from it.
spec fn are_typo_keys(keys: [List<Char>], domain: [Char]) -> Bool {
  keys.size == domain.size + 1
    and keys[0] == domain
    and every at in 0..domain.size { keys[at + 1] == domain[..at] + domain[at + 1..] }
}

fn typo_keys(domain: [Char]) -> List<List<Char>> {
  claim are_typo_keys(result, domain)

  var keys: List<List<Char>> = [domain.list()]
  for at in 0..domain.size { keys.push(domain[..at] + domain[at + 1..]) }

  keys
}

// A character that was changed or swapped is dropped from both, and an extra one from its own.
proof fn typos_share_a_key(a: [Char], b: [Char], a_keys: [List<Char>], b_keys: [List<Char>]) {
  require are_typo_keys(a_keys, a), are_typo_keys(b_keys, b), differ_by_typo(a, b)
  claim any key in a_keys { b_keys.has(key) }
}

// A sender's domain may be of any length, so only the sizes that could match are looked up.
pub type DomainIndex {
  pub readonly domains: List<Domain>,
  trusted: Set<List<Char>>,
  sizes: Set<Size>,
  positions_by_stem: Map<List<Part>, List<Int>>,
  stem_sizes: List<Size>,
  positions_by_typo: Map<List<Char>, List<Int>>,
}
  claim every chars in @trusted {
    any domain in @domains { domain.chars == chars }
  }
  claim every domain in @domains { @trusted.has(domain.chars) and @sizes.has(domain.chars.size) }
  claim every row, group in @positions_by_stem {
    row.size > 0 and every at in group {
      0 <= at < @domains.size and parts(stem(@domains[at].chars)) == row
    }
  }
  claim every at, domain in @domains {
    parts(stem(domain.chars)).is_empty()
      or (@stem_sizes.has(parts(stem(domain.chars)).size)
        and @positions_by_stem.get(parts(stem(domain.chars))) is some(group)
        and group.has(at))
  }
  claim every _, group in @positions_by_typo {
    every at in group {
      0 <= at < @domains.size and stem(@domains[at].chars).size >= min_typo_stem
    }
  }
  claim every at, domain in @domains {
    stem(domain.chars).size < min_typo_stem
      or (typo_keys(domain.chars) returns _ and every key in typo_keys(domain.chars) {
        @positions_by_typo.get(key) is some(group) and group.has(at)
      })
  }

pub fn DomainIndex.new(domains: [Domain]) -> DomainIndex {
  claim result.domains == domains

  stems = domains.map(domain => parts(stem(domain.chars)))
  stem_keys: List<List<List<Part>>> = stems.map(own => if own.is_empty() { [] } else { [own] })
  DomainIndex {
    domains,
    trusted: Set.of(domains.map(domain => domain.chars)),
    sizes: Set.of(domains.map(domain => domain.chars.size)),
    positions_by_stem: positions.by_key(stem_keys),
    stem_sizes: Set<Size>.of(stems.map(own => own.size)).keys(),
    positions_by_typo: positions.by_key(domains.map(domain => trusted_typo_keys(domain.chars))),
  }
}

fn trusted_typo_keys(domain: [Char]) -> List<List<Char>> {
  if stem(domain).size >= min_typo_stem { typo_keys(domain) } else { [] }
}

// Returns the trusted domains that `domain` is near, in the order that they were listed.
pub fn DomainIndex.find(self, domain: Domain) -> List<Domain> {
  spec is_exempt = any trusted in @domains { is_within(domain.chars, trusted.chars) }
  claim every trusted in result {
    @domains.has(trusted) and not is_exempt and is_near_domain(domain, trusted)
  }

  claim every trusted in @domains {
    if not is_exempt and is_near_domain(domain, trusted) { result.has(trusted) }
  }

  if @is_within_trusted(domain.chars) { return [] }
  found = @with_stem_in(parts(domain.chars)) + @one_typo_from(domain.chars)
  prove every at, trusted in @domains {
    if is_near_domain(domain, trusted) { found.has(at) }
  }

  positions.in_order(found).map(at => @domains[at])
}

// Whether the domain is a trusted one, or a subdomain of one.
fn DomainIndex.is_within_trusted(self, domain: [Char]) -> Bool {
  claim result == any trusted in @domains { is_within(domain, trusted.chars) }

  @sizes.any(size => {
    start = domain.size - size
    (start == 0 or domain.get(start - 1) == '.') and @trusted.has(domain[start..])
  })
}

fn DomainIndex.with_stem_in(self, own: [Part]) -> List<Int> {
  claim every at in result {
    0 <= at < @domains.size and has_in_a_row(own, parts(stem(@domains[at].chars)))
  }

  claim every at, trusted in @domains {
    if has_in_a_row(own, parts(stem(trusted.chars))) { result.has(at) }
  }

  var stems = Set<List<Part>>()
  for start in 0..own.size {
    invariant every row in stems { has_in_a_row(own, row) }
    invariant every row, _ in @positions_by_stem {
      every earlier in 0..start {
        if has_row_at(own, row, earlier) and @stem_sizes.has(row.size) { stems.has(row) }
      }
    }

    spec before = stems
    for tried, size in @stem_sizes {
      invariant every row in stems {
        before.has(row) or (row.size > 0 and has_row_at(own, row, start))
      }

      invariant every row in before { stems.has(row) }
      invariant every row, _ in @positions_by_stem {
        if has_row_at(own, row, start) and @stem_sizes[..tried].has(row.size) { stems.has(row) }
      }

      if own.slice(start, start + size) is some(row) and @positions_by_stem.has(row) {
        stems.add(row)
      }
    }
  }

  stems.keys().flat_map(row => @positions_by_stem.get(row) else [])
}

fn DomainIndex.one_typo_from(self, domain: [Char]) -> List<Int> {
  claim every at in result {
    0 <= at < @domains.size
      and stem(@domains[at].chars).size >= min_typo_stem
      and differ_by_typo(domain, @domains[at].chars)
  }

  claim every at, trusted in @domains {
    if stem(trusted.chars).size >= min_typo_stem and differ_by_typo(domain, trusted.chars) {
      result.has(at)
    }
  }

  if not @sizes.any(size => size - 1 <= domain.size <= size + 1) { return [] }
  keys = typo_keys(domain)
  candidates = keys.flat_map(key => @positions_by_typo.get(key) else [])
  prove every trusted in @domains {
    if typo_keys(trusted.chars) returns theirs {
      if differ_by_typo(domain, trusted.chars) {
        any key in keys { theirs.has(key) }
      }
    }
  } by {
    if typo_keys(trusted.chars) returns theirs {
      if differ_by_typo(domain, trusted.chars) {
        typos_share_a_key(domain, trusted.chars, keys, theirs)
      }
    }
  }

  prove every at, trusted in @domains {
    if typo_keys(trusted.chars) returns theirs {
      if stem(trusted.chars).size >= min_typo_stem {
        every key in theirs {
          if keys.has(key) { candidates.has(at) }
        }
      }
    }
  }

  candidates.filter(at => is_one_typo(domain, @domains[at].chars))
}
