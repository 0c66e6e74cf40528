import unicode

fn refusal(source: Str) -> Text? {
  _ = parse(source) catch e { return e.message }
  none
}

fn file_with(contact: Str = "", domains: Str = "") -> Text {
  "\{\"contacts\": [{contact}], \"trusted_domains\": [{domains}]}"
}

test "reads contacts, their alternates and the trusted domains" {
  office = parse(
    file_with(
      `{"name": "Ann Lee", "addresses": ["Ann@a.example"], "verified_alternates": ["al@b.example"]},`
        + `{"name": "Bob", "addresses": ["bob@a.example", "b@a.example"]}`,
      `"a.example", "b.example"`,
    )
  )
  [ann, bob] = office.contacts else panic("expected two contacts")
  expect ann.name == "Ann Lee"
  expect ann.addresses.map(address => address.text()) == ["ann@a.example"]
  expect ann.verified_alternates.map(address => address.text()) == ["al@b.example"]
  expect bob.addresses.size == 2 and bob.verified_alternates.is_empty()
  expect office.trusted_domains.map(domain => domain.text()) == ["a.example", "b.example"]
}

test "no trusted domain is lost" (numbers: List<u8>) {
  domains = numbers.map(number => "d{number}.example")
  office = parse(file_with(domains: domains.map(domain => "\"{domain}\"").join(",")))
  expect Set.of(office.trusted_domains.map(domain => domain.text())) == Set.of(domains)
}

test "a domain that's listed twice counts once" {
  office = parse(file_with(domains: `"müller.example", "XN--MLLER-KVA.example"`))
  expect office.trusted_domains.size == 1
}

test "refuses a blank name, and what isn't an address or a domain" {
  expect refusal(file_with(`{"name": " \u00a0", "addresses": []}`)) == "contact 1 has a blank name"
  expect refusal(file_with(`{"name": "Ann", "addresses": ["Ann <ann@a.example>"]}`))
    == `"Ann <ann@a.example>" isn't an address, such as ann@acme.example`
  expect refusal(file_with(`{"name": "Ann", "addresses": [], "verified_alternates": ["ann"]}`))
    == `"ann" isn't an address, such as ann@acme.example`
  expect refusal(file_with(domains: `"*.a.example"`))
    == `"*.a.example" isn't a domain, such as acme.example`
}

test "refuses a misspelled or missing field, and names it" {
  misspelled = file_with(`{"name": "Ann", "addresses": [], "alternates": []}`)
  expect refusal(misspelled) is some(message) and message.contains("alternates")
  expect refusal(`{"contacts": []}`) is some(missing) and missing.contains("trusted_domains")
  expect refusal("") is not none
}

// Returns a file for each place that `text` could be pasted into, and what that place is called.
fn files_with(text: Str) -> List<(Text, Text)> {
  first = `{"name": "Ann", "addresses": []}, `
  entries = [
    (Entry { name: text, addresses: [] }, "name"),
    (Entry { name: "B{text}b", addresses: [] }, "name"),
    (Entry { name: "Bob", addresses: ["b@a", "{text}b@a"] }, "address 2"),
    (Entry { name: "Bob", addresses: ["b@a{text}"] }, "address 1"),
    (Entry { name: "Bob", addresses: [], verified_alternates: ["b{text}@a"] }, "alternate 1"),
  ]
  entries.map(((entry, part)) => (file_with(first + json.encode(entry)), "contact 2's {part}"))
    + [(file_with(domains: `"a", ` + json.encode("a{text}b")), "trusted domain 2")]
}

test "every format character but the two joiners is refused anywhere, and no other character is" {
  var others = ""
  for code in 0..=0x10ffff {
    c = Char.of(u32(code)) else continue
    if unicode.category(c) != :format { others.push_char(c) }
    if unicode.category(c) != :format or code is 0x200c | 0x200d { continue }

    for (file, place) in files_with("{c}") {
      expect refusal(file) == "{place} has the format character U+{code.hex(4).upper_ascii()}"
    }
  }

  expect refusal(file_with(json.encode(Entry { name: others, addresses: [] }))) is none
  for (file, _) in files_with("\u{200c}\u{200d}") { expect refusal(file) is none }
}

test "a format character is named even in Punycode, or in what isn't a domain" {
  domain = each("xn--acme-y76a.example", "acme.example.\u{200b}", "\u{200b}")
  expect refusal(file_with(domains: "\"{domain}\""))
    == "trusted domain 1 has the format character U+200B"
  expect refusal(file_with(json.encode(Entry { name: "Ann", addresses: ["ann@{domain}"] })))
    == "contact 1's address 1 has the format character U+200B"
}
