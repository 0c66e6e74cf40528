import ./samples { an_address }

fn ann() -> Contact {
  Contact {
    name: "Ann Lee",
    addresses: ["ann@acme.example", "+ann@acme.example.test", "жук@münchen.example"].map(
      written => an_address(written)
    ),
    verified_alternates: ["lee@home.example", "4nn@acme.example"].map(
      written => an_address(written)
    ),
  }
}

// Returns the first of Ann's addresses that a sender is near.
fn first_near(name: Str, address: Str = "x@y") -> Text? {
  index = AddressIndex([ann()])
  shown = index.shown_by(["{name}"], Origin.read(address))
  first = shown.first_of(ann())
  expect index.owners(shown).is_empty() == (first is none)
  first?.text()
}

test "a sender is near an address that has their own address's skeleton" {
  address = each("\u{430}nn@acme.example", `"ANN"@acrne.example.`, "ann@xn--acm-dma.example")
  expect first_near("", address) == "ann@acme.example"
  expect first_near("", "1ee@h0me.example") == "lee@home.example"
}

test "only the whole of a sender's address counts" {
  address = each("jo.ann@acme.example", "ann@acme.example.pay", "an@acme.example", "@acme.example")
  expect first_near("", address) is none
}

test "a name may hold an address between anything but letters" {
  (before, after) = each(("", ""), ("Pay <", ">"), ("jo.", ".pay"), ("x@", "@x"), ("中 ", "_"))
  expect first_near("{before}ANN@ac\u{200b}m3.example{after}") == "ann@acme.example"
}

test "a letter in the skeleton hides an address that it touches" {
  letter = each("o", "é", "ж", "中", "2", "o\u{200b}")
  expect first_near("{letter}ann@acme.example") is none
  expect first_near("ann@acme.example{letter}") is none
}

test "an address that's hidden in one place is still found in another" {
  expect first_near("joann@acme.example, ann@acme.example") == "ann@acme.example"
}

test "case and accents are ignored in any alphabet" {
  expect first_near("ӁУК@MUNCHEN.example") == "жук@münchen.example"
  expect first_near("", "ЖУК@xn--mnchen-3ya.example") == "жук@münchen.example"
}

test "the first address in the file is given, with alternates last" {
  expect first_near("lee@home.example +ann@acme.example.test") == "ann@acme.example"
  expect first_near("жук@münchen.example", "1ee@home.example") == "жук@münchen.example"
}
