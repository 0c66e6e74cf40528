import ./samples { a_domain, an_address }

fn a_contact(name: Str, address: Str, alternates: [Str] = []) -> Contact {
  Contact {
    name,
    addresses: [an_address(address)],
    verified_alternates: alternates.map(written => an_address(written)),
  }
}

fn office() -> Directory {
  Directory(
    [
      a_contact("Ann Lee", "ann@acme.example", ["ann@home.example", "ann@acrne.example"]),
      a_contact("José Strauß", "jose@mail.example"),
      a_contact("Sam Roe", "sam@acme.example"),
      a_contact("SAM ROE", "roe@mall.example"),
    ],
    ["acme.example", "mail.example", "mall.example"].map(written => a_domain(written)),
  )
}

// Returns the names of the contacts that a sender impersonates, and then the domains it imitates.
fn accusations(name: Str, address: Str) -> List<Text> {
  verdict = office().check([name], Origin.read(address))
  verdict.impersonated.map(contact => contact.name) + verdict.imitated.map(domain => domain.text())
}

test "a contact isn't flagged, whatever the name or the domain" {
  name = each("Ann Lee", "Sam Roe", "")
  address = each("ann@acme.example", "ANN@Home.example", "ann@acrne.example")
  expect accusations(name, address).is_empty()
}

test "a stranger with a contact's name is flagged" {
  address = each("ann@evil.example", "ann2@acme.example", "ann+x@home.example", "")
  expect accusations("Ann Lee", address) == ["Ann Lee"]
}

test "a name's case and spacing don't hide it" {
  name = each("ann lee", "ANN LEE", "  Ann \t Lee ", "Ann\u{a0}Lee", "Ann\u{3000}\nLee")
  expect accusations(name, "x@evil.example") == ["Ann Lee"]
  expect accusations("JOSE\u{301} STRAUSS", "x@evil.example") == ["José Strauß"]
}

test "any other difference makes it another name" {
  name = each("", "Ann", "AnnLee", "Ann Leeds", "Lee, Ann", "\u{410}nn Lee", "Jose Strauß")
  expect accusations(name, "x@evil.example").is_empty()
}

test "a name with another word or a full stop is another name" {
  expect accusations(each("Ann Lee Jr", "Dr Ann Lee", "Ann Lee."), "x@evil.example").is_empty()
}

test "a lookalike domain is flagged, even if a contact has an address there" {
  expect accusations("", "x@acm3.example") == ["acme.example"]
  expect accusations("", "x@acrne.example") == ["acme.example"]
  expect accusations("Ann Lee", "ann@\u{430}cme.example") == ["Ann Lee", "acme.example"]
}

test "a domain is flagged only if its whole skeleton is a trusted one's" {
  domain = each("acne.example", "acm3.test", "x.acm3.example", "x.acme.example", "h0me.example")
  expect accusations("", "x@{domain}").is_empty()
}

test "trusted domains that look alike don't accuse each other" {
  expect accusations("", each("x@mail.example", "x@mall.example", "x@ACME.example")).is_empty()
}

test "every contact and domain that fits is named" {
  expect accusations("Sam Roe", "x@ma1l.example")
    == ["Sam Roe", "SAM ROE", "mail.example", "mall.example"]
}

test "a contact is named once, however many of a sender's names match" {
  verdict = office().check(["Zed", "ANN LEE", "José Strauß", "Ann Lee"], Origin.read("x@y"))
  expect verdict.impersonated.map(contact => contact.name) == ["Ann Lee", "José Strauß"]
}

test "an empty directory flags nobody" {
  expect not Directory([], []).check(["Ann Lee"], Origin.read("x@acm3.example")).is_flagged()
}

test "an accent or a style in any script doesn't hide a lookalike domain" {
  (trusted, forged) = each(
    ("اتصالات.امارات", "\u{623}تصالات.امارات"),
    ("山田.example", "\u{2f2d}田.example"),
    ("ヤマダ.example", "ﾔﾏﾀﾞ.example"),
  )
  expect Directory([], [a_domain(trusted)]).check([""], Origin.read("x@{forged}")).is_flagged()
}
