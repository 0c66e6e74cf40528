import ./samples { a_domain }

// Returns those of `trusted` that a domain is near.
fn near(domain: Str, trusted: [Str]) -> List<Text> {
  DomainIndex(trusted.map(written => a_domain(written)))
    .find(a_domain(domain))
    .map(found => found.text())
}

fn is_near(domain: Str, trusted: Str) -> Bool { not near(domain, [trusted]).is_empty() }

test "a stem is without the last label, and then without one .co, .com or .org" {
  (domain, expected) = each(
    ("acme.example", "acme"),
    ("mail.acme.com", "mail.acme"),
    ("widgets.co.uk", "widgets"),
    ("widgets.com.au", "widgets"),
    ("widgets.org.uk", "widgets"),
    ("widgets.net.au", "widgets.net"),
    ("a.com.co.uk", "a.com"),
    ("tesco.uk", "tesco"),
    ("co.uk", "co"),
    ("localhost", ""),
  )
  expect Text.from_chars(stem(domain.char_list())) == expected
}

test "a near domain has the stem's parts in a row" {
  domain =
    each("paper.mill", "my-paper-mi11.test", "a.p\u{430}per\u{2010}mill.b.c", "paper--mill.a")
  expect is_near(domain, each("paper-mill.example", "paper.mill.co.uk"))
}

test "parts that are apart, out of order or inside others aren't near" {
  domain = each("paper-x-mill.test", "mill-paper.test", "newspaper-mill.test", "paper.test")
  expect not is_near(domain, "paper-mill.example")
}

test "a typo may be anywhere in the domain" {
  domain = each("cme.example", "xacme.example", "came.example", "acmeexample", "acm.eexample")
  expect is_near(domain, "acme.example")
  expect is_near("widgets.co.uk", "widgets.co.ukk")
}

test "two typos aren't near" {
  domain = each("emca.example", "amec.example", "acne.exampl", "ac.example", "aemc.example")
  expect not is_near(domain, "acme.example")
}

test "a typo is counted in characters, with Punycode decoded" {
  expect is_near("xn--mller-kva.example", "MYLLER.example")
  expect is_near("中国银河.example", "中国银行.example")
}

test "a stem of three characters has no typos, however long its skeleton or its bytes" {
  (domain, trusted) = each(
    ("usps.example", "ups.example"),
    ("wwf.example", "wwm.example"),
    ("bbq.co.uk", "bbc.co.uk"),
    ("中国人.example", "中国行.example"),
  )
  expect not is_near(domain, trusted)
}

test "nothing is near a domain with no stem, or a stem with no parts" {
  expect not is_near(each("intranet.test", "intranets", "a-b.test"), each("intranet", "-.example"))
}

test "a trusted domain or a subdomain of one is near no domain" {
  trusted = ["acme.example", "acme.test", "acne.example", "intranet"]
  expect near(each("acme.example", "a.b.acme.test", "acne.acme.example", "acme.intranet"), trusted)
    .is_empty()
}

test "a domain that only ends like a trusted one isn't its subdomain" {
  expect is_near(each("my-acme.example", "xacme.example", "a.acm3.example"), "acme.example")
}

test "each near domain is given once, in the order of the list" {
  expect near("acme.exampl", ["acne.exampl", "b.example", "acme.example", "exampl.test"])
    == ["acne.exampl", "acme.example", "exampl.test"]
}
