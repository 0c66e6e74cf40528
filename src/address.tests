import ./samples { described, reason_for, warned }

fn domain_text(written: Str) -> Text? { Domain.parse(written)?.text() }
fn address_text(written: Str) -> Text? { Address.parse(written)?.text() }

test "every spelling of a domain reads as the same one" {
  written = each(
    "müller.example",
    "MÜLLER.Example",
    "mu\u{308}ller.example",
    "müller.example.",
    "xn--mller-kva.example",
    "XN--MLLER-KVA.EXAMPLE",
  )
  expect domain_text(written) == "müller.example"
}

test "a capital sigma reads the same wherever it is" {
  expect domain_text("ΟΔΟΣ-1.example") == "οδοσ-1.example"
}

test "a stranger's domain never reads as the one that it imitates" {
  expect domain_text("xn--acme-.example") == "xn--acme-.example"
  expect domain_text("xn--ban-0k1a.example") == "ban\u{212a}.example"  // It's the Kelvin sign.
  expect domain_text("V\u{130}SA.example") == "vi\u{307}sa.example"
  expect domain_text("straße.example") == "straße.example"
}

test "a label that isn't valid Punycode stays as it is" {
  expect domain_text("xn--mller-kv.example") == "xn--mller-kv.example"

  longest = "xn--td" + "a".repeat(57)
  expect domain_text(longest) == "ü".repeat(57)
  expect domain_text(longest + "a") == longest + "a"
}

test "refuses what isn't a domain" {
  written = each("", ".", ".a", "a..b", "a b", "a\u{a0}", "*.a", "@a", "https://a", "[192.0.2.1]")
  expect Domain.parse(written) is none
}

test "a disguised dot may only be between labels, and then makes another domain" {
  expect Domain.parse(each("a\u{3002}", "\u{3002}a", "a.\u{200b}", "a\u{2025}b")) is none
  expect domain_text("a\u{3002}b") == "a\u{3002}b"
}

test "an address's case doesn't count, but its tags and dots do" {
  expect address_text("Ann.Lee+Bills@ACME.example") == "ann.lee+bills@acme.example"
}

test "before the @, a capital past ASCII makes another address" {
  expect address_text("\u{212a}im.É@a") == "\u{212a}im.É@a"  // The Kelvin sign's lowercase is k.
}

test "the domain is what follows the last @" {
  expect Address.parse(`"ann@acme.example"@evil.example`)?.domain == Domain.parse("evil.example")
}

test "refuses what isn't an address" {
  written = each("", "ann", "ann@", "@a", "ann@a@b", "Ann ann@a", "<ann@a>", `"Ann" ann@a`, `"@a`)
  expect Address.parse(written) is none
}

test "quotes and escapes are only a spelling, and are kept where they're needed" {
  expect address_text(each(`"ann.lee"@a`, `"ann"."lee"@a`, `ann."L\ee"@a`)) == "ann.lee@a"
  expect address_text(each(`"ann lee"@a`, `"Ann\ Lee"@a`)) == `"ann lee"@a`
  expect address_text(`"\a\\\""@a`) == `"a\\\""@a`
  expect address_text(`""@a`) == `""@a`
}

test "refuses a local part with a line break, or with quotes that don't enclose a word" {
  local = each("\n", "\"a\rb\"", `"Ann Lee" "x"`, `"an""n"`, `"an"n`, `an"n"`, `"ann\"`)
  expect Address.parse("{local}@a") is none
}

test "a disguised dot doesn't hide a lookalike domain" {
  from = each("x@acm3.example\u{3002}", "x@acm3.example.\u{200b}")
  expect reason_for(from)
    == `  Reason: acm3.example imitates the trusted domain acme.example, with "3" for "e"`
}

test "a disguised dot doesn't get Punycode passed as clean" {
  expect warned("From: x@xn--acm-dma\u{3002}example\n") is not none
}

// IDNA takes each of these for a dot, and drops each Invisible.
table Dot     | text: Str {
  ascii       | "."
  ideographic | "\u{3002}"
  fullwidth   | "\u{ff0e}"
  halfwidth   | "\u{ff61}"
}

table Invisible | text: Str {
  nothing       | ""
  zero_width    | "\u{200b}"
  soft_hyphen   | "\u{ad}"
}

test "no spelling of a lookalike domain passes as clean" (
  dot: Dot,
  final_dot: Dot?,
  hidden: [Invisible; 4],
) {
  label = each("acm3", "\u{430}cme", "xn--acm-dma", "\u{ff58}n--acm-dma")
  domain = "{hidden[0].text}{label}{hidden[1].text}{dot.text}example"
    + "{hidden[2].text}{final_dot?.text else ""}{hidden[3].text}"
  message = "From: x@{domain}\n"
  is_flagged = described(message) is not none
  expect is_flagged or (label.contains("--") and warned(message) is not none)
}
