fn decoded(encoded: Str) -> Text? { Text.from_chars(try decode(encoded)) }

test "decodes samples from RFC 3492" {
  expect decoded("ihqwcrb4cv8a8dqg056pqjye") == "他们为什么不说中文"
  expect decoded("3b-ww4c5e180e575a65lsy2b") == "3年b組金八先生"
  expect decoded("b1abfaaepdrnnbgefbadotcwatmq2g4l") == "почемужеонинеговорятпорусски"
}

test "decodes labels that mix scripts, or hold hyphens" {
  expect decoded("mller-kva") == "müller"
  expect decoded("pypal-4ve") == "p\u{430}ypal"
  expect decoded("a--b-1ra") == "a-ü-b"
  expect decoded("ls8h") == "\u{1f4a9}"
  expect decoded("acme-") == "acme"
}

test "refuses what's malformed" {
  expect decoded("mller-kv") is none  // It ends inside a number.
  expect decoded("mller-k_a") is none
  expect decoded("-kva") is none
  expect decoded("müller-kva") is none
  expect decoded("99999999999999999999a") is none  // The number overflows.
  expect decoded("ib9b") is none                   // It's the surrogate U+D800.
}

test "no input makes it panic, or decodes to more characters than it has" (encoded: Text) {
  if decode(encoded) is some(chars) { expect chars.size <= encoded.size }
}
