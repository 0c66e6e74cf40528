fn confused(lookalike: Str, trusted: Str) -> List<Text> {
  between(lookalike.char_list(), trusted.char_list()).map(pair => "{pair.used}/{pair.genuine}")
}

test "names each swap once, in order" {
  expect confused("paypa1.com", "paypal.com") == ["1/l"]
  expect confused("g00g1e.com", "google.com") == ["0/o", "1/l"]
  expect confused("p\u{430}ypal.com", "paypal.com") == ["\u{430}/a"]
  expect confused("acme.com", "acme.com").is_empty()
}

test "several characters can stand for one" {
  expect confused("acrne.com", "acme.com") == ["rn/m"]
  expect confused("bam.com", "barn.com") == ["m/rn"]
  expect confused("wv.com", "vw.com") == ["wv/vw"]
  expect confused("acr\u{200b}ne.com", "acme.com") == ["r\u{200b}n/m"]
}

test "an invisible character stands for nothing" {
  expect confused("\u{200b}acme.com\u{ad}", "acme.com") == ["\u{200b}/", "\u{ad}/"]
  expect confused("aq.com", "aq\u{301}.com") == ["/\u{301}"]
}

// The two sides of each row look alike.
table Swap | used: Str  | genuine: Str {
  same_v   | "v"        | "v"
  same_r   | "r"        | "r"
  digit    | "1"        | "l"
  split_m  | "rn"       | "m"
  joined_w | "w"        | "vv"
  split_w  | "vv"       | "w"
  extra    | "\u{200b}" | ""
  missing  | ""         | "\u{301}"
}

test "lookalikes that differ always have a confusion, and each one is real" (swaps: List<Swap>) {
  lookalike = swaps.map(swap => swap.used).join("")
  trusted = swaps.map(swap => swap.genuine).join("")
  found = between(lookalike.char_list(), trusted.char_list())
  expect found.is_empty() == (lookalike == trusted)
  for pair in found {
    expect pair.used != pair.genuine
    expect lookalike.contains(pair.used) and trusted.contains(pair.genuine)
    expect skeleton(pair.used.char_list()) == skeleton(pair.genuine.char_list())
  }
}

test "no confusion is left out" (swaps: List<Swap>) {
  // The hyphens keep one swap from running into the next.
  lookalike = swaps.map(swap => swap.used).join("-")
  trusted = swaps.map(swap => swap.genuine).join("-")
  var expected = List<Text>()
  for swap in swaps {
    if swap.used != swap.genuine { _ = expected.push_unique("{swap.used}/{swap.genuine}") }
  }

  expect confused(lookalike, trusted) == expected
}
