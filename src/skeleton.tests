fn look_alike(a: Str, b: Str) -> Bool { skeleton(a.char_list()) == skeleton(b.char_list()) }

test "a digit passes for a letter" {
  expect look_alike("paypa1.com", "paypal.com")
  expect look_alike("m1cr0s0ft.com", "microsoft.com")
  expect look_alike("0123456789", "olzeasbtbg")
}

test "letters pass for other letters" {
  expect look_alike("paypaI.com", "paypal.com")
  expect look_alike("acrne.example", "acme.example")
  expect look_alike("vvidgets.example", "widgets.example")
  expect look_alike("clrive.example", "drive.example")
}

test "letters of other scripts pass for Latin ones" {
  expect look_alike("\u{430}\u{440}\u{440}\u{4cf}\u{435}.com", "apple.com")
  expect look_alike("\u{410}\u{421}\u{41c}\u{415}.example", "acme.example")
  expect look_alike("g\u{3bf}\u{585}gle.com", "google.com")
  expect look_alike("a\u{3f2}me.example", "acme.example")
}

test "accents, styles and invisible characters are overlooked" {
  expect look_alike("acm\u{e9}.example", "acme.example")
  expect look_alike("acme\u{323}\u{301}.example", "acme.example")
  expect look_alike("acm\u{451}.example", "acme.example")
  expect look_alike("\u{ff41}\u{1d402}me\u{3002}example", "acme.example")
  expect look_alike("ac\u{200b}m\u{ad}e.example", "acme.example")
}

test "domains that a reader can tell apart keep different skeletons" {
  expect not look_alike("acme.example", "acne.example")
  expect not look_alike("acme.com", "acme.co")
  expect not look_alike("ac-me.example", "acme.example")
  expect not look_alike("acme\u{436}.example", "acme.example")
  expect not look_alike("\u{4e2d}.example", "\u{6587}.example")
}

test "each listed lookalike has the shape of the ASCII in its row" {
  for (letters, imitations) in lookalike_rows {
    for c in imitations.replace(" ", "").chars {
      expect Int(c) >= 128 and look_alike("{c}", letters)
    }
  }
}
