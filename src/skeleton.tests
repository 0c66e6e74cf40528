fn look_alike(a: Str, b: Str) -> Bool { skeleton(a.char_list()) == skeleton(b.char_list()) }

test "a digit passes for a letter" {
  expect look_alike("paypa1.com", "paypal.com")
  expect look_alike("m1cr0s0ft.com", "microsoft.com")
  expect look_alike("0123456789", "olzeasbtbg")
}

test "letters pass for other letters" {
  expect look_alike("paypaI.com", "paypal.com")
  expect look_alike("acrne.example", "acme.example")
  expect look_alike("vvidgets.example", "widgets.example")
  expect look_alike("clrive.example", "drive.example")
}

test "letters of other scripts pass for Latin ones" {
  expect look_alike("\u{430}\u{440}\u{440}\u{4cf}\u{435}.com", "apple.com")
  expect look_alike("\u{410}\u{421}\u{41c}\u{415}.example", "acme.example")
  expect look_alike("g\u{3bf}\u{585}gle.com", "google.com")
  expect look_alike("a\u{3f2}me.example", "acme.example")
}

test "accents, styles and invisible characters are overlooked" {
  expect look_alike("acm\u{e9}.example", "acme.example")
  expect look_alike("acme\u{323}\u{301}.example", "acme.example")
  expect look_alike("acm\u{451}.example", "acme.example")
  expect look_alike("\u{ff41}\u{1d402}me\u{3002}example", "acme.example")
  expect look_alike("ac\u{200b}m\u{ad}e.example", "acme.example")
}

test "domains that a reader can tell apart keep different skeletons" {
  expect not look_alike("acme.example", "acne.example")
  expect not look_alike("acme.com", "acme.co")
  expect not look_alike("ac-me.example", "acme.example")
  expect not look_alike("acme\u{436}.example", "acme.example")
  expect not look_alike("\u{4e2d}.example", "\u{6587}.example")
}

test "each listed lookalike has the shape of the ASCII in its row" {
  for (letters, imitations) in lookalike_rows {
    for c in imitations.replace(" ", "").chars {
      expect Int(c) >= 128 and look_alike("{c}", letters)
    }
  }
}

// This is kept apart from `lookalike_rows`, so that an entry can't be lost there unnoticed. It uses
// code points, since a Latin letter that was typed in place of its twin would look no different.
const expected_lookalikes: List<(Text, List<u32>)> = [
  ("a", [0x430, 0x3b1, 0x251, 0x1d00]),
  ("b", [0x432, 0x44c, 0x44a, 0x431, 0x3b2, 0x299, 0x185, 0x180, 0x253]),
  ("c", [0x441, 0x3f2, 0x3c2, 0x1d04, 0x188, 0x23c]),
  ("d", [0x501, 0x1d05, 0x111, 0x257, 0x256, 0xf0]),
  ("e", [0x435, 0x454, 0x4bd, 0x3b5, 0x1d07, 0x25b, 0x247]),
  ("f", [0x493, 0x3dd, 0x584, 0xa730, 0x192]),
  ("g", [0x50d, 0x581, 0x261, 0x262, 0x1e5, 0x260]),
  ("h", [0x4bb, 0x43d, 0x45b, 0x570, 0x29c, 0x127, 0x266]),
  ("i", [0x456, 0x3b9, 0x131, 0x269, 0x26a, 0x268]),
  ("j", [0x458, 0x3f3, 0x575, 0x237, 0x1d0a, 0x249]),
  ("k", [0x43a, 0x49b, 0x3ba, 0x1d0b, 0x138, 0x199]),
  ("l", [0x4cf, 0x29f, 0x142, 0x19a, 0x26b, 0x26d, 0x1c0]),
  ("m", [0x43c, 0x1d0d, 0x271]),
  ("n", [0x43f, 0x3b7, 0x578, 0x57c, 0x274, 0x14b, 0x272, 0x19e]),
  ("o", [0x43e, 0x4e9, 0x3bf, 0x3c3, 0x585, 0x1d0f, 0xf8, 0x275]),
  ("p", [0x440, 0x3c1, 0x1d18, 0x1a5, 0xfe]),
  ("q", [0x51b, 0x563, 0x566, 0xa7af, 0x24b]),
  ("r", [0x433, 0x280, 0x24d, 0x27d, 0x27e]),
  ("s", [0x455, 0xa731, 0x282]),
  ("t", [0x442, 0x3c4, 0x1d1b, 0x167, 0x1ad, 0x288]),
  ("u", [0x438, 0x3c5, 0x3bc, 0x57d, 0x1d1c, 0x28b, 0x289]),
  ("v", [0x475, 0x3bd, 0x1d20]),
  ("w", [0x51d, 0x461, 0x448, 0x3c9, 0x561, 0x1d21, 0x26f]),
  ("x", [0x445, 0x4b3, 0x3c7, 0xd7]),
  ("y", [0x443, 0x4af, 0x3b3, 0x28f, 0x263, 0x1b4, 0x24f]),
  ("z", [0x1d22, 0x1b6, 0x225, 0x290]),
  ("3", [0x437, 0x4e1, 0x292, 0x21d]),
  ("ae", [0x4d5, 0xe6]),
  ("oe", [0x153]),
  ("ss", [0xdf]),
  ("-", [0x2010, 0x2012, 0x2013, 0x2014, 0x2212]),
  (".", [0x3002]),
]

fn char_at(code: u32) -> Char { Char.of(code) else panic("not a character") }

test "each expected lookalike passes for its ASCII" {
  for (letters, codes) in expected_lookalikes {
    for code in codes { expect look_alike("{char_at(code)}", letters) }
  }
}

test "no other character is listed" {
  expected = Set.of(expected_lookalikes.flat_map(((_, codes)) => codes.map(code => char_at(code))))
  expect Set.of(lookalikes.keys()) == expected
}

test "two ASCII characters look alike only if they're in the same group" {
  groups = ["o0", "il1|", "z2", "e3", "a4", "s5", "b68", "t7", "g9"]
  for first in u8(0)..128 {
    for second in u8(0)..128 {
      (a, b) = (first.lower_ascii(), second.lower_ascii())
      is_alike = a == b or groups.any(group => group.has(a) and group.has(b))
      expect look_alike("{Char(first)}", "{Char(second)}") == is_alike
    }
  }
}

test "an enclosing mark is overlooked, but a part of a character that isn't ASCII is kept" {
  expect look_alike("acme\u{20dd}", "acme")
  expect skeleton(['\u{bd}']) == ['l', '\u{2044}', 'z']  // ½ is 1, a fraction slash and 2.
}

// The other forms come from Unicode's tables, so this doesn't depend on which scripts were thought
// of.
test "every character looks like itself in another case, with no accent and with no style" {
  for code in 0..=0x10ffff {
    c = Char.of(u32(code)) else continue
    if unicode.category(c) is :unassigned | :private_use { continue }

    expect (reading(c) else [c]) == plain_form(c)

    unaccented = unicode.nfd("{c}").char_list().filter(part => not is_accent(part))
    expect look_alike("{c}", Text.from_chars(unaccented))
    expect look_alike("{c}", "{c}\u{308}\u{200b}")

    // The c-shaped sigmas pass for c, and the others for o. U+0345 is an accent whose capital
    // isn't.
    if c is not 'ϲ' | 'Ϲ' { expect look_alike("{c}", unicode.nfkc("{c}")) }
    if c is not 'ς' | '\u{345}' {
      expect look_alike("{c}", "{unicode.lower_char(c)}")
      expect look_alike("{c}", "{unicode.upper_char(c)}")
    }
  }
}

fn is_accent(c: Char) -> Bool { unicode.category(c) == :nonspacing_mark }

test "letters that are apart in their own script stay apart" {
  letters = "жыэюяцчщδζθλξφψաբդابتثאבגकखगกขคアイウあいう가각나山田".char_list()
  expect Set.of(letters.map(c => skeleton([c]))).size == letters.size
}
