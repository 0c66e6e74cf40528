fn is_near(name: Str, contact: Str) -> Bool { NameIndex(["{contact}"]).find(name) == [0] }

test "a near name has the contact's words in any order, among any others" {
  name = each("Lee, Ann", "'Ann Lee'", "Dr Ann B. Lee Jr", "ann_lee", "Ann|Lee", "Ann Lee™")
  expect is_near(name, "Ann Lee")
}

test "part of a name or of a word isn't near" {
  expect not is_near(each("", "Ann", "Ann Ann", "A. Lee", "AnnLee", "Ann Lee2"), "Ann Lee")
}

test "words match if their skeletons do" {
  expect is_near(each("\u{410}nn L33", "Ann Iee", "\u{ff21}nn \u{1d40b}ee"), "Ann Lee")
  expect is_near("YILMAZ", "Yılmaz") and is_near("STRAUSS", "Strauß")
  expect is_near("A\u{3c2}\u{3f2}ounts", "Accounts")
}

test "an accent or an invisible character doesn't end a word" {
  expect is_near(each("A\u{301}nn Lée", "A\u{200b}nn Le\u{ad}e", "Ann\u{3164} Lee"), "Ann Lee")
  expect not is_near("Ann\u{200b}Lee", "Ann Lee")
}

test "case and accents are ignored in any alphabet" {
  expect is_near("ЖУКОВ, ФЕДОР", "Фёдор Жуков")
  expect is_near("ΛΑΜΠΡΟΣ ΔΗΜΑΣ", "Δήμας Λάμπρος")
  expect is_near("שָׂרָה", "שרה")
}

test "a vowel sign is part of its word" {
  expect is_near("शर्मा, राम", "राम शर्मा")
  expect not is_near("मीरा", "राम")
}

test "an initial is left out of either name" {
  initial = each("Q", "m", "W.", "D", "É", "E\u{301}", "\u{200b}X")
  expect is_near("Ann Lee", "Ann {initial} Lee")
  expect is_near("{initial} Accounts", "Accounts")
}

test "a lone digit or another alphabet's letter is a word" {
  word = each("1", "\u{410}", "李", "rn")
  expect not is_near("Ann L. A. M. Lee", "Ann {word} Lee")
  expect is_near("Lee {word} Ann", "Ann {word} Lee")
}

test "a contact with one word is near only a name with no other" {
  contact = each("Accounts", "Accounts Acc0unts", "A. Accounts")
  expect is_near("[Acc0unts]", contact) and is_near("accounts, ACCOUNTS", contact)
  expect not is_near("Accounts Payable", contact)
}

test "nothing is near a contact with no words" {
  expect not is_near(each("", "J. R.", "Ann", "***"), each("J. R.", "***"))
}

test "every contact that fits is found" {
  index = NameIndex(["Ann Lee", "Ann Roe", "Lee, Ann", "Ann", "Ann Lee Roe", "Bob Lee"])
  expect index.find("Roe Lee Ann").sorted() == [0, 1, 2, 4]
}

test "either sigma may end a Greek word" {
  expect is_near(each("Νικοσ Παπασ", "Παπάσ, Νίκοσ"), "Νίκος Παπάς")
  expect is_near("ΠΑΠΑΣ ΝΙΚΟΣ", "Νίκοσ Παπάσ")
  expect is_near("Hug\u{3c3} Lee", "Hugo Lee")
}

test "a word is near itself in capitals, whatever letter it ends with" {
  for code in 128..0x20000 {
    c = Char.of(u32(code)) else continue
    if not unicode.is_lower(c) or not unicode.is_letter(c) { continue }

    first = if unicode.script(c) == :greek { 'λ' } else { c }
    expect is_near("{unicode.upper_char(first)}{unicode.upper_char(c)}", "{first}{c}")
  }
}
