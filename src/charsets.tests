import codec
import ./directory { Contact, Directory }
import ./mail
import ./report { describe, warning }
import ./samples { described, findings, sample_office, spelled, warned }

// A Content-Type field, whose charset is used for a From field that isn't UTF-8.
pub table ContentType | field: Str {
  missing             | ""
  unnamed             | "Content-Type: text/plain\n"
  unknown             | "Content-Type: text/plain; charset=x-nonesuch\n"
  not_one             | "Content-Type: text/plain; charset=\"cp1251; a=b\"\n"
  ascii               | "Content-Type: text/plain; charset=us-ascii\n"
  utf8                | "Content-Type: text/plain; charset=utf-8\n"
  utf16               | "Content-Type: text/plain; charset=utf-16\n"
  latin               | "Content-Type: text/plain; charset=iso-8859-1\n"
  cyrillic            | "Content-Type: text/plain; charset=\"Windows-1251\"\n"
  russian             | "Content-Type: text/plain; charset=koi8-r\n"
  japanese            | "Content-Type: text/plain; charset=shift_jis\n"
  chinese             | "Content-Type: text/plain; charset=gbk\n"
}

test "a name in the Content-Type's charset is read, and casts no doubt" {
  (charset, written, name) = each(
    ("iso-8859-1", concat(["Jos", [0xe9]]), "José"),
    ("shift_jis", concat(["\"", [0x90, 0x5c, 0x95, 0x5c], "\""]), "申表"),
    ("iso-2022-jp", concat(["\u{1b}$B;3ED\u{1b}(B"]), "山田"),
  )
  message =
    mail.read(concat(["From: ", written, " <x@y>\nContent-Type: text/plain; charset={charset}\n"]))
  expect spelled(message.senders).first() == "{name}/x@y"
  expect message.flaw is none
}

test "a byte that isn't UTF-8 doesn't garble the sender" {
  header = concat(["From: José <x@\u{430}cme> (", [0xff], ")\n", ContentType.latin.field])
  expect spelled(mail.read(header).senders).has("José/x@\u{430}cme")
}

test "doubts an address that isn't UTF-8" {
  expect mail.read(concat(["From: x@acm", [0xe9], "\n"])).flaw == :bad_address
}

test "a comment that's read in two charsets is checked in both, as one sender" {
  header = concat(["From: Ann Lee (Caf", [0xe9], ") <x@y>\n{ContentType.russian.field}"])
  expect mail.read(header).senders.map(sender => sender.names())
    == [["Ann Lee (CafИ)", "Ann Lee (Café)", "Ann Lee"]]
}

test "a name that's listed for its bytes keeps its Reason, and is shown once" {
  charset = each(ContentType.missing, :unknown, :ascii, :utf8, :utf16, :japanese)
  header = concat(["From: Jos", [0xe9], " <x@y>\n{charset.field}"])
  expect findings(header)
    == ["  From: José <x@y>", "  Reason: borrows the name of the contact José"]
  expect warned(header) is not none
}

test "a sender who only shows in the charset is read, even if the field has an invalid byte" {
  // In UTF-8 there's one comment. In Shift_JIS, a backslash after 0x95 is part of a character.
  value = concat(["ann@acme.example (", [0x95], `\), `, [0xff], " <x@y> (", [0x95], `\\))`])
  expect warned(concat(["From: ", value, "\n{ContentType.japanese.field}"])) is not none
}

type HighByte = u8 where it >= 128

test "no bytes or charset beside a forgery hide it" (bytes: List<HighByte>, kind: ContentType) {
  (before, after) = each(
    ("José <x@y.example> (", ")"),
    ("José <x", "@y.example>"),
    ("", " <x@\u{430}cme.example>"),
    ("x@\u{430}cme.example (", ")"),
  )
  message = concat(["From: {before}", bytes.map(byte => u8(byte)), "{after}\n{kind.field}"])
  expect described(message) is not none
}

test "an address that isn't UTF-8 is never clean" (bytes: List<HighByte>, kind: ContentType) {
  (before, after) = each(("x", "@y.example"), ("x@y", ".example"))
  address = concat([before, bytes.map(byte => u8(byte)), after])
  if address.utf8() is not none { return }
  expect warned(concat(["From: ", address, "\n{kind.field}"])) is not none
}

// Each column after the bytes has what they spell in one charset, or none if they aren't valid in
// it.
table RawWord | hex: Str | utf8: Str? | latin: Str? | cyrillic: Str? | russian: Str?
    | japanese: Str? | chinese: Str? {
  ascii      | "41"   | "A"  | "A"       | "A"  | "A"  | "A"  | "A"
  everywhere | "c3a9" | "é"  | "Ã©"      | "Г©" | "ц╘" | "ﾃｩ" | "茅"
  valid_utf8 | "c498" | "Ę"  | "Ä˜"      | none | "д≤" | none | "臉"
  not_utf8   | "c8c2" | none | "ÈÂ"      | "ИВ" | "хб" | "ﾈﾂ" | "嚷"
  one_byte   | "ff"   | none | "ÿ"       | "я"  | "Ъ"  | none | none
  two_bytes  | "98a0" | none | "˜\u{a0}" | none | "≤═" | "丐" | "槧"
  lead_byte  | "98"   | none | "˜"       | none | "≤"  | none | none
}

type RawName = List<RawWord> where it.size <= 3

fn raw_bytes(name: [RawWord]) -> List<u8> {
  name.flat_map(word => concat([codec.from_hex(word.hex) else panic("it's hex"), " "])) + ['Z']
}

// Returns the name as UTF-8, or else in the charset, or none if it's valid in neither.
fn decoded_name(name: [RawWord], charset: ContentType) -> Text? {
  is_utf8 = name.all(word => word.utf8 is not none)
  var text = ""
  for word in name {
    letters = match charset {
      _ if is_utf8 => word.utf8
      :latin => word.latin
      :cyrillic => word.cyrillic
      :russian => word.russian
      :japanese => word.japanese
      :chinese => word.chinese
      else => none
    }

    text.add("{try letters} ")
  }

  text + "Z"
}

test "a stranger's unencoded name is checked if it can be decoded, and is listed if not" (
  name: RawName,
  beside: RawName,
  charset: ContentType,
) {
  decoded = decoded_name(name, charset)
  listed: List<Text> = if decoded is some(text) { [text, "({text})"] } else { [] }
  named = listed.map(text => Contact { name: text, addresses: [], verified_alternates: [] })
  office = Directory(sample_office().contacts + named, [])

  // Whatever is beside the name, it's no stranger's.
  (own, other) = (raw_bytes(name), raw_bytes(beside))
  values = [
    concat([own, " <x@y>"]),
    concat(["\"", own, "\" <x@y> (", other, ")"]),
    concat([other, " <ann@acme.example>, x@y (", own, ")"]),
    concat(["(", own, ") <x@y>, ann@acme.example (", other, ")"]),
  ]
  (field, doubt) = each(
    ("From", "a sender's name can't be decoded"),
    ("From: a@b\nReply-To", "its Reply-To field is doubtful"),
  )
  for value in values {
    message = mail.read(concat(["{field}: ", value, "\n{charset.field}\n"]))
    if decoded is none {
      expect warning(1, message, office) == "check message 1 by hand, as {doubt}: (no subject)"
    } else {
      expect warning(1, message, office) is none and describe(1, message, office) is not none
    }
  }
}
