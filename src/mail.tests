fn mail_from(value: Str) -> Mail { read("From: {value}\nSubject: Hello\n\nBody\n") }

fn Mail.listed(self) -> List<Text> {
  @senders.map(sender => "{sender.name}/{sender.address?.text() else "?"}")
}

test "reads the name in each of its forms" {
  mail = mail_from(
    each(
      "Ann Lee <x@y.example>",
      `"Ann Lee" <X@Y.example>`,
      "Ann Lee\r\n <x@y.example> (a comment)",
      "=?utf-8?B?QW5uIExlZQ==?= <x@y.example>",
      "=?iso-8859-1?Q?Ann_?= =?utf-8?Q?Lee?= <x@y.example>",
      "x@y.example (Ann Lee)",
      "<x@y.example> (=?utf-8?Q?Ann_Lee?=)",
    )
  )
  expect mail.listed() == ["Ann Lee/x@y.example"]
  expect mail.doubt is none
}

test "decodes other charsets, the subject and the date" {
  mail = read(
    "from: =?koi8-r?B?6dfBzg==?= <x@y.example>\r\n"
      + "Subject: =?utf-8?Q?caf=C3=A9?=\r\nDate: Tue, 5 Jan 2027 09:00:00 +0000\r\n\r\n"
  )
  expect mail.listed() == ["Иван/x@y.example"]
  expect mail.subject == "café"
  expect mail.date == "Tue, 5 Jan 2027 09:00:00 +0000"
}

test "an address inside a name or a comment isn't the sender's" {
  quoted = mail_from(`"Ann \" <ann@acme.example>" <x@y.example> (a (b) <ann@acme.example>)`)
  expect quoted.listed() == [`Ann " <ann@acme.example>/x@y.example`]
  expect quoted.doubt is none
}

test "returns every sender of every From field, and none from the body" {
  mail = read("From: A <a@x>, B <b@x>\nFrom: c@x\n\nFrom: d@x\n")
  expect mail.listed() == ["A/a@x", "B/b@x", "/c@x"]
  expect mail.doubt is none
}

test "doubts a message with no sender" {
  expect read(each("", "Subject: Hello\n\n", "From:\n\n", "\nFrom: a@x\n")).doubt == :no_sender
}

test "doubts a field that mail programs could read differently" {
  value = each(
    "Ann Lee <x@y.example",
    "Ann Lee <x@y.example> <ann@acme.example>",
    "Ann Lee <x@y.example> junk",
    `Ann Lee <x@y.example> "junk"`,
    "Ann Lee <<x@y.example>",
    "Ann Lee> <x@y.example>",
    `"Ann Lee <x@y.example>`,
    `x@y.example (Ann Lee\`,
  )
  expect mail_from(value).doubt == :malformed
  expect mail_from(each("Ann Lee: x@y.example;", "Ann Lee:;")).doubt == :group
}

test "doubts an address that can't be read, and keeps the name beside it" {
  value = each("Ann Lee", "Ann Lee x@y.example", "Ann Lee, <x@y.example>", "x@y.example junk")
  expect mail_from(value).doubt == :bad_address
  expect mail_from("Ann Lee <>").listed() == ["Ann Lee/?"]
}
