// What decides whether a line is a field, and where a header ends.
table HeaderPiece | text: Str {
  from            | "From"
  colon           | ":"
  line_feed       | "\n"
  field           | "\nTo:"
  carriage        | "\r"
  space           | " "
  dashes          | "--"
  parameter       | ";\na=b"
  content         | "\nContent-"
  mark            | "\u{feff}"
}

test "the parser reads every field of a mended header" (pieces: List<HeaderPiece>) {
  text = stored.header(each("", "To:") + pieces.map(piece => "{piece.text}").join(""))
  unmended = mime.Headers.parse(text)
  var sent = unmended.fields()
  mended = mend(edit sent, text, unmended.raw) else return
  expect mended.fields().map(field => "{field.name}") == sent.map(field => "{field.name}")
  expect text.contains(sent.flat_map(field => field.raw.list()))
}
