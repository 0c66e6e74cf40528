// Reduces a domain to its skeleton, which is the same for domains that a reader could confuse.
import unicode

pub fn skeleton(domain: [Char]) -> List<Char> {
  claim result == domain.flat_map(c => shape(c))
  claim every c in result { is_reduced(c) }
  claim if domain.all(c => is_reduced(c)) { result == domain }

  var reduced = List<Char>()
  for c in domain { reduced.extend(shape(c)) }

  reduced
}

// A domain is in lowercase and in one normal form already, but other text isn't. `shape` alone
// can't tell that a capital sigma ends a word, or put marks in order.
pub fn text_skeleton(text: Str) -> List<Char> {
  skeleton(unicode.lower(unicode.nfd(text)).char_list())
}

pub proof fn skeleton_is_idempotent(domain: [Char]) {
  claim skeleton(skeleton(domain)) == skeleton(domain)
}

// Whether reducing leaves this character as it is.
spec fn is_reduced(c: Char) -> Bool {
  if Int(c) < 128 { c == c.lower_ascii() and ascii_shape(c) == [c] } else { reading(c) is none }
}

// Returns a character's part of a skeleton, which is empty if it's invisible or an accent.
pub fn shape(c: Char) -> List<Char> {
  claim every part in result { is_reduced(part) }
  claim if is_reduced(c) { result == [c] }

  if Int(c) < 128 { return ascii_shape(c.lower_ascii()) }
  parts = reading(c) else return [c]
  parts.flat_map(part => if Int(part) < 128 { ascii_shape(part.lower_ascii()) } else { [part] })
}

// The letter i joins l and 1, since a capital I looks like l, and a domain's case doesn't count.
table ascii_shape(c: Char) -> List<Char> {
  '0'               => ['o']
  '1' or 'i' or '|' => ['l']
  '2'               => ['z']
  '3'               => ['e']
  '4'               => ['a']
  '5'               => ['s']
  '6' or '8'        => ['b']
  '7'               => ['t']
  '9'               => ['g']
  'd'               => ['c', 'l']
  'm'               => ['r', 'n']
  'w'               => ['v', 'v']
  else              => [c]
}

// Returns the characters that a reader could take `c` for, or none if it stands for itself. That's
// also the answer if one of them could be reduced further, which the tests show never happens.
fn reading(c: Char) -> List<Char>? {
  claim if result is some(parts) {
    every part in parts { Int(part) < 128 or plain_form(part) == [part] }
  }

  claim if plain_form(c) == [c] { result is none }

  parts = plain_form(c)
  if parts == [c] { return none }
  if parts.all(part => Int(part) < 128 or plain_form(part) == [part]) { parts } else { none }
}

// Returns `c` without its case, accents and style, and with ASCII for each listed lookalike.
fn plain_form(c: Char) -> List<Char> {
  // This comes before decomposing, which would turn the c-shaped sigma into an ordinary one.
  if lookalikes.get(unicode.lower_char(c)) is some(letters) { return letters }

  var plain = List<Char>()
  for part in unicode.lower_simple(unicode.nfkd("{c}")).chars {
    if is_overlooked(part) { continue }

    // Some letters have several lowercase forms, which folding joins.
    folded = unicode.fold_char(part)
    if (lookalikes.get(part) else lookalikes.get(folded)) is some(letters) {
      plain.extend(letters)
    } else {
      plain.push(folded)
    }
  }

  plain
}

fn is_overlooked(c: Char) -> Bool {
  unicode.is_default_ignorable(c) or unicode.category(c) is :nonspacing_mark | :enclosing_mark
}

// Each row has some ASCII, and the characters that pass for it: first Cyrillic, then Greek, then
// Armenian, and last unusual Latin letters and punctuation. Capitals, accented letters and styles
// such as fullwidth aren't listed, since `plain_form` reduces them to these or to ASCII.
const lookalike_rows: List<(Text, Text)> = [
  ("a", "а α ɑᴀ"),
  ("b", "вьъб β ʙƅƀɓ"),
  ("c", "с ϲς ᴄƈȼ"),
  ("d", "ԁ ᴅđɗɖð"),
  ("e", "еєҽ ε ᴇɛɇ"),
  ("f", "ғ ϝ ք ꜰƒ"),
  ("g", "ԍ ց ɡɢǥɠ"),
  ("h", "һнћ հ ʜħɦ"),
  ("i", "і ι ıɩɪɨ"),
  ("j", "ј ϳ յ ȷᴊɉ"),
  ("k", "кқ κ ᴋĸƙ"),
  ("l", "ӏ ʟłƚɫɭǀ"),
  ("m", "м ᴍɱ"),
  ("n", "п η ոռ ɴŋɲƞ"),
  ("o", "оө οσ օ ᴏøɵ"),
  ("p", "р ρ ᴘƥþ"),
  ("q", "ԛ գզ ꞯɋ"),
  ("r", "г ʀɍɽɾ"),
  ("s", "ѕ ꜱʂ"),
  ("t", "т τ ᴛŧƭʈ"),
  ("u", "и υμ ս ᴜʋʉ"),
  ("v", "ѵ ν ᴠ"),
  ("w", "ԝѡш ω ա ᴡɯ"),
  ("x", "хҳ χ ×"),
  ("y", "уү γ ʏɣƴɏ"),
  ("z", "ᴢƶȥʐ"),
  ("3", "зӡ ʒȝ"),
  ("ae", "ӕ æ"),
  ("oe", "œ"),
  ("ss", "ß"),
  ("-", "‐‒–—−"),
  (".", "。"),
]

const lookalikes: Map<Char, List<Char>> = index_lookalikes()

fn index_lookalikes() -> Map<Char, List<Char>> {
  var index = Map<Char, List<Char>>()
  for (letters, imitations) in lookalike_rows {
    for c in imitations.chars {
      if c != ' ' { index[c] = letters.char_list() }
    }
  }

  index
}
