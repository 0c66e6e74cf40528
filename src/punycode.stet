// Decodes Punycode (RFC 3492), in which mail carries a domain label that isn't ASCII.

const base = 36
const min_threshold = 1
const max_threshold = 26
const skew = 38
const first_damping = 700
const initial_bias = 72
const initial_code = 128

// Decodes the part of a lowercase label that follows "xn--". Returns none if it's malformed.
pub fn decode(encoded: Str) -> List<Char>? {
  (plain, digits) = match encoded.cut_last('-') {
    (before, some(after)) if not before.is_empty() => (before, after)
    else => ("", encoded)
  }

  if not plain.is_ascii() { return none }

  var decoded = plain.char_list(), unread = digits.bytes[..]
  var code = initial_code, position = 0, bias = initial_bias
  while not unread.is_empty() {
    // One number says both how far the next character is above the last, and where it goes.
    (delta, size) = try read_number(unread, bias)
    slots = decoded.size + 1
    bias = adapted_bias(delta, slots, is_first: unread.size == digits.size)
    code += (position + delta) / slots
    position = (position + delta) % slots
    decoded.insert(position, try Char.of(try u32.of(code)))
    position += 1
    unread = unread[size..]
  }

  decoded
}

// Returns the variable-length number at the start of `digits`, and how many digits it has.
fn read_number(digits: [u8], bias: Size) -> (u32, Size)? {
  claim if result is some((_, size)) { 1 <= size <= digits.size }

  var number: u32 = 0, weight: u32 = 1
  for at, byte in digits {
    digit = try digit_value(byte)
    number = try u32.of(Int(number) + digit * Int(weight))
    threshold = (base * (at + 1) - bias).clamp(min_threshold, max_threshold)
    if digit < threshold { return (number, at + 1) }
    weight = try u32.of(Int(weight) * (base - threshold))
  }

  none
}

fn digit_value(byte: u8) -> Int? {
  match byte {
    'a'..='z' => Int(byte - 'a')
    '0'..='9' => Int(byte - '0') + 26
    else => none
  }
}

// This is `adapt`, in section 6.1 of the RFC.
fn adapted_bias(delta: u32, slots: Int, is_first: Bool) -> Size {
  require slots > 0

  var scaled = Int(delta) / if is_first { first_damping } else { 2 }
  scaled += scaled / slots

  var bias = 0
  while scaled > (base - min_threshold) * max_threshold / 2 {
    scaled /= base - min_threshold
    bias += base
  }

  bias + (base - min_threshold + 1) * scaled / (scaled + skew)
}
