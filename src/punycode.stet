// The xn-- form in which DNS holds a name that isn't ASCII, as RFC 3492 defines it.

const digit_values = "abcdefghijklmnopqrstuvwxyz0123456789"

// These limits come from DNS and from the RFC.
const max_label_size = 63
const max_delta = 1 << 32

// Decodes one lowercase label of a host name. Returns none unless it's a valid xn-- label.
pub fn decode(label: Str) -> Text? {
  if label.size > max_label_size or not label.is_ascii() { return none }
  code = try label.strip_prefix("xn--")
  (before, after) = code.cut_last('-')
  digits = after else before
  if digits.is_empty() { return none }

  // Each number in the digits says how far it is to the next character to insert, counting every
  // position for every code point.
  var chars = if after is none { List<Char>() } else { before.char_list() }
  var point = 128, position = 0, bias = 72, at = 0
  while at < digits.size {
    is_first = at == 0
    delta = try read_number(digits, edit at, bias)
    places = chars.size + 1
    bias = next_bias(delta, places, is_first)
    point += (position + delta) / places
    position = (position + delta) % places
    chars.insert(position, try Char.of(try u32.of(point)))
    position += 1
  }

  chars.map(char => "{char}").join("")
}

// A number ends at the first digit that's below its threshold.
fn read_number(digits: Str, edit at: Int, bias: Int) -> Int? {
  var number = 0, weight = 1, level = 36
  loop {
    digit = try digit_values.bytes.find(try digits.get(at))
    at += 1
    number += digit * weight
    if number > max_delta { return none }

    threshold = (level - bias).clamp(1, 26)
    if digit < threshold { return number }
    weight *= 36 - threshold
    level += 36
  }
}

// The constants are those of the RFC's section 6.1.
fn next_bias(delta: Int, places: Int, is_first: Bool) -> Int {
  var scaled = delta / (if is_first { 700 } else { 2 }), level = 0
  scaled += scaled / places
  while scaled > 455 {
    scaled /= 35
    level += 36
  }

  level + 36 * scaled / (scaled + 38)
}
