// Reads JSON's escapes, which would otherwise pass for parts of the words and values around them.
// A backslash begins one only inside double quotes, since elsewhere it may be a name's, as in
// CORP\tom.
import ./markers { divider }

// Returns the line with its character in place of each \u escape, and with dividers around each
// escape that stands for spacing.
pub fn resolved(line: [u8]) -> List<u8> {
  var output = List<u8>(), at = 0, is_quoted = false
  while at < line.size {
    rest = line[at..]
    if is_quoted and coded_text(rest) is some((text, size)) {
      for character in text.chars { add_coded(edit output, character) }
      at += size
    } else if is_quoted and rest is ['\\', 'b' | 'f' | 'n' | 'r' | 't', ..] {
      output.extend(concat([divider, rest[..2], divider]))
      at += 2
    } else {
      size = if rest is ['\\', '\\' | '"', ..] and is_quoted { 2 } else { 1 }
      if rest[0] == '"' { is_quoted = not is_quoted }
      output.extend(rest[..size])
      at += size
    }
  }

  output
}

const code_size = `\u0000`.size

// Reads a whole run of \u escapes, since one character may take two. Returns its size too.
fn coded_text(rest: [u8]) -> (Text, Int)? {
  var units = List<u16>()
  while code_at(rest, units.size * code_size) is some(unit) { units.push(unit) }
  if units.is_empty() { none } else { (Text.from_utf16(units), units.size * code_size) }
}

fn code_at(bytes: [u8], at: Int) -> u16? {
  digits = try bytes.slice(at, at + code_size)?.strip_prefix(`\u`)
  u16(try digits.parse_digits(16))
}

// A quote or a backslash has to stay escaped, or it could end its string. So does a control
// character that isn't spacing, since a pattern couldn't show it.
fn add_coded(edit output: List<u8>, character: Char) {
  output.extend(match character {
    '"' | '\\' => "\\{character}"
    '\t'..='\r' => " "
    '\0'..='\u{1f}' => divider + `\u` + u32(character).hex(4) + divider
    else => "{character}"
  })
}
