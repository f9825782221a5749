// A log line's pattern is the line with its numbers and identifiers blanked out. Lines that have
// the same pattern are one lot.
import ./addresses
import ./characters { ascii_word_bytes }
import ./escapes
import ./field_values
import ./identifiers
import ./markers { blank }
import ./padding

pub fn pattern_of(line: Str) -> Text {
  // This leaves no tab or newline in the line, so it has to come first. Later passes use those as
  // markers: newlines around an escape, and a tab in place of an IP or MAC address.
  evenly_spaced = line.bytes.words().list().join(" ")
  unescaped = escapes.resolved(evenly_spaced)
  in_ascii_units = identifiers.with_ascii_units(unescaped)
  marked = addresses.marked(in_ascii_units)

  // Each tab has now become a blank, or a part of one, so only the newlines are left to remove.
  blanked = with_blanks(marked)
  blanked.replace(markers.divider, "").utf8_lossy()
}

fn with_blanks(line: [u8]) -> List<u8> {
  var pattern = List<u8>(), at = 0
  while at < line.size {
    rest = line[at..]
    if value_size(pattern, rest) is some(size) {
      add_blank(edit pattern, rest)
      at += size
    } else if padding.follows_number(pattern, line, at) {
      at += 1
    } else {
      size = max(1, rest.skip(0, ascii_word_bytes))
      pattern.extend(rest[..size])
      at += size
    }
  }

  pattern
}

// Returns the size of what has to be blanked at the start of `rest`, if anything does. `before` is
// the pattern so far.
fn value_size(before: [u8], rest: [u8]) -> Int? {
  field_values.size_of_next(before, rest)
    else padding.size_of_padded_value(before, rest)
    else addresses.size_of_next(rest)
    else identifiers.size_of_next(before, rest)
}

// What a value, or a part of one, may begin with. Since ::80 is an address, ::54321 has to be one
// value too.
const openers: [Str] = ["-", "+", ".", "::"]

// What else holds the parts of one value together, as in a time or 1,200.
const joiners: [Str] = ["", ",", ":", "_"]

// Neither the number of a value's parts, its sign nor its padding makes a line different. `rest`
// begins with the value.
fn add_blank(edit pattern: List<u8>, rest: [u8]) {
  while opener_size(pattern) is some(size) { pattern.truncate(pattern.size - size) }
  for joiner in joiners {
    if pattern.ends_with("{blank}{joiner}") { return pattern.truncate(pattern.size - joiner.size) }
  }

  padding.even_out_before_number(edit pattern, rest)
  pattern.extend(blank)
}

// A hyphen straight after a word, as in worker-7, isn't a sign, and an ellipsis isn't a point.
fn opener_size(pattern: [u8]) -> Int? {
  opener = try openers.first_where(it => pattern.ends_with(it))
  head = pattern[..pattern.size - opener.size]
  follows_word = head.last() is some(byte) and ascii_word_bytes.has(byte)
  if follows_word or pattern.ends_with("..") { none } else { opener.size }
}
