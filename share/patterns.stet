// A log line's pattern is the line with its numbers and identifiers blanked out. Lines that have
// the same pattern are one lot.
import ./addresses

pub const blank = "<*>"

const word_bytes = ascii_set_where(c => c is 'a'..='z' | 'A'..='Z' | '0'..='9')
const hex_letters = ascii_set("abcdefABCDEF")
const pod_letters = ascii_set("bcdfghjklmnpqrstvwxz")

const micro: Char = '\u{b5}'
const mu: Char = '\u{3bc}'

const email_bytes = ascii_set_where(c => {
  word_bytes.has(c) or c is '.' | '_' | '-' | '+' or c == addresses.mark
})

const value_ends = ascii_set(" \"',;&)]}")

// What comes between a field's name and its value, in logfmt and in JSON.
const assignments: [Str] = ["=", "=\"", "='", "\":\"", "\": \""]

// The fields whose value names someone or something, even if it has no digits.
const naming_fields: [Str] = [
  "id", "uid", "uuid", "user", "username", "account", "tenant", "customer", "session", "token",
  "trace", "span", "host", "pod",
]

// What holds the parts of one value together, as in a date, an IP address or 1,200.
const joiners: [Str] = [".", ",", ":", "::", "-", "+", "_"]

// What a value may begin with, unless that comes straight after a word, as in worker-7. Since ::80
// is an address, ::54321 has to be one value too.
const signs: [Str] = ["-", "+", "::"]

pub fn pattern_of(line: Str) -> Text {
  bytes = addresses.marked(line.bytes.words().list().join(" "))
  var pattern = List<u8>(), at = 0
  while at < bytes.size {
    rest = bytes[at..]
    if variable_size(pattern, rest) is some(size) {
      add_blank(edit pattern)
      at += size
    } else {
      size = max(1, rest.skip(0, word_bytes))
      pattern.extend(rest[..size])
      at += size
    }
  }

  pattern.utf8_lossy()
}

// Returns the size of the number or identifier that `rest` begins with, if it begins with one.
// `before` is the pattern so far.
fn variable_size(before: [u8], rest: [u8]) -> Int? {
  value_size = rest.find_in(value_ends) else rest.size
  if value_size > 0 and ends_with_naming_field(before) { return value_size }

  word = rest[..rest.skip(0, word_bytes)]
  is_address = rest.first() == addresses.mark
  if word.is_empty() and not is_address { return none }
  if email_size(rest) is some(size) { return size }
  if is_address { return 1 }
  if word.any(byte => byte.is_digit()) { return number_size(rest) }
  if is_long_hex(word) or continues_identifier(before, word) { word.size } else { none }
}

// A unit may have the micro sign or the Greek letter mu in it. Any other letter outside ASCII ends
// the number, since some languages put no space before the next word.
fn number_size(rest: [u8]) -> Int {
  var size = rest.skip(0, word_bytes)
  while rest.decode_char(size) is some((letter, width)) and (letter == micro or letter == mu) {
    begins_greek_word = letter == mu and rest.decode_char(size + width) is some(('ά'..='ώ', _))
    if begins_greek_word { break }
    size = rest.skip(size + width, word_bytes)
  }

  size
}

fn is_long_hex(word: [u8]) -> Bool { word.size >= 8 and is_all(word, hex_letters) }

// One group of a UUID or a device's id, or the end of a pod's name, may happen to have no digits.
fn continues_identifier(before: [u8], word: [u8]) -> Bool {
  is_joined = before.ends_with("{blank}-") or before.ends_with("{blank}:")
  is_hex_group = word.size == 4 and is_all(word, hex_letters)
  is_pod_suffix = word.size == 5 and is_all(word, pod_letters)
  is_joined and (is_hex_group or is_pod_suffix)
}

fn is_all(word: [u8], allowed: AsciiSet) -> Bool { word.skip(0, allowed) == word.size }

fn email_size(rest: [u8]) -> Int? {
  at_sign = rest.skip(number_size(rest), email_bytes)
  if rest.get(at_sign) != '@' { return none }
  end = rest.skip(at_sign + 1, email_bytes)
  domain = rest[at_sign..end]
  if domain.has('.') or domain.has(addresses.mark) { end } else { none }
}

fn ends_with_naming_field(before: [u8]) -> Bool {
  for assignment in assignments {
    head = before.strip_suffix(assignment) else continue
    start = head.find_last_where(byte => not word_bytes.has(byte)) else -1
    name = head[start + 1..]
    if name.ends_with("Id") or name.ends_with("ID") { return true }
    if naming_fields.any(field => name.equals_no_case_ascii(field)) { return true }
  }

  false
}

// Neither the number of a value's parts nor its sign makes a line different.
fn add_blank(edit pattern: List<u8>) {
  for joiner in joiners {
    if pattern.ends_with("{blank}{joiner}") { return pattern.truncate(pattern.size - joiner.size) }
  }

  for sign in signs {
    head = pattern.strip_suffix(sign) else continue
    follows_word = head.last() is some(byte) and word_bytes.has(byte)
    if not follows_word { pattern.truncate(head.size) }
  }

  pattern.extend(blank)
}
