// A log line's pattern is the line with its numbers and identifiers blanked out. Lines that have
// the same pattern are one lot.
import unicode
import ./addresses
import ./characters {
  ascii_word_bytes, has_latin_letter_at, has_latin_word_at, is_apostrophe,
  is_closing_bracket_or_quote, is_in_spaced_word, is_latin_letter, is_opening_bracket_or_quote,
  is_punctuation_or_space,
}
import ./escapes
import ./padding

pub const blank = "<*>"

const hex_letters = ascii_set("abcdefABCDEF")
const pod_letters = ascii_set("bcdfghjklmnpqrstvwxz")

const micro: Char = '\u{b5}'
const mu: Char = '\u{3bc}'

const email_bytes = ascii_set_where(c => {
  ascii_word_bytes.has(c) or c is '.' | '_' | '-' | '+' or c == addresses.mark
})

// A field's value may be a path, an address or base64. Any other punctuation ends it.
const value_ends = ascii_set_where(c => {
  not email_bytes.has(c) and c is not '@' | ':' | '/' | '\\' | '=' | '%' | '~' | '*' | '$' | '#'
})

// What comes between a field's name and its value, in logfmt and in JSON.
const assignments: [Str] = ["=", "=\"", "='", "=(", "=[", "=\{", "=<", "\":\"", "\": \""]

// The fields whose value names someone or something, even if it has no digits.
const naming_fields: [Str] = [
  "id", "uid", "uuid", "user", "username", "account", "tenant", "customer", "session", "token",
  "trace", "span", "host", "pod",
]

// What a value, or a part of one, may begin with. Since ::80 is an address, ::54321 has to be one
// value too.
const openers: [Str] = ["-", "+", ".", "::"]

// What else holds the parts of one value together, as in a time or 1,200.
const joiners: [Str] = ["", ",", ":", "_"]

pub fn pattern_of(line: Str) -> Text {
  evenly_spaced = line.bytes.words().list().join(" ")
  bytes = addresses.marked(with_ascii_units(escapes.resolved(evenly_spaced)))
  var pattern = List<u8>(), at = 0
  while at < bytes.size {
    rest = bytes[at..]
    if variable_size(pattern, rest) is some(size) {
      add_blank(edit pattern, rest)
      at += size
    } else if ends_with_number(pattern) and padding.follows_number(bytes[..at], rest) {
      at += 1
    } else {
      size = max(1, rest.skip(0, ascii_word_bytes))
      pattern.extend(rest[..size])
      at += size
    }
  }

  pattern.replace(escapes.divider, "").utf8_lossy()
}

fn ends_with_number(pattern: [u8]) -> Bool {
  (pattern.strip_suffix("%") else pattern).ends_with(blank)
}

// Writes 850µs as 850us, so that it's one word. Any other letter outside ASCII ends a number, since
// some languages put no space before the next word.
fn with_ascii_units(line: [u8]) -> List<u8> {
  var output = List<u8>(), at = 0, is_in_number = false
  while line.decode_char(at) is some((character, width)) {
    begins_greek_word = character == mu and line.decode_char(at + width) is some(('ά'..='ώ', _))
    if is_in_number and (character == micro or character == mu) and not begins_greek_word {
      output.push('u')
    } else {
      output.extend(line[at..at + width])
      is_in_number = character.is_digit() or (is_in_number and ascii_word_bytes.has(line[at]))
    }

    at += width
  }

  output
}

// Returns the size of the number or identifier that `rest` begins with, if it begins with one.
// `before` is the pattern so far.
fn variable_size(before: [u8], rest: [u8]) -> Int? {
  if ends_with_naming_field(before) {
    if before.last() is some(quote)
        and quote is '"' | '\''
        and quoted_size(quote, rest) is some(size) {
      return size
    }

    if begins_value(rest) { return value_size(rest) }
  }

  if padded_value_size(before, rest) is some(size) { return size }

  is_address = rest.first() == addresses.mark
  if not has_latin_word_at(rest, 0) and not is_address { return none }
  if email_size(rest) is some(size) { return size }
  if is_address { return 1 }
  word = rest[..rest.skip(0, ascii_word_bytes)]
  if is_identifier(word) or continues_identifier(before, word) { word.size } else { none }
}

// The value in "id= 5:" ends where it would with no padding. But one with a word in it is taken to
// come after a field that's empty, as in "user= 2fa=failed".
fn padded_value_size(before: [u8], rest: [u8]) -> Int? {
  if not padding.precedes_number(before, rest) { return none }
  if not ends_with_naming_field(before[..before.size - 1]) or not begins_value(rest) { return none }
  value = rest[..value_size(rest)]
  var at = 0
  while at < value.size {
    word = value[at..].span(ascii_word_bytes)
    if not word.is_empty() and not is_identifier(word) { return none }
    at += max(1, word.size)
  }

  if is_ascii_with_digit(value) { value.size } else { none }
}

// Returns how far it is to the closing quote. The one in msg="no user=", is the end of the message,
// and opens nothing.
fn quoted_size(quote: u8, rest: [u8]) -> Int? {
  if rest[0] == quote or rest[0] is ' ' | ',' | ';' | ')' | ']' | '}' { return none }
  var is_escaped = false
  for at, byte in rest {
    if byte == quote and not is_escaped and not is_apostrophe(rest, at) { return at }
    is_escaped = byte == '\\' and not is_escaped
  }

  none
}

// Outside ASCII, a value may be in brackets or quotes, as in user=「張三」.
fn begins_value(rest: [u8]) -> Bool {
  (first, _) = rest.decode_char(0) else return false
  if first < '\u{80}' {
    not value_ends.has(rest[0])
  } else {
    is_opening_bracket_or_quote(first) or not is_punctuation_or_space(first)
  }
}

// A comma inside a number doesn't end a field's value.
fn value_size(rest: [u8]) -> Int {
  is_enclosed = rest.decode_char(0) is some((first, _)) and is_opening_bracket_or_quote(first)
  for at in 1..rest.size {
    is_in_number = rest[at - 1].is_digit() and rest[at..] is [',', '0'..='9', ..]
    is_in_name = is_apostrophe(rest, at) and not is_ascii_with_digit(rest[..at])
    if value_ends.has(rest[at]) and not is_in_number and not is_in_name { return at }
    (character, width) = rest.decode_char(at) else continue
    if width > 1 and ends_value(rest[..at], character, rest[at + width..]) {
      return if is_enclosed and is_closing_bracket_or_quote(character) { at + width } else { at }
    }
  }

  rest.size
}

// This is for a character outside ASCII. A word with no space before it ends a number or an
// address, but may be a part of a name, as in acme株式会社. So may the marks in o’brien and
// ジョン・スミス, and a symbol that no word follows, as in acme®.
fn ends_value(value: [u8], character: Char, after: [u8]) -> Bool {
  if is_ascii_with_digit(value) { return not is_in_spaced_word(character) }

  precedes_word = after.decode_char(0) is some((next, _)) and unicode.is_letter(next)
  match character {
    '’' => not precedes_word
    '·' | '・' | '･' => value.is_ascii()
    else => is_punctuation_or_space(character)
      or (precedes_word and unicode.is_punctuation_or_symbol(character))
  }
}

// An address counts, since its marker stands for its digits.
fn is_ascii_with_digit(value: [u8]) -> Bool {
  value.is_ascii() and value.any(byte => byte.is_digit() or byte == addresses.mark)
}

fn is_identifier(word: [u8]) -> Bool {
  word.any(byte => byte.is_digit()) or (word.size >= 8 and is_all(word, hex_letters))
}

// One group of a UUID or a device's id, or the end of a pod's name, may happen to have no digits.
fn continues_identifier(before: [u8], word: [u8]) -> Bool {
  is_joined = before.ends_with("{blank}-") or before.ends_with("{blank}:")
  is_hex_group = word.size == 4 and is_all(word, hex_letters)
  is_pod_suffix = word.size == 5 and is_all(word, pod_letters)
  is_joined and (is_hex_group or is_pod_suffix)
}

fn is_all(word: [u8], allowed: AsciiSet) -> Bool { word.skip(0, allowed) == word.size }

fn email_size(rest: [u8]) -> Int? {
  var at_sign = end_of_email_part(rest, 0)
  while is_apostrophe(rest, at_sign) { at_sign = end_of_email_part(rest, at_sign + 1) }
  if rest.get(at_sign) != '@' { return none }
  end = end_of_email_part(rest, at_sign + 1)
  if is_host(rest[at_sign + 1..end]) { end } else { none }
}

// Letters of other scripts end an address, since some languages put no space after one.
fn end_of_email_part(bytes: [u8], start: Int) -> Int {
  var at = bytes.skip(start, email_bytes)
  while bytes.decode_char(at) is some((character, width)) and is_latin_letter(character) {
    at = bytes.skip(at + width, email_bytes)
  }

  at
}

// A number may have a point too, as in buy@1.5, but no part of it begins with a letter.
fn is_host(name: [u8]) -> Bool {
  has_named_part = name.split('.').list().any(part => has_latin_letter_at(part, 0))
  name.has(addresses.mark) or (name.has('.') and has_named_part)
}

fn ends_with_naming_field(before: [u8]) -> Bool {
  for assignment in assignments {
    head = before.strip_suffix(assignment) else continue
    start = head.find_last_where(byte => not ascii_word_bytes.has(byte)) else -1
    if is_naming_field(head[start + 1..]) { return true }
  }

  false
}

// The end of orderID or USERID is a word of its own, and the end of PAID isn't.
fn is_naming_field(name: [u8]) -> Bool {
  is_camel_case_id = name.ends_with("Id") or name is [.., 'a'..='z', 'I', 'D']
  lower_name = name.lower_ascii()
  is_camel_case_id
    or naming_fields.any(field => lower_name == field.bytes or lower_name.ends_with("{field}id"))
}

// Neither the number of a value's parts, its sign nor its padding makes a line different. `rest`
// begins with the value.
fn add_blank(edit pattern: List<u8>, rest: [u8]) {
  while opener_size(pattern) is some(size) { pattern.truncate(pattern.size - size) }
  for joiner in joiners {
    if pattern.ends_with("{blank}{joiner}") { return pattern.truncate(pattern.size - joiner.size) }
  }

  // An equals sign that has a space before it is always shown with one after it.
  if pattern.ends_with(" =") { pattern.push(' ') }
  if padding.precedes_number(pattern, rest) { pattern.truncate(pattern.size - 1) }
  pattern.extend(blank)
}

// A hyphen straight after a word, as in worker-7, isn't a sign, and an ellipsis isn't a point.
fn opener_size(pattern: [u8]) -> Int? {
  opener = try openers.first_where(it => pattern.ends_with(it))
  head = pattern[..pattern.size - opener.size]
  follows_word = head.last() is some(byte) and ascii_word_bytes.has(byte)
  if follows_word or pattern.ends_with("..") { none } else { opener.size }
}
