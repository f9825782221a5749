// Finds the value of a field such as user= or order_id=. That names someone or something, so it's
// blanked even if it has no digits.
import unicode
import ./characters {
  ascii_word_bytes, is_apostrophe, is_closing_bracket_or_quote, is_in_spaced_word,
  is_opening_bracket_or_quote, is_punctuation_or_space,
}
import ./markers

// Returns the size of the value that `rest` begins with, if `before` ends in such a field.
pub fn size_of_next(before: [u8], rest: [u8]) -> Int? {
  if not ends_with_naming_field(before) { return none }
  if before.last() is some(quote)
      and quote is '"' | '\''
      and quoted_size(quote, rest) is some(size) {
    return size
  }

  unquoted_size(rest)
}

// ## Which fields

// What comes between a field's name and its value, in logfmt and in JSON.
const assignments: [Str] = ["=", "=\"", "='", "=(", "=[", "=\{", "=<", "\":\"", "\": \""]

const naming_fields: [Str] = [
  "id", "uid", "uuid", "user", "username", "account", "tenant", "customer", "session", "token",
  "trace", "span", "host", "pod",
]

pub fn ends_with_naming_field(before: [u8]) -> Bool {
  for assignment in assignments {
    head = before.strip_suffix(assignment) else continue
    start = head.find_last_where(byte => not ascii_word_bytes.has(byte)) else -1
    if is_naming_field(head[start + 1..]) { return true }
  }

  false
}

// The end of orderID or USERID is a word of its own, and the end of PAID isn't.
fn is_naming_field(name: [u8]) -> Bool {
  is_camel_case_id = name.ends_with("Id") or name is [.., 'a'..='z', 'I', 'D']
  lower_name = name.lower_ascii()
  is_camel_case_id
    or naming_fields.any(field => lower_name == field.bytes or lower_name.ends_with("{field}id"))
}

// ## Where a value ends

// A value may be a path, an address or base64. Any other punctuation ends it.
const value_marks = ascii_set(`.-_+@:/\=%~*$#`)

const value_ends = ascii_set_where(c => {
  not (ascii_word_bytes.has(c) or value_marks.has(c) or c == markers.address)
})

// Returns how far it is to the closing quote. The one in msg="no user=", is the end of the message,
// and opens nothing.
fn quoted_size(quote: u8, rest: [u8]) -> Int? {
  if rest[0] == quote or rest[0] is ' ' | ',' | ';' | ')' | ']' | '}' { return none }
  var is_escaped = false
  for at, byte in rest {
    if byte == quote and not is_escaped and not is_apostrophe(rest, at) { return at }
    is_escaped = byte == '\\' and not is_escaped
  }

  none
}

// Outside ASCII, a value may be in brackets or quotes, as in user=「張三」.
fn begins_value(rest: [u8]) -> Bool {
  (first, _) = rest.decode_char(0) else return false
  if first < '\u{80}' {
    not value_ends.has(rest[0])
  } else {
    is_opening_bracket_or_quote(first) or not is_punctuation_or_space(first)
  }
}

// A comma inside a number doesn't end a field's value.
pub fn unquoted_size(rest: [u8]) -> Int? {
  if not begins_value(rest) { return none }
  is_enclosed = rest.decode_char(0) is some((first, _)) and is_opening_bracket_or_quote(first)
  for at in 1..rest.size {
    is_in_number = rest[at - 1].is_digit() and rest[at..] is [',', '0'..='9', ..]
    is_in_name = is_apostrophe(rest, at) and not is_ascii_with_digit(rest[..at])
    if value_ends.has(rest[at]) and not is_in_number and not is_in_name { return at }
    (character, width) = rest.decode_char(at) else continue
    if width > 1 and ends_value(rest[..at], character, rest[at + width..]) {
      return if is_enclosed and is_closing_bracket_or_quote(character) { at + width } else { at }
    }
  }

  rest.size
}

// This is for a character outside ASCII. A word with no space before it ends a number or an
// address, but may be a part of a name, as in acme株式会社. So may the marks in o’brien and
// ジョン・スミス, and a symbol that no word follows, as in acme®.
fn ends_value(value: [u8], character: Char, after: [u8]) -> Bool {
  if is_ascii_with_digit(value) { return not is_in_spaced_word(character) }

  precedes_word = after.decode_char(0) is some((next, _)) and unicode.is_letter(next)
  match character {
    '’' => not precedes_word
    '·' | '・' | '･' => value.is_ascii()
    else => is_punctuation_or_space(character)
      or (precedes_word and unicode.is_punctuation_or_symbol(character))
  }
}

// An address counts, since its marker stands for its digits.
pub fn is_ascii_with_digit(value: [u8]) -> Bool {
  value.is_ascii() and value.any(byte => byte.is_digit() or byte == markers.address)
}
