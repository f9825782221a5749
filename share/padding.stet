// Decides which spaces a logger has added to fill a number's width, as in [ 5], [5 ] and size= 5,
// so that they make no difference to a pattern. Each run of them has already become one space.
// Throughout, `pattern` is the pattern so far, and `rest` is what's left of the line.
import unicode
import ./characters { ascii_word_bytes, last_character }
import ./field_values
import ./identifiers
import ./markers { blank }

const angles = ascii_set("<>")
const comparison_bytes = ascii_set("=<>!")

// ## Before a number

// Makes `pattern` end in the same way, whether or not the number that comes next was padded.
pub fn even_out_before_number(edit pattern: List<u8>, rest: [u8]) {
  if pattern.ends_with(" =") {
    pattern.push(' ')  // An equals sign that has a space before it is shown with one after it too.
  } else if ends_in_padding(pattern, rest) {
    pattern.truncate(pattern.size - 1)
  }
}

// The value in "id= 5:" ends where it would with no padding. But one with a word in it is taken to
// come after a field that's empty, as in "user= 2fa=failed", and this is then none.
pub fn size_of_padded_value(pattern: [u8], rest: [u8]) -> Int? {
  if not ends_in_padding(pattern, rest) { return none }
  if not field_values.ends_with_naming_field(pattern[..pattern.size - 1]) { return none }
  value = rest[..try field_values.unquoted_size(rest)]
  if has_only_identifiers(value) and field_values.is_ascii_with_digit(value) {
    value.size
  } else {
    none
  }
}

fn has_only_identifiers(value: [u8]) -> Bool {
  var at = 0
  while at < value.size {
    word = value[at..].span(ascii_word_bytes)
    if not word.is_empty() and not identifiers.is_identifier(word) { return false }
    at += max(1, word.size)
  }

  true
}

// This takes it that `rest` begins with a number. An angle bracket needs its partner, since it may
// only compare two things.
fn ends_in_padding(pattern: [u8], rest: [u8]) -> Bool {
  head = pattern.strip_suffix(" ") else return false
  match last_character(head) else return false {
    '=' => has_name(head)
    '<' => rest.first_where(byte => angles.has(byte)) == '>'
    last => unicode.category(last) is :open_punctuation
  }
}

// Whether the equals sign that `head` ends in is joined to a name, unlike those in "a >= 5".
fn has_name(head: [u8]) -> Bool {
  head.last_where(byte => not comparison_bytes.has(byte)) is some(byte) and byte != ' '
}

// ## After a number

// Whether the byte at `at` is padding between a number and its closing bracket. An angle bracket's
// partner is looked for in the line, since each blank in the pattern has a pair of its own.
pub fn follows_number(pattern: [u8], line: [u8], at: Int) -> Bool {
  if line[at] != ' ' or not (pattern.strip_suffix("%") else pattern).ends_with(blank) {
    return false
  }

  match line.decode_char(at + 1) {
    some(('>', _)) => line[..at].last_where(byte => angles.has(byte)) == '<'
    some((next, _)) => unicode.category(next) is :close_punctuation
    none => false
  }
}
