// Finds the spaces that a logger adds to fill a number's width, as in [ 5], [5 ] and size= 5. Each
// run of them has already become one space.
import unicode
import ./characters { last_character }

const angles = ascii_set("<>")
const comparison_bytes = ascii_set("=<>!")

// Whether `before` ends in padding, given that `rest` begins with a number. An angle bracket needs
// its partner, since it may only compare two things.
pub fn precedes_number(before: [u8], rest: [u8]) -> Bool {
  head = before.strip_suffix(" ") else return false
  match last_character(head) else return false {
    '=' => has_name(head)
    '<' => rest.first_where(byte => angles.has(byte)) == '>'
    last => unicode.category(last) is :open_punctuation
  }
}

// Whether the equals sign that `head` ends in is joined to a name, unlike those in "a >= 5".
fn has_name(head: [u8]) -> Bool {
  head.last_where(byte => not comparison_bytes.has(byte)) is some(byte) and byte != ' '
}

// Whether `rest` begins with padding, given that `before` ends in a number.
pub fn follows_number(before: [u8], rest: [u8]) -> Bool {
  match rest.strip_prefix(" ")?.decode_char(0) {
    some(('>', _)) => before.last_where(byte => angles.has(byte)) == '<'
    some((next, _)) => unicode.category(next) is :close_punctuation
    none => false
  }
}
