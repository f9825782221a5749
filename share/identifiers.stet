// Finds the words that are numbers or identifiers by their spelling, such as 12ms and 9f2c.
import ./characters { ascii_word_bytes }
import ./markers { blank }

const hex_letters = ascii_set("abcdefABCDEF")
const pod_letters = ascii_set("bcdfghjklmnpqrstvwxz")

// Returns the size of the word that `rest` begins with, if it's one of those. `before` is the
// pattern so far.
pub fn size_of_next(before: [u8], rest: [u8]) -> Int? {
  word = rest.span(ascii_word_bytes)
  if word.is_empty() { return none }
  if is_identifier(word) or continues_identifier(before, word) { word.size } else { none }
}

pub fn is_identifier(word: [u8]) -> Bool {
  word.any(byte => byte.is_digit()) or (word.size >= 8 and is_all(word, hex_letters))
}

// One group of a UUID or a device's id, or the end of a pod's name, may happen to have no digits.
fn continues_identifier(before: [u8], word: [u8]) -> Bool {
  is_joined = before.ends_with("{blank}-") or before.ends_with("{blank}:")
  is_hex_group = word.size == 4 and is_all(word, hex_letters)
  is_pod_suffix = word.size == 5 and is_all(word, pod_letters)
  is_joined and (is_hex_group or is_pod_suffix)
}

fn is_all(word: [u8], allowed: AsciiSet) -> Bool { word.skip(0, allowed) == word.size }

const micro: Char = '\u{b5}'
const mu: Char = '\u{3bc}'

// Writes 850µs as 850us, so that it's one word. Any other letter outside ASCII ends a number, since
// some languages put no space before the next word.
pub fn with_ascii_units(line: [u8]) -> List<u8> {
  var output = List<u8>(), at = 0, is_in_number = false
  while line.decode_char(at) is some((character, width)) {
    begins_greek_word = character == mu and line.decode_char(at + width) is some(('ά'..='ώ', _))
    if is_in_number and (character == micro or character == mu) and not begins_greek_word {
      output.push('u')
    } else {
      output.extend(line[at..at + width])
      is_in_number = character.is_digit() or (is_in_number and ascii_word_bytes.has(line[at]))
    }

    at += width
  }

  output
}
