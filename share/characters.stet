// The classes of character that reading a line goes by. A word has three meanings here, since how
// far one should run depends on what is being looked for.
import unicode

// ## ASCII words
// Numbers, identifiers and fields' names are spelled in these, so only these are blanked with a
// digit. Any other letter may begin the next word, since some languages put no space before it.

pub const ascii_word_bytes = ascii_set_where(c => c is 'a'..='z' | 'A'..='Z' | '0'..='9')

// ## Latin words
// These say whether an address or a word such as "day" stands alone. Accented letters count, so
// that the last letter of entrée isn't taken for a word of its own. Other scripts don't, since they
// may touch an address with no space between.

// An accent that's written after its letter counts too.
pub fn is_latin_letter(character: Char) -> Bool {
  character is 'a'..='z' | 'A'..='Z' | 'À'..='Ö' | 'Ø'..='ö' | 'ø'..='ɏ' | 'Ḁ'..='ỿ'
    | '\u{300}'..='\u{36f}'
}

pub fn is_in_latin_word(character: Char) -> Bool {
  is_latin_letter(character) or character is '0'..='9'
}

pub fn has_latin_letter_at(bytes: [u8], at: Int) -> Bool {
  bytes.decode_char(at) is some((character, _)) and is_latin_letter(character)
}

pub fn has_latin_word_at(bytes: [u8], at: Int) -> Bool {
  bytes.decode_char(at) is some((character, _)) and is_in_latin_word(character)
}

// Whether this byte is inside a name such as o'brien.
pub fn is_apostrophe(bytes: [u8], at: Int) -> Bool {
  bytes.get(at) == '\''
    and has_latin_letter_at(bytes, at + 1)
    and last_character(bytes[..at]) is some(last)
    and is_latin_letter(last)
}

// ## Words in any script with spaces
// A field's value may be in any script, so this says where one that begins as a number ends. If a
// language puts spaces between its words, a letter that touches the number is taken to go with it.

pub fn is_in_spaced_word(character: Char) -> Bool {
  not is_unspaced(character) and unicode.is_word_char(character)
}

// These are Thai and Lao, Burmese, Khmer, and Chinese and Japanese.
fn is_unspaced(character: Char) -> Bool {
  character is '\u{e00}'..='\u{eff}' | '\u{1000}'..='\u{109f}' | '\u{1780}'..='\u{17ff}'
    | '\u{3000}'..='\u{9fff}'
}

// ## Between words

// Unicode labels these with P and Z.
pub fn is_punctuation_or_space(character: Char) -> Bool {
  unicode.category(character).label[0] is 'P' | 'Z'
}

pub fn is_opening_bracket_or_quote(character: Char) -> Bool {
  unicode.category(character) is :open_punctuation | :initial_punctuation
}

pub fn is_closing_bracket_or_quote(character: Char) -> Bool {
  unicode.category(character) is :close_punctuation | :final_punctuation
}

pub fn last_character(bytes: [u8]) -> Char? {
  start = try bytes.find_last_where(byte => byte is not 0x80..=0xbf)
  (try bytes.decode_char(start)).0
}
