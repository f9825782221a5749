// Where a word in Latin letters begins and ends.

// Accented letters count, so that the last letter of entrée isn't taken for a word of its own. So
// does an accent that's written after its letter.
pub fn is_latin_letter(character: Char) -> Bool {
  character is 'a'..='z' | 'A'..='Z' | 'À'..='Ö' | 'Ø'..='ö' | 'ø'..='ɏ' | 'Ḁ'..='ỿ'
    | '\u{300}'..='\u{36f}'
}

pub fn is_word_character(character: Char) -> Bool {
  is_latin_letter(character) or character is '0'..='9'
}

pub fn has_letter_at(bytes: [u8], at: Int) -> Bool {
  bytes.decode_char(at) is some((character, _)) and is_latin_letter(character)
}

pub fn has_word_at(bytes: [u8], at: Int) -> Bool {
  bytes.decode_char(at) is some((character, _)) and is_word_character(character)
}

pub fn last_character(bytes: [u8]) -> Char? {
  start = try bytes.find_last_where(byte => byte is not 0x80..=0xbf)
  (try bytes.decode_char(start)).0
}
