// A selector takes the log lines that it matches as one lot, whatever their patterns are.
import glob

pub const max_selectors = 50

pub type Name = Text
  where not it.is_blank() and it.char_count() <= 60, "Enter a name of up to 60 characters."

pub type Match = Text
  where not it.is_blank() and it.char_count() <= 200 and not ends_in_lone_backslash(it),
    "Enter a match of up to 200 characters, with a character after each backslash."

// The page makes up the id, by which its form tells one row from another.
pub data Selector { key id: Int, name: Name, match_text: Match }

pub type Selectors = List<Selector>
  where it.size <= max_selectors, "An auction can have up to 50 selectors."

fn ends_in_lone_backslash(match_text: Str) -> Bool {
  var is_escaping = false
  for byte in match_text.trim().bytes { is_escaping = byte == '\\' and not is_escaping }
  is_escaping
}

// A match and a line are compared in this form: trimmed, with each run of spaces or tabs as one
// space.
pub fn squeezed(text: Str) -> Text {
  text.trim().replace("\t", " ").split(' ').list().filter(word => not word.is_empty()).join(" ")
}

// This means the same as `match_text`, and saves going through a run of stars for each line.
pub fn with_single_stars(match_text: Str) -> Text {
  var output = "", is_escaped = false, follows_star = false
  for character in match_text.chars {
    is_star = character == '*' and not is_escaped
    if not (is_star and follows_star) { output.push_char(character) }
    follows_star = is_star
    is_escaped = character == '\\' and not is_escaped
  }

  output
}

// Both have to be squeezed already. This takes about linear time, wherever the stars are.
pub fn matches(match_text: Str, line: Str) -> Bool { glob.matches_wildcard(match_text, line) }
