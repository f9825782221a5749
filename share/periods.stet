// The words after a volume may say which period it's for. Only a day's can be counted.
import unicode
import ./characters { has_latin_word_at, is_in_latin_word }

// Returns what follows "per day", "a day" or "/day" and any colon, if `words` begin with one.
pub fn after_day(words: Str) -> Str? {
  (unit, rest) = first_word(try after_lead(words, Char.is_space))
  if unit != "day" or is_joined_to_word(rest) { return none }
  if rest.starts_with(" : ") and not words.starts_with("/") { return rest[2..] }
  rest.strip_prefix(":") else rest.strip_prefix("：") else rest
}

// As "day" is in day-long, day's and /day/report.
fn is_joined_to_word(rest: Str) -> Bool {
  rest.bytes.decode_char(0) is some(('-' | '\'' | '’' | '_' | '/' | '.', width))
    and has_latin_word_at(rest, width)
}

const time_units: [Str] = [
  "ms", "millisecond", "s", "sec", "second", "m", "min", "minute", "h", "hr", "hour", "w", "wk",
  "week", "fortnight", "mo", "month", "qtr", "quarter", "y", "yr", "year", "annum", "decade",
]

// Whether `words` begin as "hourly", "an hour", "per 7 days" and "/s" do.
pub fn names_other_period(words: Str) -> Bool {
  if first_word(without_leading(words, Char.is_space)).0 is "hourly" | "weekly" | "monthly" {
    return true
  }

  period = after_lead(words, is_gap) else return false
  rest = after_number(period)
  (unit, _) = first_word(rest)
  if unit is "d" | "day" | "days" { return rest.size < period.size }

  // A letter has no plural, so /ws is only a path.
  time_units.any(name => unit == name or (name.size > 1 and unit.strip_suffix("s") == name))
}

// Returns what follows "per", "a", "an" or "/", and the gap after that.
fn after_lead(words: Str, is_in_gap: fn(Char) -> Bool) -> Str? {
  start = without_leading(words, Char.is_space)
  if start.strip_prefix("/") is some(rest) { return without_leading(rest, is_in_gap) }
  (lead, rest) = first_word(start)
  if lead is "per" | "a" | "an" { without_leading(rest, is_in_gap) } else { none }
}

const number_words: [Str] = [
  "half", "one", "two", "three", "four", "five", "six", "seven", "eight", "nine", "ten", "eleven",
  "twelve", "thirteen", "fourteen", "fifteen", "sixteen", "seventeen", "eighteen", "nineteen",
  "twenty", "thirty", "forty", "fifty", "sixty", "seventy", "eighty", "ninety", "hundred",
]

// Skips a number in digits or in words, if there is one.
fn after_number(words: Str) -> Str {
  (number, after) = unicode.split_prefix_where(words, it => it is '0'..='9' | '.' | ',')
  if number.bytes.any(byte => byte.is_digit()) { return without_leading(after, is_gap) }
  var rest = words
  loop {
    (word, after_word) = first_word(rest)
    if not number_words.has(word) { return rest }
    rest = without_leading(after_word, is_gap)
  }
}

// Returns the word in lower case, and what follows it.
fn first_word(words: Str) -> (Text, Str) {
  (word, rest) = unicode.split_prefix_where(words, is_in_latin_word)
  (word.lower_ascii(), rest)
}

fn without_leading(words: Str, is_skipped: fn(Char) -> Bool) -> Str {
  unicode.split_prefix_where(words, is_skipped).1
}

// A hyphen may stand for a space, as in per-hour and "a 7-day".
fn is_gap(character: Char) -> Bool { character.is_space() or character == '-' }
