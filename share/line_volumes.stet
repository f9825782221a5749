// Reads the daily volume that a pasted line begins with: its number, its unit, and any words that
// say which period it's for.
import unicode
import ./characters { has_latin_word_at, is_in_latin_word }

pub table Unreadable | reason: Str {
  no_volume          | "doesn't begin with a daily volume, such as 250 MB or 1.5 GB"
  other_period       | "has a volume for another period than a day. If those words are the sample's own, write /day after the unit, as in 250 MB/day"
}

const number_bytes = ascii_set("0123456789.,")
const separators = ascii_set(" \t,|")
const unit_ends = ascii_set(" \t,|/")

// Returns the volume in bytes a day, and the sample that follows it.
pub fn volume_and_sample(line: Str) -> (Int, Str) {
  number_end = line.bytes.skip(0, number_bytes)
  (number, after_number) = (line[..number_end], line[number_end..])
  rest = after_number.trim()
  unit_end = rest.bytes.find_in(unit_ends) else rest.size
  (unit, after_unit) = (rest[..unit_end], rest[unit_end..])
  if read_bytes(number, unit) is some(bytes) {
    return match leading_period(after_unit) {
      :day(sample) => (bytes, sample)
      :other => fail Unreadable.other_period
      :unnamed if after_unit.starts_with("/") => fail Unreadable.no_volume  // As in 5 GB/node.
      :unnamed => (bytes, after_separators(after_unit))
    }
  }

  // A spreadsheet's column needs no unit. Any other bare number may be the start of a log line.
  if not after_number.starts_with("\t") or looks_like_unit(unit) { fail Unreadable.no_volume }
  bytes = read_bytes(number, "MB") else fail Unreadable.no_volume
  match leading_period(rest) {
    :day(sample) => (bytes, sample)
    :other => fail Unreadable.other_period
    :unnamed => (bytes, rest)
  }
}

fn after_separators(text: Str) -> Str { text[text.bytes.skip(0, separators)..] }

// ## Numbers and units

// A unit is 10 to the power of `places` bytes.
table Unit | places: Int {
  kb       | 3
  mb       | 6
  gb       | 9
  tb       | 12
}

// Reads a number and its unit, such as "1,200" and "MB" or "1.5" and "gb".
fn read_bytes(number: Str, unit_name: Str) -> Int? {
  unit = try Unit.from_name(unit_name.lower_ascii())
  (whole, fraction) = number.cut('.')
  whole_units = try whole_number(whole)
  whole_bytes = try whole_units.checked_mul(10.pow(unit.places))
  whole_bytes.checked_add(try fraction_bytes(fraction else "", unit))
}

// Commas have to divide the thousands, so that nobody's 1,5 GB or 0,500 GB is taken for more.
fn whole_number(digits: Str) -> Int? {
  number = try digits.replace(",", "").parse_digits(10)
  if not digits.has(',') or digits == number.with_commas() { number } else { none }
}

// A spreadsheet may give more places than matter, so any part of a byte is dropped.
fn fraction_bytes(digits: Str, unit: Unit) -> Int? {
  if not digits.bytes.all(byte => byte.is_digit()) { return none }
  digits.first_bytes(unit.places).pad_end(unit.places, '0').parse_digits(10)
}

const unit_prefixes: [Str] = [
  "", "k", "m", "g", "t", "p", "ki", "mi", "gi", "ti", "pi", "kilo", "mega", "giga", "tera", "peta",
  "kibi", "mebi", "gibi", "tebi", "pebi",
]

// This includes units that can't be read, such as GiB, G and bytes.
fn looks_like_unit(word: Str) -> Bool {
  lower_word = word.lower_ascii()
  name = lower_word.strip_suffix(".") else lower_word
  not name.is_empty() and unit_prefixes.any(prefix => {
    name.strip_prefix(prefix) is some("" | "b" | "bs" | "byte" | "bytes" | "bit" | "bits" | "bps")
  })
}

// ## Periods

// What the words after a volume say that it's for.
type Period = day(sample: Str) | other | unnamed

fn leading_period(text: Str) -> Period {
  words = after_separators(text)
  if names_other_period(words) { return :other }
  :day(after_separators(after_day(words) else return :unnamed))
}

// Returns what follows "per day", "a day" or "/day" and any colon, if `words` begin with one.
fn after_day(words: Str) -> Str? {
  (unit, rest) = first_word(try after_lead(words, Char.is_space))
  if unit != "day" or is_joined_to_word(rest) { return none }

  // In a phrase, a colon may have a space on each side. One with no space after it is the sample's,
  // as in "per day ::1". So is any that stands apart from "/day", which is a part of the unit, just
  // as it would be after a plain "MB".
  is_phrase = not words.starts_with("/")
  if is_phrase and rest.starts_with(" : ") { return rest[" :".size..] }
  rest.strip_prefix(":") else rest.strip_prefix("：") else rest
}

// As "day" is in day-long, day's and /day/report.
fn is_joined_to_word(rest: Str) -> Bool {
  rest.bytes.decode_char(0) is some(('-' | '\'' | '’' | '_' | '/' | '.', width))
    and has_latin_word_at(rest, width)
}

const time_units: [Str] = [
  "ms", "millisecond", "s", "sec", "second", "m", "min", "minute", "h", "hr", "hour", "w", "wk",
  "week", "fortnight", "mo", "month", "qtr", "quarter", "y", "yr", "year", "annum", "decade",
]

// Whether `words` begin as "hourly", "an hour", "per 7 days" and "/s" do.
fn names_other_period(words: Str) -> Bool {
  if first_word(without_leading(words, Char.is_space)).0 is "hourly" | "weekly" | "monthly" {
    return true
  }

  period = after_lead(words, is_gap) else return false
  rest = after_number(period)
  (unit, _) = first_word(rest)
  if unit is "d" | "day" | "days" { return rest.size < period.size }

  // A letter has no plural, so /ws is only a path.
  time_units.any(name => unit == name or (name.size > 1 and unit.strip_suffix("s") == name))
}

// Returns what follows "per", "a", "an" or "/", and the gap after that.
fn after_lead(words: Str, is_in_gap: fn(Char) -> Bool) -> Str? {
  start = without_leading(words, Char.is_space)
  if start.strip_prefix("/") is some(rest) { return without_leading(rest, is_in_gap) }
  (lead, rest) = first_word(start)
  if lead is "per" | "a" | "an" { without_leading(rest, is_in_gap) } else { none }
}

const number_words: [Str] = [
  "half", "one", "two", "three", "four", "five", "six", "seven", "eight", "nine", "ten", "eleven",
  "twelve", "thirteen", "fourteen", "fifteen", "sixteen", "seventeen", "eighteen", "nineteen",
  "twenty", "thirty", "forty", "fifty", "sixty", "seventy", "eighty", "ninety", "hundred",
]

// Skips a number in digits or in words, if there is one.
fn after_number(words: Str) -> Str {
  (number, after) = unicode.split_prefix_where(words, it => it is '0'..='9' | '.' | ',')
  if number.bytes.any(byte => byte.is_digit()) { return without_leading(after, is_gap) }
  var rest = words
  loop {
    (word, after_word) = first_word(rest)
    if not number_words.has(word) { return rest }
    rest = without_leading(after_word, is_gap)
  }
}

// Returns the word in lower case, and what follows it.
fn first_word(words: Str) -> (Text, Str) {
  (word, rest) = unicode.split_prefix_where(words, is_in_latin_word)
  (word.lower_ascii(), rest)
}

fn without_leading(words: Str, is_skipped: fn(Char) -> Bool) -> Str {
  unicode.split_prefix_where(words, is_skipped).1
}

// A hyphen may stand for a space, as in per-hour and "a 7-day".
fn is_gap(character: Char) -> Bool { character.is_space() or character == '-' }
