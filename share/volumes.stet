// Volumes, storage, credit and pledges all have one unit, which is a megabyte a day.

// This is a petabyte a day. The product of two such amounts still fits in an Int.
pub const max_megabytes = 1_000_000_000

pub type Megabytes = Int
  where 0 <= it <= max_megabytes, "Enter a whole number of megabytes, from 0 to 1,000,000,000."

pub const bytes_in_megabyte = 1_000_000

// A unit is 10 to the power of `places` bytes.
table Unit | places: Int {
  kb       | 3
  mb       | 6
  gb       | 9
  tb       | 12
}

// Reads a number and its unit, such as "1,200" and "MB" or "1.5" and "gb/day".
pub fn read_bytes(number: Str, unit_name: Str) -> Int? {
  lower_name = unit_name.lower_ascii()
  unit = try Unit.from_name(lower_name.strip_suffix("/day") else lower_name)
  (whole, fraction) = number.cut('.')
  whole_units = try (try without_commas(whole)).parse_digits(10)
  whole_bytes = try whole_units.checked_mul(10.pow(unit.places))
  whole_bytes.checked_add(try fraction_bytes(fraction else "", unit))
}

// This includes units that can't be read, such as GiB and PB.
pub fn looks_like_unit(word: Str) -> Bool {
  lower_word = word.lower_ascii()
  name = lower_word.strip_suffix("/day") else lower_word
  name.bytes.first() is some('k' | 'm' | 'g' | 't' | 'p') and name[1..] is "b" | "ib"
}

// A spreadsheet may give more places than matter, so any part of a byte is dropped.
fn fraction_bytes(digits: Str, unit: Unit) -> Int? {
  if not digits.bytes.all(byte => byte.is_digit()) { return none }
  digits.first_bytes(unit.places).pad_end(unit.places, '0').parse_digits(10)
}

// A comma has to have three digits after it, so that nobody's 1,5 GB is taken for 15.
fn without_commas(number: Str) -> Text? {
  groups = number.split(',').list()
  if groups[1..].all(group => group.size == 3) { number.replace(",", "") } else { none }
}

pub fn show(megabytes: Int) -> Text { "{megabytes.with_commas()} MB" }
