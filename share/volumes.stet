// Volumes, storage, credit and pledges all have one unit, which is a megabyte a day.

// This is a petabyte a day. The product of two such amounts still fits in an Int.
pub const max_megabytes = 1_000_000_000

pub type Megabytes = Int
  where 0 <= it <= max_megabytes, "Enter a whole number of megabytes, from 0 to 1,000,000,000."

pub const bytes_in_megabyte = 1_000_000

// A unit is 10 to the power of `places` bytes.
table Unit | places: Int {
  kb       | 3
  mb       | 6
  gb       | 9
  tb       | 12
}

// Reads a number and its unit, such as "1,200" and "MB" or "1.5" and "gb".
pub fn read_bytes(number: Str, unit_name: Str) -> Int? {
  unit = try Unit.from_name(unit_name.lower_ascii())
  (whole, fraction) = number.cut('.')
  whole_units = try whole_number(whole)
  whole_bytes = try whole_units.checked_mul(10.pow(unit.places))
  whole_bytes.checked_add(try fraction_bytes(fraction else "", unit))
}

const unit_prefixes: [Str] = [
  "", "k", "m", "g", "t", "p", "ki", "mi", "gi", "ti", "pi", "kilo", "mega", "giga", "tera", "peta",
  "kibi", "mebi", "gibi", "tebi", "pebi",
]

// This includes units that can't be read, such as GiB, G and bytes.
pub fn looks_like_unit(word: Str) -> Bool {
  lower_word = word.lower_ascii()
  name = lower_word.strip_suffix(".") else lower_word
  not name.is_empty() and unit_prefixes.any(prefix => {
    name.strip_prefix(prefix) is some("" | "b" | "bs" | "byte" | "bytes" | "bit" | "bits" | "bps")
  })
}

// A spreadsheet may give more places than matter, so any part of a byte is dropped.
fn fraction_bytes(digits: Str, unit: Unit) -> Int? {
  if not digits.bytes.all(byte => byte.is_digit()) { return none }
  digits.first_bytes(unit.places).pad_end(unit.places, '0').parse_digits(10)
}

// Commas have to divide the thousands, so that nobody's 1,5 GB or 0,500 GB is taken for more.
fn whole_number(digits: Str) -> Int? {
  number = try digits.replace(",", "").parse_digits(10)
  if not digits.has(',') or digits == number.with_commas() { number } else { none }
}

pub fn show(megabytes: Int) -> Text { "{megabytes.with_commas()} MB" }
