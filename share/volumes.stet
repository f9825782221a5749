// Volumes, storage, credit and pledges all have one unit, which is a megabyte a day.

// This is a petabyte a day. The product of two such amounts still fits in an Int.
pub const max_megabytes = 1_000_000_000

pub type Megabytes = Int
  where 0 <= it <= max_megabytes, "Enter a whole number of megabytes, from 0 to 1,000,000,000."

pub const bytes_in_megabyte = 1_000_000

type Thousandths = Decimal(3)

table Unit | bytes: Int {
  kb       | 1_000
  mb       | 1_000_000
  gb       | 1_000_000_000
  tb       | 1_000_000_000_000
}

// Reads a number and its unit, such as "1,200" and "MB" or "1.5" and "gb/day".
pub fn read_bytes(number: Str, unit_name: Str) -> Int? {
  lower_name = unit_name.lower_ascii()
  unit = try Unit.from_name(lower_name.strip_suffix("/day") else lower_name)
  amount = try Thousandths.read(try without_commas(number))
  if amount.units < 0 { none } else { amount.units.checked_mul(unit.bytes / 1_000) }
}

// A comma has to have three digits after it, so that nobody's 1,5 GB is taken for 15.
fn without_commas(number: Str) -> Text? {
  groups = number.cut('.').0.split(',').list()
  if groups[1..].all(group => group.size == 3) { number.replace(",", "") } else { none }
}

pub fn show(megabytes: Int) -> Text { "{megabytes.with_commas()} MB" }
