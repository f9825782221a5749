// Volumes, storage, credit and pledges all have one unit, which is a megabyte a day.

// This is a petabyte a day. The product of two such amounts still fits in an Int.
pub const max_megabytes = 1_000_000_000

pub type Megabytes = Int
  where 0 <= it <= max_megabytes, "Enter a whole number of megabytes, from 0 to 1,000,000,000."

pub const bytes_in_megabyte = 1_000_000

pub fn show(megabytes: Int) -> Text { "{megabytes.with_commas()} MB" }
