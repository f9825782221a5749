// A day of logs from a made-up shop, for trying the app.
pub const lines: Str = embed "sample_lines.txt"

// The lines come to 52,000 MB a day, so over half of that has to go.
pub const storage = 24_000

pub const credits: [(Str, Int)] = [
  ("Payments", 7_000), ("Search", 6_000), ("Platform", 7_000), ("Security", 4_000),
]
