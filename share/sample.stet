// A day of logs from a made-up shop, for trying the app.
pub const lines: Str = embed "sample_lines.txt"
