// Whatever period a pasted line gives, its volume is read as a day's only if it is one.
import random { Rng }
import ./lots
import ./patterns { pick }

fn in_any_case(edit rng: Rng, words: Str) -> Text {
  letters = words.chars.list().map(it => if rng.below(3) == 0 { it.upper_ascii() } else { it })
  letters.map(it => "{it}").join("")
}

// Each of these is 5 MB, with what divides it from the next word.
const volumes: [Str] = ["5 MB ", "5mb  ", "5\t", "5\tMB\t", "5,000 KB, ", "5 MB | "]

const gaps: [Str] = [" ", " ", "  ", "\t", "\u{a0}"]

const drawn_units: [Str] = [
  "ms", "s", "sec", "secs", "second", "seconds", "m", "min", "mins", "minute", "minutes", "h", "hr",
  "hrs", "hour", "hours", "w", "wk", "week", "weeks", "fortnight", "mo", "month", "months",
  "quarter", "y", "yr", "year", "years", "annum",
]

fn draw_other_period(edit rng: Rng) -> Text {
  if rng.below(5) == 0 { return pick(edit rng, ["hourly", "weekly", "monthly"]) }
  gap = pick(edit rng, gaps)
  lead = pick(edit rng, ["per{gap}", "per-", "a{gap}", "an{gap}", "/", "/{gap}"].map(it => it[..]))
  number = pick(edit rng, ["", "", "", "7", "30 ", "1.5 ", "1,000 ", "7-", "two ", "forty-eight "])
  is_in_days = not number.is_empty() and rng.below(3) == 0
  "{lead}{number}{pick(edit rng, if is_in_days { ["d", "day", "days"] } else { drawn_units })}"
}

fn draw_punctuation(edit rng: Rng) -> Text {
  ascii = ` !"#$%&'()*+,-./:;<=>?@[\]^_{|}~`
  if rng.below(4) == 0 { return pick(edit rng, ["\t", "：", "—", "\u{a0}", "`"]) }
  "{Char(ascii[rng.below(ascii.size)])}"
}

test "a volume for any other period is refused, whatever punctuation comes next" (seed: u64) {
  var rng = random.new(seed)
  for _ in 0..100 {
    period = draw_other_period(edit rng)
    is_joined = period.starts_with("/") and rng.below(2) == 0
    volume = if is_joined { Text("5 MB") } else { pick(edit rng, volumes) }
    ending = "{draw_punctuation(edit rng)}{pick(edit rng, ["", " queue full", "queue full"])}"
    line = "{volume}{in_any_case(edit rng, period)}{ending}"
    reading = lots.read(line)
    expect (line, reading.lots.size, reading.problems.size) == (line, 0, 1)
    expect reading.problems[0].starts_with("Line 1 ") and reading.problems[0].contains("/day")
  }
}

// The daily volume and the sample of each lot that a line makes.
fn as_read(line: Str) -> List<Text> {
  lots.read(line).lots.map(lot => "{lot.volume} {lot.examples[0]}")
}

test "after any words for a day, the rest is the sample, whatever it says" (seed: u64) {
  var rng = random.new(seed)
  for _ in 0..100 {
    day = pick(
      edit rng,
      ["per{pick(edit rng, gaps)}day", "a day", "/day", "/ day"].map(it => it[..]),
    )
    is_joined = day.starts_with("/") and rng.below(2) == 0
    volume = if is_joined { Text("5 MB") } else { pick(edit rng, volumes) }
    divider = pick(edit rng, [" ", "\t", ": ", ":", ":\t", ", ", " | "])
    start = if rng.below(2) == 0 {
      draw_other_period(edit rng)
    } else {
      pick(edit rng, ["cache", "per day", "a day:", "/day", "::1", "GB", "7", "缓存"])
    }

    line = "{volume}{in_any_case(edit rng, day)}{divider}{start} miss"
    expect (line, as_read(line)) == (line, ["5 {start} miss"])
  }
}

test "words that only begin like a period are the sample's own" {
  sample = each(
    "per user quota hit",
    "per 7 users",
    "a daylight shift",
    "a day-long job",
    "a day's report",
    "a secondary failed",
    "an hourglass",
    "another day",
    "hourlyreport sent",
    "a5s ready",
    "/day/report ok",
    "/days ok",
    "/s3 ok",
    "/sécurité ok",
    "/ws closed",
    "/ 200 5ms",
  )
  expect as_read("{volumes[each(0..volumes.size)]}{sample}") == ["5 {sample}"]
}
