import random { Rng }
import ./drawn_values { pick }
import ./grouping { lots_of }
import ./lots

fn if_readable(line: Str) -> (Int, Str)? {
  volume_and_sample(line) catch _ { none }
}

// ## Numbers and units

test "a volume can be written in several ways" {
  volume = each(
    "1200 MB ",
    "1.199999999999 GB ",
    "0.0012 TB ",
    "1,200MB ",
    "1.2 GB\t",
    "1.2gb/day | ",
    "1200000 KB,",
    "1200\t",
    "1200\tMB\t",
  )
  expect lots_of("{volume}ping\r\n") == ["1 General: ping = 1200"]
}

test "a line with no clear volume is a problem, and the rest are still read" {
  line = each(
    "GET /",
    "200 GET /",
    "2027-01-08 up",
    "1,5 GB a",
    "1.2.3 GB a",
    "99999999999 TB a",
    "-5 MB a",
    "5 MiB a",
    "5\tGiB\ta",
    "5\tPB/day\ta",
    "99999999\tTB\ta",
    "MB a",
    "é",
  )
  expect lots.read("1 MB a\n\n{line}").problems
    == ["Line 3 doesn't begin with a daily volume, such as 250 MB or 1.5 GB."]
  expect lots.read("1 MB a\n\n{line}").lots.size == 1
}

test "a volume that can't be read isn't taken for another" {
  line = each("5000000\tbytes\ta", "5\tG\ta", "5 GB/node a", "0,500 GB a")
  expect lots.read(line).problems
    == ["Line 1 doesn't begin with a daily volume, such as 250 MB or 1.5 GB."]
}

test "no volume is lost from a long fraction of a large unit" {
  line = each("0.0000009 TB a", "0.0009 GB a", "0.9 MB a", "900 KB a")
  expect lots_of("{line}\n".repeat(100)) == ["1 General: a = 90"]
}

test "a volume is read to the byte, in any unit" (amount: u32) {
  (unit, places) = each(("KB", 3), ("MB", 6), ("GB", 9), ("TB", 12))
  (pasted, scale) = (Int(amount) * 1_001, 10.pow(places))
  number = "{(pasted / scale).with_commas()}.{(pasted % scale).zero_pad(places)}"
  expect if_readable("{number} {unit} ping")?.0 == pasted
}

test "a volume in any unit, for any period, is read truly or refused" {
  (name, bytes) = each(
    ("B", 1),
    ("bytes", 1),
    ("K", 1_000),
    ("kilobytes", 1_000),
    ("MB", 1_000_000),
    ("Mi", 1_048_576),
    ("Mbit", 125_000),
    ("Mbps", 125_000 * 86_400),
    ("G", 1_000_000_000),
    ("GB", 1_000_000_000),
    ("GB.", 1_000_000_000),
    ("GBs", 1_000_000_000),
    ("Gigabyte", 1_000_000_000),
    ("gibibytes", 1_073_741_824),
  )

  (period, a_day) =
    each(("", 1), ("day", 1), ("d", 1), ("h", 24), ("Hour", 24), ("min", 1_440), ("s", 86_400))
  rate = if period.is_empty() { Text("") } else { "{each("/", " / ", " /", " per ")}{period}" }
  gap = each(" ", "\t")
  line = "5{gap}{name}{rate}{each(" ", "\t", ",", "|")}ping"
  if if_readable(line) is some((found, _)) { expect (line, found) == (line, 5 * bytes * a_day) }
}

test "a sample may begin like a unit or a period" {
  sample =
    each("k8s up", "m.s.Mailer up", "B-tree split", "t=5 up", "E\tdown", "/health ok", "per user")
  expect if_readable("5{each("\t", " MB ")}{sample}") == some((5_000_000, sample))
}

test "a number's commas are only read where they divide its thousands" (digits: u16) {
  number = "{each("", "0", "00")}{digits},{each("5", "50", "500", "5000")}"
  whole = number.replace(",", "").to_int() else panic("it's all digits")
  expect if_readable("{number} KB ping")?.0
    == if number == whole.with_commas() { some(whole * 1_000) } else { none }
}

// ## Periods

const other_period = "Line 1 has a volume for another period than a day. If those words are the sample's own, write /day after the unit, as in 250 MB/day."

test "a volume for another period is refused" {
  line = each(
    "5 GB per hour: queue full 1",
    "5 GB Per Hour; queue full 1",
    "5 GB an hour queue full 1",
    "5 GB hourly queue full 1",
    "5 GB a week queue full 1",
    "5 GB per 7 days queue full 1",
    "5\tper hour\tqueue full 1",
    "5\tGB/hour\ta",
    "5 GB per hour a",
    "5 MB /s/7 ok",
  )
  expect lots.read(line) == lots.Reading { lots: [], problems: [other_period] }
}

test "words that say a volume is a day's aren't a part of the sample" {
  paste = """
    5 GB per day cache miss 1
    50 MB a day: cache miss 2
    100 MB cache miss 3
    30 MB/day hourly backup 4 done
    20 MB per day hourly backup 5 done
    7 MB per user quota hit
    3 MB a daylight shift
    """

  expect lots_of(paste) == [
    "1 General: cache miss <*> = 5150",
    "2 General: hourly backup <*> done = 50",
    "3 General: per user quota hit = 7",
    "4 General: a daylight shift = 3",
  ]
  expect lots.look_up(lots.read(paste).lots, "cache miss 9")?.number == 1
  expect lots.look_up(lots.read(paste).lots, "hourly backup 9 done")?.number == 2
}

test "a colon or a bar that divides a volume from its sample is dropped, and any other stays" {
  paste = """
    5 GB per day : cache miss 1
    20 MB per day：cache miss 2
    3 MB/day : cache miss 3
    7 MB | INFO | job 5 done
    2 GB yearly report 1
    """

  expect lots_of(paste) == [
    "1 General: cache miss <*> = 5020",
    "2 General: yearly report <*> = 2000",
    "3 General: INFO | job <*> done = 7",
    "4 General: : cache miss <*> = 3",
  ]
}

// ## Any period, in any words

fn in_any_case(edit rng: Rng, words: Str) -> Text {
  letters = words.chars.list().map(it => if rng.below(3) == 0 { it.upper_ascii() } else { it })
  letters.map(it => "{it}").join("")
}

// Each of these is 5 MB, with what divides it from the next word.
const volumes: [Str] = ["5 MB ", "5mb  ", "5\t", "5\tMB\t", "5,000 KB, ", "5 MB | "]

const gaps: [Str] = [" ", " ", "  ", "\t", "\u{a0}"]

const drawn_units: [Str] = [
  "ms", "s", "sec", "secs", "second", "seconds", "m", "min", "mins", "minute", "minutes", "h", "hr",
  "hrs", "hour", "hours", "w", "wk", "week", "weeks", "fortnight", "mo", "month", "months",
  "quarter", "y", "yr", "year", "years", "annum",
]

fn draw_other_period(edit rng: Rng) -> Text {
  if rng.below(5) == 0 { return pick(edit rng, ["hourly", "weekly", "monthly"]) }
  gap = pick(edit rng, gaps)
  lead = pick(edit rng, ["per{gap}", "per-", "a{gap}", "an{gap}", "/", "/{gap}"].map(it => it[..]))
  number = pick(edit rng, ["", "", "", "7", "30 ", "1.5 ", "1,000 ", "7-", "two ", "forty-eight "])
  is_in_days = not number.is_empty() and rng.below(3) == 0
  "{lead}{number}{pick(edit rng, if is_in_days { ["d", "day", "days"] } else { drawn_units })}"
}

fn draw_punctuation(edit rng: Rng) -> Text {
  ascii = ` !"#$%&'()*+,-./:;<=>?@[\]^_{|}~`
  if rng.below(4) == 0 { return pick(edit rng, ["\t", "：", "—", "\u{a0}", "`"]) }
  "{Char(ascii[rng.below(ascii.size)])}"
}

test "a volume for any other period is refused, whatever punctuation comes next" (seed: u64) {
  var rng = random.new(seed)
  for _ in 0..100 {
    period = draw_other_period(edit rng)
    is_joined = period.starts_with("/") and rng.below(2) == 0
    volume = if is_joined { Text("5 MB") } else { pick(edit rng, volumes) }
    ending = "{draw_punctuation(edit rng)}{pick(edit rng, ["", " queue full", "queue full"])}"
    line = "{volume}{in_any_case(edit rng, period)}{ending}"
    reading = lots.read(line)
    expect (line, reading.lots.size, reading.problems.size) == (line, 0, 1)
    expect reading.problems[0].starts_with("Line 1 ") and reading.problems[0].contains("/day")
  }
}

// The daily volume and the sample of each lot that a line makes.
fn as_read(line: Str) -> List<Text> {
  lots.read(line).lots.map(lot => "{lot.volume} {lot.examples[0]}")
}

test "after any words for a day, the rest is the sample, whatever it says" (seed: u64) {
  var rng = random.new(seed)
  for _ in 0..100 {
    day = pick(
      edit rng,
      ["per{pick(edit rng, gaps)}day", "a day", "/day", "/ day"].map(it => it[..]),
    )
    is_joined = day.starts_with("/") and rng.below(2) == 0
    volume = if is_joined { Text("5 MB") } else { pick(edit rng, volumes) }
    divider = pick(edit rng, [" ", "\t", ": ", ":", ":\t", ", ", " | "])
    start = if rng.below(2) == 0 {
      draw_other_period(edit rng)
    } else {
      pick(edit rng, ["cache", "per day", "a day:", "/day", "::1", "GB", "7", "缓存"])
    }

    line = "{volume}{in_any_case(edit rng, day)}{divider}{start} miss"
    expect (line, as_read(line)) == (line, ["5 {start} miss"])
  }
}

test "words that only begin like a period are the sample's own" {
  sample = each(
    "per user quota hit",
    "per 7 users",
    "a daylight shift",
    "a day-long job",
    "a day's report",
    "a secondary failed",
    "an hourglass",
    "another day",
    "hourlyreport sent",
    "a5s ready",
    "/day/report ok",
    "/days ok",
    "/s3 ok",
    "/sécurité ok",
    "/ws closed",
    "/ 200 5ms",
  )
  expect as_read("{volumes[each(0..volumes.size)]}{sample}") == ["5 {sample}"]
}
