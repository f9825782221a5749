import ./example_selectors { paste_to_select, selectors_of, usual_selectors }

fn summary(paste: Str) -> List<Text> {
  read(paste).lots.map(lot => "{lot.number} {lot.section}: {lot.pattern} = {lot.volume}")
}

fn sample_if_read(line: Str) -> Sample? {
  read_sample(line) catch _ { none }
}

test "lines that differ only in numbers and identifiers are one lot, with their volumes added" {
  paste = """
    40 MB cache miss for user=ann
    1.5 GB GET /health 200 3ms
    60 MB cache miss for user=bo
    500 MB GET /health 503 1,200ms
    """

  expect summary(paste)
    == ["1 General: GET /health <*> <*> = 2000", "2 General: cache miss for user=<*> = 100"]
  expect read(paste).lots[1].examples == ["cache miss for user=ann", "cache miss for user=bo"]
}

// Each lot's volume, and how many lines it's from.
fn sizes(lines: [Str]) -> List<(Int, Int)> {
  read(lines.join("\n")).lots.map(lot => (Int(lot.volume), lot.line_count))
}

test "a time in microseconds is in the same lot as one in milliseconds" {
  // The first has the micro sign, and the second has the Greek letter.
  fast = "900 MB INFO api GET /orders/17 200 took {each("850\u{b5}s", "850.25\u{3bc}s")}"
  expect sizes([fast, "100 MB INFO api GET /orders/92 200 took 1.2ms"]) == [(1000, 2)]
}

test "lines that differ only in a MAC address are one lot" {
  lines: [Str] = [
    "10 MB DHCPACK to 00:1a:2b:3c:4d:5e",
    "20 MB DHCPACK to ac:de:48:00:11:22",
    "30 MB DHCPACK to 00:1a:ff:3c:4d:be",
    "40 MB DHCPACK to AA-BB-CC-DD-EE-FF",
  ]
  expect sizes(lines) == [(100, 4)]
}

test "lines that differ only in an IP address are one lot" {
  lines: [Str] = [
    "5 MB conn from 2001:db8::1",
    "5 MB conn from ::1",
    "5 MB conn from 2001:db8::abc",
    "5 MB conn from ::ffff:10.0.0.1",
    "5 MB conn from [::1]:8080",
    "5 MB conn from 10.0.0.1:8080",
  ]
  expect sizes(lines) == [(30, 6)]
}

test "lines that differ in a word, or in a value that looks like one, are separate lots" {
  expect sizes(["5 MB Db::add failed", "5 MB Db::feed failed"]) == [(5, 1), (5, 1)]
  expect sizes(["5 MB 订单123已支付", "5 MB 订单456已取消", "5 MB 订单789已支付"])
    == [(10, 2), (5, 1)]
  expect sizes(["5 MB pod fluentd-x7k2p ready", "5 MB pod fluentd-bqzwt ready"]) == [(5, 1), (5, 1)]
}

test "lines that differ in a word after a field's value are separate lots" {
  line = each("user=ann|action=WORD", "<job id=5>WORD</job>", "id=5->WORD", "session=abc(WORD)")
  expect sizes(["5 MB {line.replace("WORD", "login")}", "7 MB {line.replace("WORD", "purge")}"])
    == [(7, 1), (5, 1)]
}

test "failures don't share a lot with successes, in Chinese or with JSON's escapes" {
  paste = [
    "900 MB 支付 order_id=1001！成功",
    "20 MB 支付 order_id=1002！失败",
    `900 MB {"msg": "\u652f\u4ed8\u6210\u529f"}`,
    `20 MB {"msg": "\u652f\u4ed8\u5931\u8d25"}`,
    `900 MB {"log":"order_id=1001\tpaid\n"}`,
    `20 MB {"log":"order_id=1002\tfailed\n"}`,
  ]

  found = read(paste.join("\n")).lots
  expect found.map(lot => Int(lot.volume)) == [900, 900, 900, 20, 20, 20]
  expect look_up(found, `{"log":"order_id=7\tfailed\n"}`)?.volume == 20
}

test "lines that differ in a word are separate lots, whatever comes before it" {
  (one, other) = each(
    ("order_id=1？成功", "order_id=2？失败"),
    ("user=al【成功】", "user=bob【失败】"),
    ("user=al「成功」", "user=bob「失敗」"),
    (`{"log":"\u003cinfo\u003e x"}`, `{"log":"\u003cerror\u003e x"}`),
    ("order_id=1001\u{a0}paid", "order_id=1002\u{a0}failed"),
    ("发送给bob@example.com成功", "发送给bob@example.com失败"),
  )
  expect sizes(["5 MB {one}", "7 MB {other}"]) == [(7, 1), (5, 1)]
}

// Whether these make one lot, which is found for each of them even if only the first is pasted.
fn share_a_lot(samples: [Str]) -> Bool {
  first_alone = read("10 MB {samples[0]}").lots
  read(samples.map(it => "10 MB {it}").join("\n")).lots.map(it => Int(it.volume))
      == [10 * samples.size]
    and samples.all(it => look_up(first_alone, it) is not none)
}

test "lines that differ only in a number or a name are one lot, even with backslashes" {
  expect share_a_lot([`{"msg": "\u8ba2\u535517"}`, `{"msg": "\u8ba2\u535518"}`])
  expect share_a_lot([`{"user": "\u5f20\u4e09"}`, `{"user": "bob"}`])
  expect share_a_lot([`user=CORP\tom signed in`, `user=CORP\bob signed in`])
}

test "a padded number is in the same lot as one that fills its width" {
  expect share_a_lot(["[ 9999.123456] eth0: link up", "[10000.123456] eth0: link up"])
  expect share_a_lot(["done ( 5%)", "done (55%)"])
  expect share_a_lot(["worker [5 ] idle", "worker [55] idle"])
  expect share_a_lot(["size=  512kB", "size=10240kB"])
}

test "an email address with an accent is in the same lot as one without" {
  expect share_a_lot([
    "mail to josé@example.com",
    "mail to ann@münchen.de",
    "mail to bob@example.com",
  ])
}

test "the lines that README.md says are split make two lots" {
  (one, other) = each(
    (`msg="user=CORP\tom"`, `msg="user=CORP\bob"`),
    ("|  5|", "|555|"),
    ("id= 5/paid", "id=55/paid"),
    ("to иван@example.com", "to bob@example.com"),
    ("to root@localhost", "to www@localhost"),
    (`user="Ann Lee"`, "user=bo"),
  )
  expect sizes(["10 MB/day x {one}", "10 MB/day x {other}"]) == [(10, 1), (10, 1)]
}

test "the lines that README.md says are joined make one lot" {
  (one, other) = each(
    ("id=5:failed", "id=6:ok"),
    (`id=1\tpaid`, `id=2\tfailed`),
    ("user=张三登录", "user=李四退出"),
  )
  expect sizes(["10 MB/day x {one}", "10 MB/day x {other}"]) == [(20, 2)]
}

test "a selector matches a sample as it was pasted, with its escapes" {
  paste = `5 MB {"msg": "\u5931\u8d25"}`
  (match_text, is_taken) = each((`*\\u5931*`, true), ("*失败*", false))
  expect (read(paste, selectors_of([("Failures", match_text)])).lots[0].selector is not none)
    == is_taken
}

test "a field isn't an id just because its name is in capitals and ends in ID" {
  field = each("PAID", "VALID")
  expect sizes(["5 MB order 1 {field}=yes", "7 MB order 2 {field}=no"]) == [(7, 1), (5, 1)]
}

test "lines that differ only in a person's name or address are one lot" {
  (one, other) = each(
    (`user="Ann Lee"`, `user="Bo Chan"`),
    (`{"customer":"Acme, Inc."}`, `{"customer":"Globex"}`),
    ("user=o'brien", "user=lee"),
    ("sean.o'brien@example.com", "ann@example.com"),
  )
  expect sizes(["5 MB login {one} ok", "7 MB login {other} ok"]) == [(12, 2)]
}

test "a lot is in the section where it first appears, and sections keep their order" {
  expect summary("# Web\n1 MB a 1\n# Mail\n7 MB b\n2 MB a 2\n\n# Web\n5 MB c")
    == ["1 Web: c = 5", "2 Web: a <*> = 3", "3 Mail: b = 7"]
}

test "a blank heading starts no section, and a lot's examples are its first three that differ" {
  paste = """
    1 MB boot
    # Web
    4 MB miss 1
    4 MB miss 1
    #
    4 MB miss 2
    4 MB miss 3
    4 MB miss 4
    2 MB hit
    """

  expect summary(paste) == ["1 General: boot = 1", "2 Web: miss <*> = 20", "3 Web: hit = 2"]
  misses = copy read(paste).lots[1]
  expect misses.line_count == 5 and misses.examples == ["miss 1", "miss 2", "miss 3"]
}

test "headings that begin with the same 80 bytes are one section" {
  start = "a".repeat(80)
  expect read("# {start}b\n2 MB hit\n# {start}c\n1 MB miss").lots.map(lot => copy lot.section)
    == [start, start]
}

test "a volume can be written in several ways" {
  volume = each(
    "1200 MB ",
    "1.199999999999 GB ",
    "0.0012 TB ",
    "1,200MB ",
    "1.2 GB\t",
    "1.2gb/day | ",
    "1200000 KB,",
    "1200\t",
    "1200\tMB\t",
  )
  expect summary("{volume}ping\r\n") == ["1 General: ping = 1200"]
}

test "a lot's volume is rounded up once, after its lines are added" {
  expect summary("400 KB a 1\n400 KB a 2\n400 KB a 3\n0 KB b")
    == ["1 General: a <*> = 2", "2 General: b = 1"]
}

test "a line with no clear volume is a problem, and the rest are still read" {
  line = each(
    "GET /",
    "200 GET /",
    "2027-01-08 up",
    "1,5 GB a",
    "1.2.3 GB a",
    "99999999999 TB a",
    "-5 MB a",
    "5 MiB a",
    "5\tGiB\ta",
    "5\tPB/day\ta",
    "99999999\tTB\ta",
    "MB a",
    "é",
  )
  expect read("1 MB a\n\n{line}").problems
    == ["Line 3 doesn't begin with a daily volume, such as 250 MB or 1.5 GB."]
  expect read("1 MB a\n\n{line}").lots.size == 1
}

test "a volume that can't be read isn't taken for another" {
  line = each("5000000\tbytes\ta", "5\tG\ta", "5 GB/node a", "0,500 GB a")
  expect read(line).problems
    == ["Line 1 doesn't begin with a daily volume, such as 250 MB or 1.5 GB."]
}

const other_period = "Line 1 has a volume for another period than a day. If those words are the sample's own, write /day after the unit, as in 250 MB/day."

test "a volume for another period is refused" {
  line = each(
    "5 GB per hour: queue full 1",
    "5 GB Per Hour; queue full 1",
    "5 GB an hour queue full 1",
    "5 GB hourly queue full 1",
    "5 GB a week queue full 1",
    "5 GB per 7 days queue full 1",
    "5\tper hour\tqueue full 1",
    "5\tGB/hour\ta",
    "5 GB per hour a",
    "5 MB /s/7 ok",
  )
  expect read(line) == Reading { lots: [], problems: [other_period] }
}

test "words that say a volume is a day's aren't a part of the sample" {
  paste = """
    5 GB per day cache miss 1
    50 MB a day: cache miss 2
    100 MB cache miss 3
    30 MB/day hourly backup 4 done
    20 MB per day hourly backup 5 done
    7 MB per user quota hit
    3 MB a daylight shift
    """

  expect summary(paste) == [
    "1 General: cache miss <*> = 5150",
    "2 General: hourly backup <*> done = 50",
    "3 General: per user quota hit = 7",
    "4 General: a daylight shift = 3",
  ]
  expect look_up(read(paste).lots, "cache miss 9")?.number == 1
  expect look_up(read(paste).lots, "hourly backup 9 done")?.number == 2
}

test "a colon or a bar that divides a volume from its sample is dropped, and any other stays" {
  paste = """
    5 GB per day : cache miss 1
    20 MB per day：cache miss 2
    3 MB/day : cache miss 3
    7 MB | INFO | job 5 done
    2 GB yearly report 1
    """

  expect summary(paste) == [
    "1 General: cache miss <*> = 5020",
    "2 General: yearly report <*> = 2000",
    "3 General: INFO | job <*> done = 7",
    "4 General: : cache miss <*> = 3",
  ]
}

test "the limits are explained" {
  expect read(" ".repeat(400_001)).problems
    == ["That's over 400 KB. A few samples of each line will do."]
  expect read("5 MB").problems == ["Line 1 has a volume but no sample."]
  expect read("5 MB {"x".repeat(1_996)}").problems == ["Line 1 is longer than 2,000 bytes."]
  expect read("1000 TB a\n1 KB a").problems
    == ["Line 2 brings its lot to more than a petabyte a day."]

  lines = List.filled_by(501, i => "1 MB {"x".repeat(i + 1)}")
  expect read(lines.join("\n")).problems == ["Line 501 would make more than 500 lots."]
}

test "no volume is lost or counted twice" (lines: List<(u16, Text)>) {
  pasted =
    lines.map(((volume, text)) => "{Int(volume) + 1} MB x{text.replace("\n", " ").first_bytes(99)}")
  reading = read(pasted.join("\n"))
  expect reading.problems.is_empty()
  expect total_volume(reading.lots) == lines.sum(line => Int(line.0) + 1)
  expect reading.lots.sum(lot => lot.line_count) == lines.size
}

test "no volume is lost from a long fraction of a large unit" {
  line = each("0.0000009 TB a", "0.0009 GB a", "0.9 MB a", "900 KB a")
  expect summary("{line}\n".repeat(100)) == ["1 General: a = 90"]
}

test "a volume is read to the byte, in any unit" (amount: u32) {
  (unit, places) = each(("KB", 3), ("MB", 6), ("GB", 9), ("TB", 12))
  (pasted, scale) = (Int(amount) * 1_001, 10.pow(places))
  number = "{(pasted / scale).with_commas()}.{(pasted % scale).zero_pad(places)}"
  expect sample_if_read("{number} {unit} ping")?.bytes == pasted
}

test "a volume in any unit, for any period, is read truly or refused" {
  (name, bytes) = each(
    ("B", 1),
    ("bytes", 1),
    ("K", 1_000),
    ("kilobytes", 1_000),
    ("MB", 1_000_000),
    ("Mi", 1_048_576),
    ("Mbit", 125_000),
    ("Mbps", 125_000 * 86_400),
    ("G", 1_000_000_000),
    ("GB", 1_000_000_000),
    ("GB.", 1_000_000_000),
    ("GBs", 1_000_000_000),
    ("Gigabyte", 1_000_000_000),
    ("gibibytes", 1_073_741_824),
  )

  (period, a_day) =
    each(("", 1), ("day", 1), ("d", 1), ("h", 24), ("Hour", 24), ("min", 1_440), ("s", 86_400))
  rate = if period.is_empty() { Text("") } else { "{each("/", " / ", " /", " per ")}{period}" }
  gap = each(" ", "\t")
  line = "5{gap}{name}{rate}{each(" ", "\t", ",", "|")}ping"
  if sample_if_read(line) is some(sample) {
    expect (line, sample.bytes) == (line, 5 * bytes * a_day)
  }
}

test "a sample may begin like a unit or a period" {
  sample =
    each("k8s up", "m.s.Mailer up", "B-tree split", "t=5 up", "E\tdown", "/health ok", "per user")
  expect sample_if_read("5{each("\t", " MB ")}{sample}") is some(found)
    and found.bytes == 5_000_000
    and found.text == sample
}

test "a number's commas are only read where they divide its thousands" (digits: u16) {
  number = "{each("", "0", "00")}{digits},{each("5", "50", "500", "5000")}"
  whole = number.replace(",", "").to_int() else panic("it's all digits")
  expect sample_if_read("{number} KB ping")?.bytes
    == if number == whole.with_commas() { some(whole * 1_000) } else { none }
}

test "any text can be read" (start: Text, rest: Text) {
  expect read("{start}\n1{rest}\n1 MB{rest}").lots.all(lot => lot.volume >= 1)
}

// ## Selectors

fn selected(paste: Str, pairs: [(Str, Str)]) -> List<Text> {
  read(paste, selectors_of(pairs)).lots.map(lot => {
    name = if lot.selector is some(origin) { "{origin.name} " } else { Text("") }
    exceptions = lot.exceptions.map(number => " except {number}").join("")
    "{lot.number} {lot.section}: {name}`{lot.pattern}` = {lot.volume}{exceptions}"
  })
}

test "each selector's lines are one lot, and one that takes no line makes none" {
  expect read(paste_to_select).lots.map(lot => Int(lot.volume)) == [12_040, 905, 60, 50]
  expect selected(paste_to_select, usual_selectors) == [
    "1 Web: `GET /pay <*> <*>` = 12000 except 3",
    "2 Web: `GET /cart <*> <*>` = 900 except 3",
    "3 Web: Server errors `GET * 5?? *` = 45",
    "4 Jobs: Cron `* cron job done` = 110",
  ]
}

test "a line goes to the first selector that matches it" {
  cart: [(Str, Str)] = [("Cart", "GET /cart *")]
  expect selected(paste_to_select, cart + usual_selectors)[1..3]
    == ["2 Web: Cart `GET /cart *` = 905", "3 Web: Server errors `GET * 5?? *` = 40 except 2"]
  expect selected(paste_to_select, usual_selectors + cart)[1..3]
    == ["2 Web: Cart `GET /cart *` = 900 except 3", "3 Web: Server errors `GET * 5?? *` = 45"]
}

test "a match is compared with the whole sample, and its lot is rounded up once" {
  paste = ["a?b 1", "a?b   2", "axb 3", "aéb 4", "A?b 5"].map(it => "400 KB {it}").join("\n")
  (match_text, examples, line_count, volume) = each(
    (`a\?b ?`, "a?b 1|a?b   2", 2, 1),
    ("a?b ?", "a?b 1|a?b   2|axb 3", 4, 2),
    ("a?b", "", 0, 0),
    ("*a?b 1*", "a?b 1", 1, 1),
    ("400 KB *", "", 0, 0),
  )

  taken =
    read(paste, selectors_of([("Some", match_text)])).lots.filter(it => it.selector is not none)
  expect taken.flat_map(lot => copy lot.examples).join("|") == examples
  expect taken.sum(lot => lot.line_count) == line_count and total_volume(taken) == volume
}

test "a match that's spelled like a pattern doesn't get that pattern's lines" {
  expect selected("5 MB a 1\n7 MB a <x>", [("Tags", "a <*>")])
    == ["1 General: Tags `a <*>` = 7", "2 General: `a <*>` = 5"]
}

test "the limits count lots after selectors" {
  lines = List.filled_by(501, i => "1 MB {"x".repeat(i + 1)}").join("\n")
  expect read(lines, selectors_of([("One", "?"), ("Two", "??")])).problems
    == ["Line 501 would make more than 500 lots."]
  expect read("1 MB y\n{lines}", selectors_of([("Most", "xxx*")])).problems.is_empty()
  expect read("1000 TB a\n1 KB b", selectors_of([("All", "*")])).problems
    == ["Line 2 brings its lot to more than a petabyte a day."]
}

test "a line is looked up by the same rules, without the selectors that took no line" {
  found = read(paste_to_select, selectors_of(usual_selectors)).lots
  (line, number) = each(
    ("GET /login 504 3ms", some(3)),
    (" GET  /pay\t500 3ms ", some(3)),
    ("Mar 2 cron job done", some(4)),
    ("GET /pay 201 1ms", some(1)),
    ("GET /pay 418 1ms", some(1)),
    ("GET /login 200 3ms", none),
    ("5 MB GET /pay 200 1ms", none),
    ("", none),
  )
  expect look_up(found, line)?.number == number
}

test "a lot that an earlier release grouped differently is known by its examples" {
  found = read("{paste_to_select}\n1 MB took 850µs", selectors_of(usual_selectors)).lots
  expect not found.any(lot => lot.has_outdated_pattern())
  expect Lot { ..found[4], pattern: "took <*>µs" }.has_outdated_pattern()
}

// With so few words, lines and matches often overlap. 1 and 22 have one pattern.
type Word = a | b | one | twenty_two
type Part = word(Word) | any_text | any_one
type Line = (Word, Word)
type Rule = (Part, Part)

table spelled(word: Word) -> Str {
  :a          => "a"
  :b          => "b"
  :one        => "1"
  :twenty_two => "22"
}

table written(part: Part) -> Str {
  :word(word) => spelled(word)
  :any_text   => "*"
  :any_one    => "?"
}

table covers(part: Part, word: Word) -> Bool {
  :word(wanted) | _ => wanted == word
  :any_text     | _ => true
  :any_one      | _ => word != :twenty_two
}

fn blanked(word: Word) -> Str {
  if word is :a | :b { spelled(word) } else { "<*>" }
}

// Each selector that fits the line, by name and in order, and then its pattern.
fn labels_that_fit(line: Line, rules: [Rule]) -> List<Text> {
  var labels = List<Text>()
  for place, rule in rules {
    if covers(rule.0, line.0) and covers(rule.1, line.1) { labels.push("rule {place}") }
  }

  labels + ["{blanked(line.0)} {blanked(line.1)}"]
}

fn label_of(lot: Lot) -> Text { lot.selector?.name else lot.pattern }

test "lots, exceptions and lookups agree with a slow model" (
  pasted: List<(u8, Line)>,
  rules: List<Rule>,
) {
  paste =
    pasted.map(((volume, line)) => "{Int(volume) + 1} MB {spelled(line.0)} \t{spelled(line.1)}")
  found = read(
    paste.join("\n"),
    List.filled_by(rules.size, id => Selector {
      id,
      name: "rule {id}",
      match_text: "{written(rules[id].0)} {written(rules[id].1)}",
    }),
  ).lots

  fitting = pasted.map(((volume, line)) => (Int(volume) + 1, labels_that_fit(line, rules)))
  made = Set.of(fitting.map(it => copy it.1[0]))
  expect found.size == made.size and Set.of(found.map(label_of)) == made
  for lot in found {
    label = label_of(lot)
    expect lot.volume == fitting.sum(it => if it.1[0] == label { it.0 } else { 0 })
    takers =
      found.filter(other => fitting.any(it => it.1[0] == label_of(other) and it.1[1..].has(label)))
    expect lot.exceptions == takers.map(it => it.number)
  }

  for first in Word.all {
    for second in Word.all {
      expect look_up(found, "{spelled(first)} {spelled(second)}").map(label_of)
        == labels_that_fit((first, second), rules).first_where(it => made.has(it))
    }
  }
}
