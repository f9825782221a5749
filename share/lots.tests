import ./example_selectors { paste_to_select, selectors_of, usual_selectors }
import ./grouping { lots_of, make_two_lots, share_a_lot }

test "lines that differ only in numbers and identifiers are one lot, with their volumes added" {
  paste = """
    40 MB cache miss for user=ann
    1.5 GB GET /health 200 3ms
    60 MB cache miss for user=bo
    500 MB GET /health 503 1,200ms
    """

  expect lots_of(paste)
    == ["1 General: GET /health <*> <*> = 2000", "2 General: cache miss for user=<*> = 100"]
  expect read(paste).lots[1].examples == ["cache miss for user=ann", "cache miss for user=bo"]
}

test "a time in microseconds is in the same lot as one in milliseconds" {
  // The first has the micro sign, and the second has the Greek letter.
  fast = "INFO api GET /orders/17 200 took {each("850\u{b5}s", "850.25\u{3bc}s")}"
  expect share_a_lot([fast, "INFO api GET /orders/92 200 took 1.2ms"])
}

test "lines that differ only in a MAC address are one lot" {
  lines: [Str] = [
    "DHCPACK to 00:1a:2b:3c:4d:5e",
    "DHCPACK to ac:de:48:00:11:22",
    "DHCPACK to 00:1a:ff:3c:4d:be",
    "DHCPACK to AA-BB-CC-DD-EE-FF",
  ]
  expect share_a_lot(lines)
}

test "lines that differ only in an IP address are one lot" {
  lines: [Str] = [
    "conn from 2001:db8::1",
    "conn from ::1",
    "conn from 2001:db8::abc",
    "conn from ::ffff:10.0.0.1",
    "conn from [::1]:8080",
    "conn from 10.0.0.1:8080",
  ]
  expect share_a_lot(lines)
}

test "lines that differ in a word, or in a value that looks like one, are separate lots" {
  expect make_two_lots("Db::add failed", "Db::feed failed")
  expect make_two_lots("订单123已支付", "订单456已取消")
  expect share_a_lot(["订单123已支付", "订单789已支付"])
  expect make_two_lots("pod fluentd-x7k2p ready", "pod fluentd-bqzwt ready")
}

test "lines that differ in a word after a field's value are separate lots" {
  line = each("user=ann|action=WORD", "<job id=5>WORD</job>", "id=5->WORD", "session=abc(WORD)")
  expect make_two_lots(line.replace("WORD", "login"), line.replace("WORD", "purge"))
}

test "failures don't share a lot with successes, in Chinese or with JSON's escapes" {
  paste = [
    "900 MB 支付 order_id=1001！成功",
    "20 MB 支付 order_id=1002！失败",
    `900 MB {"msg": "\u652f\u4ed8\u6210\u529f"}`,
    `20 MB {"msg": "\u652f\u4ed8\u5931\u8d25"}`,
    `900 MB {"log":"order_id=1001\tpaid\n"}`,
    `20 MB {"log":"order_id=1002\tfailed\n"}`,
  ]

  found = read(paste.join("\n")).lots
  expect found.map(lot => Int(lot.volume)) == [900, 900, 900, 20, 20, 20]
  expect look_up(found, `{"log":"order_id=7\tfailed\n"}`)?.volume == 20
}

test "lines that differ in a word are separate lots, whatever comes before it" {
  (one, other) = each(
    ("order_id=1？成功", "order_id=2？失败"),
    ("user=al【成功】", "user=bob【失败】"),
    ("user=al「成功」", "user=bob「失敗」"),
    (`{"log":"\u003cinfo\u003e x"}`, `{"log":"\u003cerror\u003e x"}`),
    ("order_id=1001\u{a0}paid", "order_id=1002\u{a0}failed"),
    ("发送给bob@example.com成功", "发送给bob@example.com失败"),
  )
  expect make_two_lots(one, other)
}

test "lines that differ only in a number or a name are one lot, even with backslashes" {
  expect share_a_lot([`{"msg": "\u8ba2\u535517"}`, `{"msg": "\u8ba2\u535518"}`])
  expect share_a_lot([`{"user": "\u5f20\u4e09"}`, `{"user": "bob"}`])
  expect share_a_lot([`user=CORP\tom signed in`, `user=CORP\bob signed in`])
}

test "a padded number is in the same lot as one that fills its width" {
  expect share_a_lot(["[ 9999.123456] eth0: link up", "[10000.123456] eth0: link up"])
  expect share_a_lot(["done ( 5%)", "done (55%)"])
  expect share_a_lot(["worker [5 ] idle", "worker [55] idle"])
  expect share_a_lot(["size=  512kB", "size=10240kB"])
}

test "an email address with an accent is in the same lot as one without" {
  expect share_a_lot([
    "mail to josé@example.com",
    "mail to ann@münchen.de",
    "mail to bob@example.com",
  ])
}

test "the lines that README.md says are split make two lots" {
  (one, other) = each(
    (`msg="user=CORP\tom"`, `msg="user=CORP\bob"`),
    ("|  5|", "|555|"),
    ("id= 5/paid", "id=55/paid"),
    ("to иван@example.com", "to bob@example.com"),
    ("to root@localhost", "to www@localhost"),
    (`user="Ann Lee"`, "user=bo"),
  )
  expect make_two_lots("x {one}", "x {other}")
}

test "the lines that README.md says are joined make one lot" {
  (one, other) = each(
    ("id=5:failed", "id=6:ok"),
    (`id=1\tpaid`, `id=2\tfailed`),
    ("user=张三登录", "user=李四退出"),
  )
  expect share_a_lot(["x {one}", "x {other}"])
}

test "a selector matches a sample as it was pasted, with its escapes" {
  paste = `5 MB {"msg": "\u5931\u8d25"}`
  (match_text, is_taken) = each((`*\\u5931*`, true), ("*失败*", false))
  expect (read(paste, selectors_of([("Failures", match_text)])).lots[0].selector is not none)
    == is_taken
}

test "a field isn't an id just because its name is in capitals and ends in ID" {
  field = each("PAID", "VALID")
  expect make_two_lots("order 1 {field}=yes", "order 2 {field}=no")
}

test "lines that differ only in a person's name or address are one lot" {
  (one, other) = each(
    (`user="Ann Lee"`, `user="Bo Chan"`),
    (`{"customer":"Acme, Inc."}`, `{"customer":"Globex"}`),
    ("user=o'brien", "user=lee"),
    ("sean.o'brien@example.com", "ann@example.com"),
  )
  expect share_a_lot(["login {one} ok", "login {other} ok"])
}

test "a lot is in the section where it first appears, and sections keep their order" {
  expect lots_of("# Web\n1 MB a 1\n# Mail\n7 MB b\n2 MB a 2\n\n# Web\n5 MB c")
    == ["1 Web: c = 5", "2 Web: a <*> = 3", "3 Mail: b = 7"]
}

test "a blank heading starts no section, and a lot's examples are its first three that differ" {
  paste = """
    1 MB boot
    # Web
    4 MB miss 1
    4 MB miss 1
    #
    4 MB miss 2
    4 MB miss 3
    4 MB miss 4
    2 MB hit
    """

  expect lots_of(paste) == ["1 General: boot = 1", "2 Web: miss <*> = 20", "3 Web: hit = 2"]
  misses = copy read(paste).lots[1]
  expect misses.line_count == 5 and misses.examples == ["miss 1", "miss 2", "miss 3"]
}

test "headings that begin with the same 80 bytes are one section" {
  start = "a".repeat(80)
  expect read("# {start}b\n2 MB hit\n# {start}c\n1 MB miss").lots.map(lot => copy lot.section)
    == [start, start]
}

test "a lot's volume is rounded up once, after its lines are added" {
  expect lots_of("400 KB a 1\n400 KB a 2\n400 KB a 3\n0 KB b")
    == ["1 General: a <*> = 2", "2 General: b = 1"]
}

test "the limits are explained" {
  expect read(" ".repeat(400_001)).problems
    == ["That's over 400 KB. A few samples of each line will do."]
  expect read("5 MB").problems == ["Line 1 has a volume but no sample."]
  expect read("5 MB {"x".repeat(1_996)}").problems == ["Line 1 is longer than 2,000 bytes."]
  expect read("1000 TB a\n1 KB a").problems
    == ["Line 2 brings its lot to more than a petabyte a day."]

  lines = List.filled_by(501, i => "1 MB {"x".repeat(i + 1)}")
  expect read(lines.join("\n")).problems == ["Line 501 would make more than 500 lots."]
}

test "no volume is lost or counted twice" (lines: List<(u16, Text)>) {
  pasted =
    lines.map(((volume, text)) => "{Int(volume) + 1} MB x{text.replace("\n", " ").first_bytes(99)}")
  reading = read(pasted.join("\n"))
  expect reading.problems.is_empty()
  expect total_volume(reading.lots) == lines.sum(line => Int(line.0) + 1)
  expect reading.lots.sum(lot => lot.line_count) == lines.size
}

test "any text can be read" (start: Text, rest: Text) {
  expect read("{start}\n1{rest}\n1 MB{rest}").lots.all(lot => lot.volume >= 1)
}

// ## Selectors

test "each selector's lines are one lot, and one that takes no line makes none" {
  expect read(paste_to_select).lots.map(lot => Int(lot.volume)) == [12_040, 905, 60, 50]
  expect lots_of(paste_to_select, usual_selectors) == [
    "1 Web: GET /pay <*> <*> = 12000 except 3",
    "2 Web: GET /cart <*> <*> = 900 except 3",
    "3 Web: Server errors `GET * 5?? *` = 45",
    "4 Jobs: Cron `* cron job done` = 110",
  ]
}

test "a line goes to the first selector that matches it" {
  cart: [(Str, Str)] = [("Cart", "GET /cart *")]
  expect lots_of(paste_to_select, cart + usual_selectors)[1..3]
    == ["2 Web: Cart `GET /cart *` = 905", "3 Web: Server errors `GET * 5?? *` = 40 except 2"]
  expect lots_of(paste_to_select, usual_selectors + cart)[1..3]
    == ["2 Web: Cart `GET /cart *` = 900 except 3", "3 Web: Server errors `GET * 5?? *` = 45"]
}

test "a match is compared with the whole sample, and its lot is rounded up once" {
  paste = ["a?b 1", "a?b   2", "axb 3", "aéb 4", "A?b 5"].map(it => "400 KB {it}").join("\n")
  (match_text, examples, line_count, volume) = each(
    (`a\?b ?`, "a?b 1|a?b   2", 2, 1),
    ("a?b ?", "a?b 1|a?b   2|axb 3", 4, 2),
    ("a?b", "", 0, 0),
    ("*a?b 1*", "a?b 1", 1, 1),
    ("400 KB *", "", 0, 0),
  )

  taken =
    read(paste, selectors_of([("Some", match_text)])).lots.filter(it => it.selector is not none)
  expect taken.flat_map(lot => copy lot.examples).join("|") == examples
  expect taken.sum(lot => lot.line_count) == line_count and total_volume(taken) == volume
}

test "a match that's spelled like a pattern doesn't get that pattern's lines" {
  expect lots_of("5 MB a 1\n7 MB a <x>", [("Tags", "a <*>")])
    == ["1 General: Tags `a <*>` = 7", "2 General: a <*> = 5"]
}

test "the limits count lots after selectors" {
  lines = List.filled_by(501, i => "1 MB {"x".repeat(i + 1)}").join("\n")
  expect read(lines, selectors_of([("One", "?"), ("Two", "??")])).problems
    == ["Line 501 would make more than 500 lots."]
  expect read("1 MB y\n{lines}", selectors_of([("Most", "xxx*")])).problems.is_empty()
  expect read("1000 TB a\n1 KB b", selectors_of([("All", "*")])).problems
    == ["Line 2 brings its lot to more than a petabyte a day."]
}

test "a line is looked up by the same rules, without the selectors that took no line" {
  found = read(paste_to_select, selectors_of(usual_selectors)).lots
  (line, number) = each(
    ("GET /login 504 3ms", some(3)),
    (" GET  /pay\t500 3ms ", some(3)),
    ("Mar 2 cron job done", some(4)),
    ("GET /pay 201 1ms", some(1)),
    ("GET /pay 418 1ms", some(1)),
    ("GET /login 200 3ms", none),
    ("5 MB GET /pay 200 1ms", none),
    ("", none),
  )
  expect look_up(found, line)?.number == number
}

test "a lot that an earlier release grouped differently is known by its examples" {
  found = read("{paste_to_select}\n1 MB took 850µs", selectors_of(usual_selectors)).lots
  expect not found.any(lot => lot.has_outdated_pattern())
  expect Lot { ..found[4], pattern: "took <*>µs" }.has_outdated_pattern()
}

// With so few words, lines and matches often overlap. 1 and 22 have one pattern.
type Word = a | b | one | twenty_two
type Part = word(Word) | any_text | any_one
type Line = (Word, Word)
type Rule = (Part, Part)

table spelled(word: Word) -> Str {
  :a          => "a"
  :b          => "b"
  :one        => "1"
  :twenty_two => "22"
}

table written(part: Part) -> Str {
  :word(word) => spelled(word)
  :any_text   => "*"
  :any_one    => "?"
}

table covers(part: Part, word: Word) -> Bool {
  :word(wanted) | _ => wanted == word
  :any_text     | _ => true
  :any_one      | _ => word != :twenty_two
}

fn blanked(word: Word) -> Str {
  if word is :a | :b { spelled(word) } else { "<*>" }
}

// Each selector that fits the line, by name and in order, and then its pattern.
fn labels_that_fit(line: Line, rules: [Rule]) -> List<Text> {
  var labels = List<Text>()
  for place, rule in rules {
    if covers(rule.0, line.0) and covers(rule.1, line.1) { labels.push("rule {place}") }
  }

  labels + ["{blanked(line.0)} {blanked(line.1)}"]
}

fn label_of(lot: Lot) -> Text { lot.selector?.name else lot.pattern }

test "lots, exceptions and lookups agree with a slow model" (
  pasted: List<(u8, Line)>,
  rules: List<Rule>,
) {
  paste =
    pasted.map(((volume, line)) => "{Int(volume) + 1} MB {spelled(line.0)} \t{spelled(line.1)}")
  found = read(
    paste.join("\n"),
    List.filled_by(rules.size, id => Selector {
      id,
      name: "rule {id}",
      match_text: "{written(rules[id].0)} {written(rules[id].1)}",
    }),
  ).lots

  fitting = pasted.map(((volume, line)) => (Int(volume) + 1, labels_that_fit(line, rules)))
  made = Set.of(fitting.map(it => copy it.1[0]))
  expect found.size == made.size and Set.of(found.map(label_of)) == made
  for lot in found {
    label = label_of(lot)
    expect lot.volume == fitting.sum(it => if it.1[0] == label { it.0 } else { 0 })
    takers =
      found.filter(other => fitting.any(it => it.1[0] == label_of(other) and it.1[1..].has(label)))
    expect lot.exceptions == takers.map(it => it.number)
  }

  for first in Word.all {
    for second in Word.all {
      expect look_up(found, "{spelled(first)} {spelled(second)}").map(label_of)
        == labels_that_fit((first, second), rules).first_where(it => made.has(it))
    }
  }
}
