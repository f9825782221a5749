import ./example_selectors { paste_to_select, selectors_of, usual_selectors }
import ./grouping { lots_of }

test "lines that differ only in numbers and identifiers are one lot, with their volumes added" {
  paste = """
    40 MB cache miss for user=ann
    1.5 GB GET /health 200 3ms
    60 MB cache miss for user=bo
    500 MB GET /health 503 1,200ms
    """

  expect lots_of(paste)
    == ["1 General: GET /health <*> <*> = 2000", "2 General: cache miss for user=<*> = 100"]
  expect read(paste).lots[1].examples == ["cache miss for user=ann", "cache miss for user=bo"]
}

test "a lot is in the section where it first appears, and sections keep their order" {
  expect lots_of("# Web\n1 MB a 1\n# Mail\n7 MB b\n2 MB a 2\n\n# Web\n5 MB c")
    == ["1 Web: c = 5", "2 Web: a <*> = 3", "3 Mail: b = 7"]
}

test "a blank heading starts no section, and a lot's examples are its first three that differ" {
  paste = """
    1 MB boot
    # Web
    4 MB miss 1
    4 MB miss 1
    #
    4 MB miss 2
    4 MB miss 3
    4 MB miss 4
    2 MB hit
    """

  expect lots_of(paste) == ["1 General: boot = 1", "2 Web: miss <*> = 20", "3 Web: hit = 2"]
  misses = copy read(paste).lots[1]
  expect misses.line_count == 5 and misses.examples == ["miss 1", "miss 2", "miss 3"]
}

test "headings that begin with the same 80 bytes are one section" {
  start = "a".repeat(80)
  expect read("# {start}b\n2 MB hit\n# {start}c\n1 MB miss").lots.map(lot => copy lot.section)
    == [start, start]
}

test "a lot's volume is rounded up once, after its lines are added" {
  expect lots_of("400 KB a 1\n400 KB a 2\n400 KB a 3\n0 KB b")
    == ["1 General: a <*> = 2", "2 General: b = 1"]
}

test "the limits are explained" {
  expect read(" ".repeat(400_001)).problems
    == ["That's over 400 KB. A few samples of each line will do."]
  expect read("5 MB").problems == ["Line 1 has a volume but no sample."]
  expect read("5 MB {"x".repeat(1_996)}").problems == ["Line 1 is longer than 2,000 bytes."]
  expect read("1000 TB a\n1 KB a").problems
    == ["Line 2 brings its lot to more than a petabyte a day."]

  lines = List.filled_by(501, i => "1 MB {"x".repeat(i + 1)}")
  expect read(lines.join("\n")).problems == ["Line 501 would make more than 500 lots."]
}

test "no volume is lost or counted twice" (lines: List<(u16, Text)>) {
  pasted =
    lines.map(((volume, text)) => "{Int(volume) + 1} MB x{text.replace("\n", " ").first_bytes(99)}")
  reading = read(pasted.join("\n"))
  expect reading.problems.is_empty()
  expect total_volume(reading.lots) == lines.sum(line => Int(line.0) + 1)
  expect reading.lots.sum(lot => lot.line_count) == lines.size
}

test "any text can be read" (start: Text, rest: Text) {
  expect read("{start}\n1{rest}\n1 MB{rest}").lots.all(lot => lot.volume >= 1)
}

// ## Selectors

test "each selector's lines are one lot, and one that takes no line makes none" {
  expect read(paste_to_select).lots.map(lot => Int(lot.volume)) == [12_040, 905, 60, 50]
  expect lots_of(paste_to_select, usual_selectors) == [
    "1 Web: GET /pay <*> <*> = 12000 except 3",
    "2 Web: GET /cart <*> <*> = 900 except 3",
    "3 Web: Server errors `GET * 5?? *` = 45",
    "4 Jobs: Cron `* cron job done` = 110",
  ]
}

test "a line goes to the first selector that matches it" {
  cart: [(Str, Str)] = [("Cart", "GET /cart *")]
  expect lots_of(paste_to_select, cart + usual_selectors)[1..3]
    == ["2 Web: Cart `GET /cart *` = 905", "3 Web: Server errors `GET * 5?? *` = 40 except 2"]
  expect lots_of(paste_to_select, usual_selectors + cart)[1..3]
    == ["2 Web: Cart `GET /cart *` = 900 except 3", "3 Web: Server errors `GET * 5?? *` = 45"]
}

test "a match is compared with the whole sample, and its lot is rounded up once" {
  paste = ["a?b 1", "a?b   2", "axb 3", "aéb 4", "A?b 5"].map(it => "400 KB {it}").join("\n")
  (match_text, examples, line_count, volume) = each(
    (`a\?b ?`, "a?b 1|a?b   2", 2, 1),
    ("a?b ?", "a?b 1|a?b   2|axb 3", 4, 2),
    ("a?b", "", 0, 0),
    ("*a?b 1*", "a?b 1", 1, 1),
    ("400 KB *", "", 0, 0),
  )

  taken =
    read(paste, selectors_of([("Some", match_text)])).lots.filter(it => it.selector is not none)
  expect taken.flat_map(lot => copy lot.examples).join("|") == examples
  expect taken.sum(lot => lot.line_count) == line_count and total_volume(taken) == volume
}

test "a selector matches a sample as it was pasted, with its escapes" {
  paste = `5 MB {"msg": "\u5931\u8d25"}`
  (match_text, is_taken) = each((`*\\u5931*`, true), ("*失败*", false))
  expect (read(paste, selectors_of([("Failures", match_text)])).lots[0].selector is not none)
    == is_taken
}

test "a match that's spelled like a pattern doesn't get that pattern's lines" {
  expect lots_of("5 MB a 1\n7 MB a <x>", [("Tags", "a <*>")])
    == ["1 General: Tags `a <*>` = 7", "2 General: a <*> = 5"]
}

test "the limits count lots after selectors" {
  lines = List.filled_by(501, i => "1 MB {"x".repeat(i + 1)}").join("\n")
  expect read(lines, selectors_of([("One", "?"), ("Two", "??")])).problems
    == ["Line 501 would make more than 500 lots."]
  expect read("1 MB y\n{lines}", selectors_of([("Most", "xxx*")])).problems.is_empty()
  expect read("1000 TB a\n1 KB b", selectors_of([("All", "*")])).problems
    == ["Line 2 brings its lot to more than a petabyte a day."]
}

test "a line is looked up by the same rules, without the selectors that took no line" {
  found = read(paste_to_select, selectors_of(usual_selectors)).lots
  (line, number) = each(
    ("GET /login 504 3ms", some(3)),
    (" GET  /pay\t500 3ms ", some(3)),
    ("Mar 2 cron job done", some(4)),
    ("GET /pay 201 1ms", some(1)),
    ("GET /pay 418 1ms", some(1)),
    ("GET /login 200 3ms", none),
    ("5 MB GET /pay 200 1ms", none),
    ("", none),
  )
  expect look_up(found, line)?.number == number
}

test "a lot that an earlier release grouped differently is known by its examples" {
  found = read("{paste_to_select}\n1 MB took 850µs", selectors_of(usual_selectors)).lots
  expect not found.any(lot => lot.has_outdated_pattern())
  expect Lot { ..found[4], pattern: "took <*>µs" }.has_outdated_pattern()
}

// With so few words, lines and matches often overlap. 1 and 22 have one pattern.
type Word = a | b | one | twenty_two
type Part = word(Word) | any_text | any_one
type Line = (Word, Word)
type Rule = (Part, Part)

table spelled(word: Word) -> Str {
  :a          => "a"
  :b          => "b"
  :one        => "1"
  :twenty_two => "22"
}

table written(part: Part) -> Str {
  :word(word) => spelled(word)
  :any_text   => "*"
  :any_one    => "?"
}

table covers(part: Part, word: Word) -> Bool {
  :word(wanted) | _ => wanted == word
  :any_text     | _ => true
  :any_one      | _ => word != :twenty_two
}

fn blanked(word: Word) -> Str {
  if word is :a | :b { spelled(word) } else { "<*>" }
}

// Each selector that fits the line, by name and in order, and then its pattern.
fn labels_that_fit(line: Line, rules: [Rule]) -> List<Text> {
  var labels = List<Text>()
  for place, rule in rules {
    if covers(rule.0, line.0) and covers(rule.1, line.1) { labels.push("rule {place}") }
  }

  labels + ["{blanked(line.0)} {blanked(line.1)}"]
}

fn label_of(lot: Lot) -> Text { lot.selector?.name else lot.pattern }

test "lots, exceptions and lookups agree with a slow model" (
  pasted: List<(u8, Line)>,
  rules: List<Rule>,
) {
  paste =
    pasted.map(((volume, line)) => "{Int(volume) + 1} MB {spelled(line.0)} \t{spelled(line.1)}")
  found = read(
    paste.join("\n"),
    List.filled_by(rules.size, id => Selector {
      id,
      name: "rule {id}",
      match_text: "{written(rules[id].0)} {written(rules[id].1)}",
    }),
  ).lots

  fitting = pasted.map(((volume, line)) => (Int(volume) + 1, labels_that_fit(line, rules)))
  made = Set.of(fitting.map(it => copy it.1[0]))
  expect found.size == made.size and Set.of(found.map(label_of)) == made
  for lot in found {
    label = label_of(lot)
    expect lot.volume == fitting.sum(it => if it.1[0] == label { it.0 } else { 0 })
    takers =
      found.filter(other => fitting.any(it => it.1[0] == label_of(other) and it.1[1..].has(label)))
    expect lot.exceptions == takers.map(it => it.number)
  }

  for first in Word.all {
    for second in Word.all {
      expect look_up(found, "{spelled(first)} {spelled(second)}").map(label_of)
        == labels_that_fit((first, second), rules).first_where(it => made.has(it))
    }
  }
}
