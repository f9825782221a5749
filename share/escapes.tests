import random { Rng }
import ./drawn_values { draw_value, pick }
import ./grouping { share_a_lot }
import ./lots
import ./patterns { pattern_of }

test "failures don't share a lot with successes, in Chinese or with JSON's escapes" {
  paste = [
    "900 MB 支付 order_id=1001！成功",
    "20 MB 支付 order_id=1002！失败",
    `900 MB {"msg": "\u652f\u4ed8\u6210\u529f"}`,
    `20 MB {"msg": "\u652f\u4ed8\u5931\u8d25"}`,
    `900 MB {"log":"order_id=1001\tpaid\n"}`,
    `20 MB {"log":"order_id=1002\tfailed\n"}`,
  ]

  found = lots.read(paste.join("\n")).lots
  expect found.map(lot => Int(lot.volume)) == [900, 900, 900, 20, 20, 20]
  expect lots.look_up(found, `{"log":"order_id=7\tfailed\n"}`)?.volume == 20
}

test "lines that differ only in a number or a name are one lot, even with backslashes" {
  expect share_a_lot([`{"msg": "\u8ba2\u535517"}`, `{"msg": "\u8ba2\u535518"}`])
  expect share_a_lot([`{"user": "\u5f20\u4e09"}`, `{"user": "bob"}`])
  expect share_a_lot([`user=CORP\tom signed in`, `user=CORP\bob signed in`])
}

test "a backslash begins an escape only inside double quotes, and not after another" {
  name = each("tom", "bob", "ned", "rita", "fay", "u12345")
  expect pattern_of(`msg="a \"b\\" user=CORP\` + "{name} in") == `msg="a \"b\\" user=<*> in`
  expect pattern_of(`msg="user=CORP\\` + "{name} in\"") == `msg="user=<*> in"`
}

test "a quote or a backslash that's written by its code doesn't end a name" {
  expect pattern_of(`{"user":"a\u0022b\u005c","op":"purge"}`) == `{"user":"<*>","op":"purge"}`
}

test "a control character's code is blanked, without the word after it" {
  expect pattern_of(`"id=1\u0000paid\u001b[0m"`) == `"id=<*>\<*>paid\<*>[<*>"`
}

test "a pattern shows a tab or a line's end as it was written" {
  expect pattern_of(`{"log":"id=1\tpaid\t5\n"}`) == `{"log":"id=<*>\tpaid\t<*>\n"}`
}

// Any character may be written by its code, and Python and Go write some that way.
fn with_escapes(edit rng: Rng, text: Str) -> Text {
  var output = ""
  for character in text.chars {
    if character == ' ' {
      output.add(pick(edit rng, [" ", `\t`, `\n`, `\r`, `\f`, `\b`, `\u0009`, `\u0020`]))
    } else if rng.below(if character < '\u{80}' { 8 } else { 2 }) == 0 {
      for unit in "{character}".to_utf16() {
        code = Int(unit).hex(4)
        output.add(`\u` + if rng.below(2) == 0 { code } else { code.upper_ascii() })
      }
    } else {
      output.push_char(character)
    }
  }

  output
}

test "a JSON string has the same words and blanks with escapes as without" (seed: u64) {
  var rng = random.new(seed)
  pieces: [Str] = [
    "paid", "<info>", "支付成功", "订单17", "größe", "😀", "user=ann", "id=7", "bo@example.com",
  ]
  for _ in 0..50 {
    parts = List.filled_by(4, _ => if rng.below(3) == 0 {
      draw_value(edit rng)
    } else {
      pick(edit rng, pieces)
    })

    message = parts.join(" ")
    line = "\{\"log\":\"{with_escapes(edit rng, message)}\"}"
    var pattern = pattern_of(line)
    for space in [`\t`, `\n`, `\r`, `\f`, `\b`] { pattern = pattern.replace(space, " ") }
    expect (line, pattern) == (line, pattern_of("\{\"log\":\"{message}\"}"))
  }
}
