import random
import unicode
import ./characters { ascii_word_bytes }
import ./drawn_values { draw_value, pick }
import ./grouping { make_two_lots, share_a_lot }
import ./patterns { pattern_of }

// ## Which fields

test "a field that names someone is blanked, even with no digits" {
  expect pattern_of("login user=alice ok") == "login user=<*> ok"
  expect pattern_of("order_id=abc&cartId=xyz") == "order_id=<*>&cartId=<*>"
  expect pattern_of(`{"tenant": "acme-west","level":"warn"}`) == `{"tenant": "<*>","level":"warn"}`
}

test "an id's name may be written in several ways" {
  name = each("ID", "ORDER_ID", "orderId", "orderID", "UUID", "USERID", "JSESSIONID")
  expect pattern_of("{name}=abc") == "{name}=<*>"
}

test "a field whose name is an ordinary word keeps its value, in any case" {
  word = each("paid", "unpaid", "valid", "invalid", "void", "grid", "hybrid", "raid", "ghost")
  name = each(Text(word), word.upper_ascii(), "is_{word}".upper_ascii(), "is{word.upper_ascii()}")
  expect pattern_of("{name}=yes") == "{name}=yes"
}

test "a field isn't an id just because its name is in capitals and ends in ID" {
  field = each("PAID", "VALID")
  expect make_two_lots("order 1 {field}=yes", "order 2 {field}=no")
}

// ## Where a value ends

test "lines that differ in a word after a field's value are separate lots" {
  line = each("user=ann|action=WORD", "<job id=5>WORD</job>", "id=5->WORD", "session=abc(WORD)")
  expect make_two_lots(line.replace("WORD", "login"), line.replace("WORD", "purge"))
}

test "a field's value may be a path, or be in brackets" {
  value =
    each("arn:aws:iam::7:user/ann", `CORP\ann`, "ab+/cd==", "[ann]", "<ann>", "(ann)", `{ann}`)
  expect pattern_of("user={value} left") == pattern_of("user={value.replace("ann", "bo")} left")
  expect pattern_of("user={value} left").ends_with(" left")
}

test "a number's commas don't end a field's value" {
  expect pattern_of("id=1,200/7 ok") == pattern_of("id=200/7 ok")
  expect pattern_of("id=200,state=paid user=ann,5") == "id=<*>,state=paid user=<*>"
}

test "a field's value doesn't take the words after it in a language without spaces" {
  expect pattern_of("订单id={each("123", "9f2c", "[::1]:80")}已支付") == "订单id=<*>已支付"
  expect pattern_of("user={each("ann", "josé", "张三", "用户7号", "acme株式会社")}，登录失败")
    == "user=<*>，登录失败"
}

test "a word with no space before it is kept after any value in a field" (seed: u64) {
  var rng = random.new(seed)
  field = pick(edit rng, ["id=", "host=", "订单Id="])
  word = pick(edit rng, ["已支付", "キャンセル", "を削除", "สำเร็จ", "，失败", "。"])
  line = "{field}{draw_value(edit rng)}{word}"
  expect (line, pattern_of(line)) == (line, "{field}<*>{word}")
}

// NOTES.md lists these as the only punctuation that a field's value may have in it.
const value_punctuation = ascii_set(`.-_+@:/\=%~*$#`)

test "the word after a field's value is kept, whatever divides them" {
  divider = u8(each(0..128))
  if ascii_word_bytes.has(divider) or value_punctuation.has(divider) { return }
  value = each("7", "ann.", "9f2c", "10.0.0.1", "")
  if value.is_empty() and divider is '"' | '\'' | '(' | '[' | '\u{7b}' | '<' { return }
  line = "id={value}{Char(divider)}purged"
  expect (line, pattern_of(line).ends_with("purged")) == (line, true)
}

test "the word after a field's value is kept, whatever space, mark or symbol of Unicode divides them" {
  value = each("7", "ann", "10.0.0.1", "张三")
  for code in 0x80..0x20000 {
    divider = Char.of(u32(code)) else continue
    if unicode.category(divider).label[0] is not 'P' | 'S' | 'Z' { continue }

    // NOTES.md gives these as parts of a name.
    if (value, divider) is ("ann" | "张三", '’') | ("张三", '·' | '・' | '･') { continue }
    line = "id={value}{divider}purged"
    expect (line, pattern_of(line)) == (line, "id=<*>{divider}purged")
  }
}

test "a field with no value doesn't take the word after it" {
  line = "user={each("，", "！", "\u{a0}", "\u{3000}")}失败"
  expect pattern_of(line) == line
}

// ## Names

test "lines that differ only in a person's name or address are one lot" {
  (one, other) = each(
    (`user="Ann Lee"`, `user="Bo Chan"`),
    (`{"customer":"Acme, Inc."}`, `{"customer":"Globex"}`),
    ("user=o'brien", "user=lee"),
    ("sean.o'brien@example.com", "ann@example.com"),
  )
  expect share_a_lot(["login {one} ok", "login {other} ok"])
}

test "a name may have marks of its own, or be in any brackets" {
  name = each(
    "o’brien",
    "ジョン・スミス",
    "约翰·史密斯",
    "佐々木",
    "acme®",
    "😀",
    "bo❤️",
    "「張三」",
    "“ann”",
  )
  expect pattern_of("user={name} left") == "user=<*> left"
}

test "any name in quotes is one value, and the next field is kept" (seed: u64) {
  var rng = random.new(seed)
  (opening, quote) = each(("user=", "\""), ("user=", "'"), (`"user":`, "\""), (`"user": `, "\""))
  pieces: [Str] = [
    "Ann",
    " Lee",
    "7",
    ", Inc.",
    " & ",
    "n's",
    `\"`,
    `\\`,
    "(eu)",
    "|",
    "é",
    "，",
    "已",
  ]
  for _ in 0..50 {
    name = List.filled_by(rng.below(5), _ => pick(edit rng, pieces)).join("")
    line =
      "{opening}{quote}{pick(edit rng, ["O", "<", "(", "李"])}{name}{quote} op={quote}purge{quote}"
    expect (line, pattern_of(line)) == (line, "{opening}{quote}<*>{quote} op={quote}purge{quote}")
  }
}

test "an apostrophe in a name is a part of it, and a quote around it isn't" {
  (name, quote) = (each("lee", "o'brien", "d'éon", "sean.d'arcy-o'neil"), each("", "'", "\""))
  expect pattern_of("{quote}user={name}{quote} left") == "{quote}user=<*>{quote} left"
  expect pattern_of("to {quote}{name}@example.com{quote} sent") == "to {quote}<*>{quote} sent"
}

test "a quote that isn't closed, or that ends a message, takes no words with it" {
  expect pattern_of(`user="ann was purged`) == `user="<*> was purged`
  expect pattern_of(`msg="no user=" op="purge"`) == `msg="no user=" op="purge"`
}
