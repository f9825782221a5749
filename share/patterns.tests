import random { Rng }
import unicode

test "numbers are blanked, whatever their form" {
  number = each("7", "-7", "+7", "0.25", "1,200,000", "12ms", "1.5e-3", "0x1F")
  expect pattern_of("lag={number} after {number} tries") == "lag=<*> after <*> tries"
}

test "identifiers are blanked" {
  identifier = each(
    "550e8400-e29b-41d4-a716-446655440000",
    "deadbeef-abcd-4abc-face-abcdefabcdef",
    "2027-01-08T10:00:00.123+01:00",
    "10.0.4.17:5432",
    "2001:db8:abcd::1",
    "ann.lee+logs@example.com",
    "7d9f8b6c5-xkqzp",
  )

  expect pattern_of("lost {identifier} again") == "lost <*> again"
}

test "a field that names someone is blanked, even with no digits" {
  expect pattern_of("login user=alice ok") == "login user=<*> ok"
  expect pattern_of("order_id=abc&cartId=xyz") == "order_id=<*>&cartId=<*>"
  expect pattern_of(`{"tenant": "acme-west","level":"warn"}`) == `{"tenant": "<*>","level":"warn"}`
}

test "an id's name may be written in several ways" {
  name = each("ID", "ORDER_ID", "orderId", "orderID", "UUID", "USERID", "JSESSIONID")
  expect pattern_of("{name}=abc") == "{name}=<*>"
}

test "a field's value may be a path, or be in brackets" {
  value =
    each("arn:aws:iam::7:user/ann", `CORP\ann`, "ab+/cd==", "[ann]", "<ann>", "(ann)", `{ann}`)
  expect pattern_of("user={value} left") == pattern_of("user={value.replace("ann", "bo")} left")
  expect pattern_of("user={value} left").ends_with(" left")
}

test "the words that tell lines apart are kept" {
  expect pattern_of("GET /users/42/orders") == "GET /users/<*>/orders"
  expect pattern_of("checkout-api-7d9f8b6c5-x2qzp ready") == "checkout-api-<*> ready"
  expect pattern_of("s3-uploader done") != pattern_of("s3-janitor done")
  expect pattern_of("state=paid valid=false bad token: expired")
    == "state=paid valid=false bad token: expired"
  expect pattern_of("größe 12 überschritten") == "größe <*> überschritten"
}

test "a unit with µ in it is blanked only when it's joined to its number, as any other is" {
  expect pattern_of("耗时850µs完成") == "耗时<*>完成"
  expect pattern_of("took 850 µs, or 0.85 ms") == "took <*> µs, or <*> ms"
}

test "an address's brackets are blanked with it only when it has a port" {
  address = each("::1", "2001:db8::abc", "fe80::1%eth0", "10.0.0.1")
  expect pattern_of("to mx[{address}]:25 by [{address}]: ok") == "to mx<*> by [<*>]: ok"
  expect pattern_of("on [::]:80") == "on <*>"
}

test "an address is blanked whole among other groups" {
  expect pattern_of("MAC=00:1a:ff:3c:4d:be:ac:de:48:aa:bb:cc:08:00 in") == "MAC=<*> in"
  expect pattern_of("vlan 12:aa:bb:cc:dd:ee:ff") == "vlan <*>"
  expect pattern_of("INFO::fe80::abc::login") == "INFO::<*>::login"
}

test "a number's size makes no difference after two colons" {
  before = each("count ::", "on :::", "Cache::", "größe::")
  expect pattern_of("{before}80") == pattern_of("{before}54321")
}

test "names that are nearly addresses are kept" {
  name = each("dead::beef", "a :: b", "aa:bb:cc:dd:ee", "aa:bb:cc-dd:ee:ff", "aa:bb:cc:dd:ee:ffx")
  expect pattern_of(name) == name
}

test "the names in a path are kept, even if some of them spell an address" {
  expect pattern_of("Cache::add::5 app::db::e2e") == "Cache::add::<*> app::db::<*>"
  expect pattern_of("ec2::add::tag ec2::add_tag ec2::describe")
    == "<*>::add::tag <*>::add_tag <*>::describe"
  expect pattern_of("user_feed::42 [Db::add]:42") == "user_feed::<*> [Db::add]:<*>"
}

test "a sign makes no difference in a list of numbers" {
  expect pattern_of("at 12.5,-3.2 now") == pattern_of("at 12.5,3.2 now")
  expect pattern_of("[1].-5") == pattern_of("[1].5")
}

test "a number may begin with its point" {
  expect pattern_of("took .5s") == pattern_of("took 0.5s")
  expect pattern_of("wait...3 for rows 1..5") == "wait...<*> for rows <*>..<*>"
}

test "a number's commas don't end a field's value" {
  expect pattern_of("id=1,200/7 ok") == pattern_of("id=200/7 ok")
  expect pattern_of("id=200,state=paid user=ann,5") == "id=<*>,state=paid user=<*>"
}

test "a number after an at sign doesn't make an email address, but a host does" {
  expect pattern_of("buy@{each("2", "1.5", "4.17.21")}") == "buy@<*>"
  expect pattern_of("ann@{each("163.com", "10.0.0.1", "::1", "[fe80::abc]:22")}") == "<*>"
}

test "a field's value doesn't take the words after it in a language without spaces" {
  expect pattern_of("订单id={each("123", "9f2c", "[::1]:80")}已支付") == "订单id=<*>已支付"
  expect pattern_of("user={each("ann", "josé", "张三", "用户7号", "acme株式会社")}，登录失败")
    == "user=<*>，登录失败"
}

test "spacing makes no difference" {
  expect pattern_of("  INFO \t cache   miss ") == "INFO cache miss"
}

test "changing a number never changes the pattern" (before: Text, after: Text, a: Int, b: Int) {
  expect pattern_of("{before} {a} {after}") == pattern_of("{before} {b} {after}")
}

// ## Any value, anywhere in a line

pub fn pick(edit rng: Rng, choices: [Str]) -> Text { choices[rng.below(choices.size)] }

fn draw_number(edit rng: Rng) -> Text {
  sign = pick(edit rng, ["", "", "", "-", "+"])
  whole = pick(edit rng, ["0", "7", "850", "54321", "1,200", "1m30", ""])
  fraction = pick(edit rng, if whole.is_empty() { [".5"] } else { ["", "", ".25", ".5e-3"] })
  unit = pick(edit rng, ["", "", "ms", "\u{b5}s", "\u{3bc}s", "\u{b5}", "\u{3bc}mol", "s20\u{b5}s"])
  "{sign}{whole}{fraction}{unit}"
}

// Letters are far likelier than in real addresses, since they're what can pass for words.
fn draw_hex(edit rng: Rng, size: Int) -> Text {
  List.filled_by(size, _ => pick(edit rng, ["0", "7", "a", "b", "c", "d", "e", "f"])).join("")
}

fn draw_mac(edit rng: Rng) -> Text {
  pairs = List.filled_by(6, _ => draw_hex(edit rng, 2))
  pairs.join(pick(edit rng, [":", "-"]))
}

fn draw_ipv4(edit rng: Rng) -> Text {
  List.filled_by(4, _ => pick(edit rng, ["0", "10", "255"])).join(".")
}

// These are the forms of RFC 4291: full or shortened, and perhaps ending in an IPv4 address.
fn draw_ipv6(edit rng: Rng) -> Text {
  loop {
    hex_count = if rng.below(4) == 0 { 6 } else { 8 }
    var groups = List<Text>()
    for _ in 0..hex_count {
      size = 1 + rng.below(4)
      groups.push(draw_hex(edit rng, size))
    }

    if hex_count == 6 { groups.push(draw_ipv4(edit rng)) }
    gap_start = rng.below(hex_count)
    gap_end = gap_start + rng.below(hex_count - gap_start + 1)
    gap = if gap_start == gap_end {
      if gap_start == 0 { "" } else { ":" }
    } else {
      "::"
    }

    address = "{groups[..gap_start].join(":")}{gap}{groups[gap_end..].join(":")}"
    if address.bytes.any(byte => byte.is_digit()) { return address }
  }
}

fn draw_address(edit rng: Rng) -> Text {
  zone = pick(edit rng, ["", "", "%eth0", "%lo", "%br-lan"])
  port = pick(edit rng, ["22", "8080", "54321"])
  address = match rng.below(7) {
    0 => draw_ipv4(edit rng)
    1 => "{draw_ipv4(edit rng)}:{port}"
    2 | 3 => draw_mac(edit rng)
    4 | 5 => "{draw_ipv6(edit rng)}{zone}"
    else => "[{draw_ipv6(edit rng)}{zone}]:{port}"
  }

  if rng.below(2) == 0 { address } else { address.upper_ascii() }
}

fn draw_value(edit rng: Rng) -> Text {
  if rng.below(3) == 0 { draw_number(edit rng) } else { draw_address(edit rng) }
}

const befores: [Str] = [
  "", "from ", "peer=", "peer:", "peer: ", "peer :", "(", "[", "<", "\"", "tcp://", "peer-", "->",
  "host=", "host=tcp://", `{"host":"`, "5 ", "5,", "eth0:", "来自", "entrée:", "peer ::", "-",
]

const afters: [Str] = [
  "", " failed", ".", ",", ":", ": refused", ":refused", ":54321", ".443", ")", "]", ">", "\"",
  "/64", "/op", "->", "@example.com", "已连接", ":début",
]

test "any number or address makes the same pattern as a plain number" (seed: u64) {
  var rng = random.new(seed)
  for _ in 0..200 {
    (before, after) = (pick(edit rng, befores), pick(edit rng, afters))

    // There the 7 would be no number of the line's, but a part of an email address.
    if before == "peer-" and after == "@example.com" { continue }
    line = "{before}{draw_value(edit rng)}{after}"
    expect (line, pattern_of(line)) == (line, pattern_of("{before}7{after}"))
  }
}

// The last has its accent as a character of its own.
const latin_letters: [Str] = ["a", "Z", "é", "É", "ü", "ß", "ø", "ł", "ș", "ễ", "e\u{301}"]

// Words of Latin letters, with one of `links` between each two.
fn draw_words(edit rng: Rng, count: Int, links: [Str]) -> Text {
  var output = ""
  for i in 0..count {
    if i > 0 { output.add(pick(edit rng, links)) }
    for _ in 0..1 + rng.below(3) { output.add(pick(edit rng, latin_letters)) }
  }

  output
}

test "any email address in Latin letters is one value, and the words beside it are kept" (
  seed: u64,
) {
  var rng = random.new(seed)
  for _ in 0..100 {
    (name_size, host_size) = (1 + rng.below(3), 1 + rng.below(2))
    name = draw_words(edit rng, name_size, [".", "-", "_", "+", "'", "7"])
    host = "{draw_words(edit rng, host_size, [".", "-"])}.{draw_words(edit rng, 1, [])}"
    before = pick(edit rng, ["", "envoyé à ", "to=<", "mailto:", "à:", "'", "发送给", "«"])
    after = pick(edit rng, ["", " échoué", ">", ": refusé", ",é", "' sent", "成功", "»", "×2"])
    line = "{before}{name}@{host}{after}"
    expect (line, pattern_of(line)) == (line, "{before}<*>{after.replace("2", blank)}")
  }
}

test "any padding just inside brackets makes no difference" (seed: u64) {
  var rng = random.new(seed)
  (opening, closing) =
    each(("(", ")"), ("[", "]"), ("\{", "}"), ("<", ">"), ("（", "）"), ("【", "】"), ("id=[", "]"))
  for _ in 0..30 {
    (left, right) = (pick(edit rng, paddings), pick(edit rng, paddings))
    value = if rng.below(4) == 0 { pick(edit rng, ["a3f", "3af"]) } else { draw_value(edit rng) }
    more = pick(edit rng, ["", "", "%", "/20", " of 20"])
    line = "at {opening}{left}{value}{more}{right}{closing} up"
    expect (line, pattern_of(line)) == (line, pattern_of("at {opening}7{more}{closing} up"))
  }
}

const paddings: [Str] = ["", " ", "   ", "\t"]

test "any padding after a field's equals sign makes no difference" (seed: u64) {
  var rng = random.new(seed)
  for _ in 0..200 {
    field = pick(edit rng, ["size=", "size =", "id=", "orderId=", "größe=", "rows[2]=", "p99="])
    after =
      pick(edit rng, ["", " failed", ".", ": refused", ",op=purge", "%", "/64", ")", "已连接"])
    line = "{field}{pick(edit rng, paddings)}{draw_value(edit rng)}{after}"
    expect (line, pattern_of(line)) == (line, pattern_of("{field}7{after}"))
  }
}

test "a field with no value doesn't take a word from what follows it" {
  next = each("op=purge", "2fa=purge", "ipv4=purge", "s3:purge", "10.0.0.1/purge", "purge")
  expect pattern_of("user= {next}").ends_with("purge")
}

test "spaces that pad no number stay in the pattern" {
  line =
    each("[ OK ] up", "op= purge", "7 > 7", "a < 7", "<info> 7 > a", "a = 7", "a >= 7", "(a) 7 (b)")
  expect pattern_of(line) == line.replace("7", blank)
}

test "any number after an at sign leaves the word before it" (seed: u64) {
  var rng = random.new(seed)
  line = "buy@{draw_number(edit rng)}"
  expect (line, pattern_of(line)) == (line, "buy@<*>")
}

// Most of these could be mistaken for a part of a value.
const words: [Str] = [
  "add",
  "be",
  "feed",
  "decade",
  "Db::add",
  "Db::feed",
  "::add",
  "a-b",
  "\u{b5}service",
  "paid",
]

const unspaced_words: [Str] = ["已支付", "キャンセル", "สำเร็จ", "μήνες"]

test "the words beside any number or address are kept" (seed: u64) {
  var rng = random.new(seed)
  for _ in 0..200 {
    is_spaced = rng.below(3) > 0
    choices = if is_spaced { words } else { unspaced_words }
    gap = if is_spaced { pick(edit rng, [" ", ": ", ", ", "=", "/", "|"]) } else { Text("") }
    (before, after) = ("{pick(edit rng, choices)}{gap}", "{gap}{pick(edit rng, choices)}")
    line = "{before}{draw_value(edit rng)}{after}"
    expect (line, pattern_of(line)) == (line, "{before}<*>{after}")
  }
}

test "a word with no space before it is kept after any value in a field" (seed: u64) {
  var rng = random.new(seed)
  field = pick(edit rng, ["id=", "host=", "订单Id="])
  word = pick(edit rng, ["已支付", "キャンセル", "を削除", "สำเร็จ", "，失败", "。"])
  line = "{field}{draw_value(edit rng)}{word}"
  expect (line, pattern_of(line)) == (line, "{field}<*>{word}")
}

// NOTES.md lists these as the only punctuation that a field's value may have in it.
const value_punctuation = ascii_set(`.-_+@:/\=%~*$#`)

test "the word after a field's value is kept, whatever divides them" {
  divider = u8(each(0..128))
  if ascii_word_bytes.has(divider) or value_punctuation.has(divider) { return }
  value = each("7", "ann.", "9f2c", "10.0.0.1", "")
  if value.is_empty() and divider is '"' | '\'' | '(' | '[' | '\u{7b}' | '<' { return }
  line = "id={value}{Char(divider)}purged"
  expect (line, pattern_of(line).ends_with("purged")) == (line, true)
}

test "the word after a field's value is kept, whatever space, mark or symbol of Unicode divides them" {
  value = each("7", "ann", "10.0.0.1", "张三")
  for code in 0x80..0x20000 {
    divider = Char.of(u32(code)) else continue
    if unicode.category(divider).label[0] is not 'P' | 'S' | 'Z' { continue }

    // README.md gives these as parts of a name.
    if (value, divider) is ("ann" | "张三", '’') | ("张三", '·' | '・' | '･') { continue }
    line = "id={value}{divider}purged"
    expect (line, pattern_of(line)) == (line, "id=<*>{divider}purged")
  }
}

test "a field with no value doesn't take the word after it" {
  line = "user={each("，", "！", "\u{a0}", "\u{3000}")}失败"
  expect pattern_of(line) == line
}

test "a name may have marks of its own, or be in any brackets" {
  name = each(
    "o’brien",
    "ジョン・スミス",
    "约翰·史密斯",
    "佐々木",
    "acme®",
    "😀",
    "bo❤️",
    "「張三」",
    "“ann”",
  )
  expect pattern_of("user={name} left") == "user=<*> left"
}

// Any character may be written by its code, and Python and Go write some that way.
fn with_escapes(edit rng: Rng, text: Str) -> Text {
  var output = ""
  for character in text.chars {
    if character == ' ' {
      output.add(pick(edit rng, [" ", `\t`, `\n`, `\r`, `\f`, `\b`, `\u0009`, `\u0020`]))
    } else if rng.below(if character < '\u{80}' { 8 } else { 2 }) == 0 {
      for unit in "{character}".to_utf16() {
        code = Int(unit).hex(4)
        output.add(`\u` + if rng.below(2) == 0 { code } else { code.upper_ascii() })
      }
    } else {
      output.push_char(character)
    }
  }

  output
}

test "a JSON string has the same words and blanks with escapes as without" (seed: u64) {
  var rng = random.new(seed)
  pieces: [Str] = [
    "paid", "<info>", "支付成功", "订单17", "größe", "😀", "user=ann", "id=7", "bo@example.com",
  ]
  for _ in 0..50 {
    parts = List.filled_by(4, _ => if rng.below(3) == 0 {
      draw_value(edit rng)
    } else {
      pick(edit rng, pieces)
    })

    message = parts.join(" ")
    line = "\{\"log\":\"{with_escapes(edit rng, message)}\"}"
    var pattern = pattern_of(line)
    for space in [`\t`, `\n`, `\r`, `\f`, `\b`] { pattern = pattern.replace(space, " ") }
    expect (line, pattern) == (line, pattern_of("\{\"log\":\"{message}\"}"))
  }
}

test "a backslash begins an escape only inside double quotes, and not after another" {
  name = each("tom", "bob", "ned", "rita", "fay", "u12345")
  expect pattern_of(`msg="a \"b\\" user=CORP\` + "{name} in") == `msg="a \"b\\" user=<*> in`
  expect pattern_of(`msg="user=CORP\\` + "{name} in\"") == `msg="user=<*> in"`
}

test "a quote or a backslash that's written by its code doesn't end a name" {
  expect pattern_of(`{"user":"a\u0022b\u005c","op":"purge"}`) == `{"user":"<*>","op":"purge"}`
}

test "a control character's code is blanked, without the word after it" {
  expect pattern_of(`"id=1\u0000paid\u001b[0m"`) == `"id=<*>\<*>paid\<*>[<*>"`
}

test "a pattern shows a tab or a line's end as it was written" {
  expect pattern_of(`{"log":"id=1\tpaid\t5\n"}`) == `{"log":"id=<*>\tpaid\t<*>\n"}`
}

test "a field whose name is an ordinary word keeps its value, in any case" {
  word = each("paid", "unpaid", "valid", "invalid", "void", "grid", "hybrid", "raid", "ghost")
  name = each(Text(word), word.upper_ascii(), "is_{word}".upper_ascii(), "is{word.upper_ascii()}")
  expect pattern_of("{name}=yes") == "{name}=yes"
}

test "any name in quotes is one value, and the next field is kept" (seed: u64) {
  var rng = random.new(seed)
  (opening, quote) = each(("user=", "\""), ("user=", "'"), (`"user":`, "\""), (`"user": `, "\""))
  pieces: [Str] = [
    "Ann",
    " Lee",
    "7",
    ", Inc.",
    " & ",
    "n's",
    `\"`,
    `\\`,
    "(eu)",
    "|",
    "é",
    "，",
    "已",
  ]
  for _ in 0..50 {
    name = List.filled_by(rng.below(5), _ => pick(edit rng, pieces)).join("")
    line =
      "{opening}{quote}{pick(edit rng, ["O", "<", "(", "李"])}{name}{quote} op={quote}purge{quote}"
    expect (line, pattern_of(line)) == (line, "{opening}{quote}<*>{quote} op={quote}purge{quote}")
  }
}

test "an apostrophe in a name is a part of it, and a quote around it isn't" {
  (name, quote) = (each("lee", "o'brien", "d'éon", "sean.d'arcy-o'neil"), each("", "'", "\""))
  expect pattern_of("{quote}user={name}{quote} left") == "{quote}user=<*>{quote} left"
  expect pattern_of("to {quote}{name}@example.com{quote} sent") == "to {quote}<*>{quote} sent"
}

test "a quote that isn't closed, or that ends a message, takes no words with it" {
  expect pattern_of(`user="ann was purged`) == `user="<*> was purged`
  expect pattern_of(`msg="no user=" op="purge"`) == `msg="no user=" op="purge"`
}
