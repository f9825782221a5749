import random
import ./drawn_values { draw_value, pick }
import ./grouping { make_two_lots, share_a_lot }

test "numbers are blanked, whatever their form" {
  number = each("7", "-7", "+7", "0.25", "1,200,000", "12ms", "1.5e-3", "0x1F")
  expect pattern_of("lag={number} after {number} tries") == "lag=<*> after <*> tries"
}

test "the words that tell lines apart are kept" {
  expect pattern_of("GET /users/42/orders") == "GET /users/<*>/orders"
  expect pattern_of("checkout-api-7d9f8b6c5-x2qzp ready") == "checkout-api-<*> ready"
  expect pattern_of("s3-uploader done") != pattern_of("s3-janitor done")
  expect pattern_of("state=paid valid=false bad token: expired")
    == "state=paid valid=false bad token: expired"
  expect pattern_of("größe 12 überschritten") == "größe <*> überschritten"
}

test "a number's size makes no difference after two colons" {
  before = each("count ::", "on :::", "Cache::", "größe::")
  expect pattern_of("{before}80") == pattern_of("{before}54321")
}

test "a sign makes no difference in a list of numbers" {
  expect pattern_of("at 12.5,-3.2 now") == pattern_of("at 12.5,3.2 now")
  expect pattern_of("[1].-5") == pattern_of("[1].5")
}

test "a number may begin with its point" {
  expect pattern_of("took .5s") == pattern_of("took 0.5s")
  expect pattern_of("wait...3 for rows 1..5") == "wait...<*> for rows <*>..<*>"
}

test "spacing makes no difference" {
  expect pattern_of("  INFO \t cache   miss ") == "INFO cache miss"
}

test "changing a number never changes the pattern" (before: Text, after: Text, a: Int, b: Int) {
  expect pattern_of("{before} {a} {after}") == pattern_of("{before} {b} {after}")
}

test "lines that differ in a word, or in a value that looks like one, are separate lots" {
  expect make_two_lots("Db::add failed", "Db::feed failed")
  expect make_two_lots("订单123已支付", "订单456已取消")
  expect share_a_lot(["订单123已支付", "订单789已支付"])
  expect make_two_lots("pod fluentd-x7k2p ready", "pod fluentd-bqzwt ready")
}

test "lines that differ in a word are separate lots, whatever comes before it" {
  (one, other) = each(
    ("order_id=1？成功", "order_id=2？失败"),
    ("user=al【成功】", "user=bob【失败】"),
    ("user=al「成功」", "user=bob「失敗」"),
    (`{"log":"\u003cinfo\u003e x"}`, `{"log":"\u003cerror\u003e x"}`),
    ("order_id=1001\u{a0}paid", "order_id=1002\u{a0}failed"),
    ("发送给bob@example.com成功", "发送给bob@example.com失败"),
  )
  expect make_two_lots(one, other)
}

test "the lines that README.md says are split make two lots" {
  (one, other) = each(
    (`msg="user=CORP\tom"`, `msg="user=CORP\bob"`),
    ("|  5|", "|555|"),
    ("id= 5/paid", "id=55/paid"),
    ("to иван@example.com", "to bob@example.com"),
    ("to root@localhost", "to www@localhost"),
    (`user="Ann Lee"`, "user=bo"),
  )
  expect make_two_lots("x {one}", "x {other}")
}

test "the lines that README.md says are joined make one lot" {
  (one, other) = each(
    ("id=5:failed", "id=6:ok"),
    (`id=1\tpaid`, `id=2\tfailed`),
    ("user=张三登录", "user=李四退出"),
  )
  expect share_a_lot(["x {one}", "x {other}"])
}

// ## Any value, anywhere in a line

const befores: [Str] = [
  "", "from ", "peer=", "peer:", "peer: ", "peer :", "(", "[", "<", "\"", "tcp://", "peer-", "->",
  "host=", "host=tcp://", `{"host":"`, "5 ", "5,", "eth0:", "来自", "entrée:", "peer ::", "-",
]

const afters: [Str] = [
  "", " failed", ".", ",", ":", ": refused", ":refused", ":54321", ".443", ")", "]", ">", "\"",
  "/64", "/op", "->", "@example.com", "已连接", ":début",
]

test "any number or address makes the same pattern as a plain number" (seed: u64) {
  var rng = random.new(seed)
  for _ in 0..200 {
    (before, after) = (pick(edit rng, befores), pick(edit rng, afters))

    // There the 7 would be no number of the line's, but a part of an email address.
    if before == "peer-" and after == "@example.com" { continue }
    line = "{before}{draw_value(edit rng)}{after}"
    expect (line, pattern_of(line)) == (line, pattern_of("{before}7{after}"))
  }
}

// Most of these could be mistaken for a part of a value.
const words: [Str] = [
  "add",
  "be",
  "feed",
  "decade",
  "Db::add",
  "Db::feed",
  "::add",
  "a-b",
  "\u{b5}service",
  "paid",
]

const unspaced_words: [Str] = ["已支付", "キャンセル", "สำเร็จ", "μήνες"]

test "the words beside any number or address are kept" (seed: u64) {
  var rng = random.new(seed)
  for _ in 0..200 {
    is_spaced = rng.below(3) > 0
    choices = if is_spaced { words } else { unspaced_words }
    gap = if is_spaced { pick(edit rng, [" ", ": ", ", ", "=", "/", "|"]) } else { Text("") }
    (before, after) = ("{pick(edit rng, choices)}{gap}", "{gap}{pick(edit rng, choices)}")
    line = "{before}{draw_value(edit rng)}{after}"
    expect (line, pattern_of(line)) == (line, "{before}<*>{after}")
  }
}
