import random
import ./drawn_values { draw_value, pick }
import ./grouping { share_a_lot }
import ./markers { blank }
import ./patterns { pattern_of }

test "a padded number is in the same lot as one that fills its width" {
  expect share_a_lot(["[ 9999.123456] eth0: link up", "[10000.123456] eth0: link up"])
  expect share_a_lot(["done ( 5%)", "done (55%)"])
  expect share_a_lot(["worker [5 ] idle", "worker [55] idle"])
  expect share_a_lot(["size=  512kB", "size=10240kB"])
}

const paddings: [Str] = ["", " ", "   ", "\t"]

test "any padding just inside brackets makes no difference" (seed: u64) {
  var rng = random.new(seed)
  (opening, closing) =
    each(("(", ")"), ("[", "]"), ("\{", "}"), ("<", ">"), ("（", "）"), ("【", "】"), ("id=[", "]"))
  for _ in 0..30 {
    (left, right) = (pick(edit rng, paddings), pick(edit rng, paddings))
    value = if rng.below(4) == 0 { pick(edit rng, ["a3f", "3af"]) } else { draw_value(edit rng) }
    more = pick(edit rng, ["", "", "%", "/20", " of 20"])
    line = "at {opening}{left}{value}{more}{right}{closing} up"
    expect (line, pattern_of(line)) == (line, pattern_of("at {opening}7{more}{closing} up"))
  }
}

test "any padding after a field's equals sign makes no difference" (seed: u64) {
  var rng = random.new(seed)
  for _ in 0..200 {
    field = pick(edit rng, ["size=", "size =", "id=", "orderId=", "größe=", "rows[2]=", "p99="])
    after =
      pick(edit rng, ["", " failed", ".", ": refused", ",op=purge", "%", "/64", ")", "已连接"])
    line = "{field}{pick(edit rng, paddings)}{draw_value(edit rng)}{after}"
    expect (line, pattern_of(line)) == (line, pattern_of("{field}7{after}"))
  }
}

test "a field with no value doesn't take a word from what follows it" {
  next = each("op=purge", "2fa=purge", "ipv4=purge", "s3:purge", "10.0.0.1/purge", "purge")
  expect pattern_of("user= {next}").ends_with("purge")
}

test "spaces that pad no number stay in the pattern" {
  line =
    each("[ OK ] up", "op= purge", "7 > 7", "a < 7", "<info> 7 > a", "a = 7", "a >= 7", "(a) 7 (b)")
  expect pattern_of(line) == line.replace("7", blank)
}
