import random { Rng }
import ./drawn_values { draw_number, pick }
import ./grouping { share_a_lot }
import ./markers { blank }
import ./patterns { pattern_of }

// ## IP and MAC addresses

test "lines that differ only in a MAC address are one lot" {
  lines: [Str] = [
    "DHCPACK to 00:1a:2b:3c:4d:5e",
    "DHCPACK to ac:de:48:00:11:22",
    "DHCPACK to 00:1a:ff:3c:4d:be",
    "DHCPACK to AA-BB-CC-DD-EE-FF",
  ]
  expect share_a_lot(lines)
}

test "lines that differ only in an IP address are one lot" {
  lines: [Str] = [
    "conn from 2001:db8::1",
    "conn from ::1",
    "conn from 2001:db8::abc",
    "conn from ::ffff:10.0.0.1",
    "conn from [::1]:8080",
    "conn from 10.0.0.1:8080",
  ]
  expect share_a_lot(lines)
}

test "an address's brackets are blanked with it only when it has a port" {
  address = each("::1", "2001:db8::abc", "fe80::1%eth0", "10.0.0.1")
  expect pattern_of("to mx[{address}]:25 by [{address}]: ok") == "to mx<*> by [<*>]: ok"
  expect pattern_of("on [::]:80") == "on <*>"
}

test "an address is blanked whole among other groups" {
  expect pattern_of("MAC=00:1a:ff:3c:4d:be:ac:de:48:aa:bb:cc:08:00 in") == "MAC=<*> in"
  expect pattern_of("vlan 12:aa:bb:cc:dd:ee:ff") == "vlan <*>"
  expect pattern_of("INFO::fe80::abc::login") == "INFO::<*>::login"
}

test "names that are nearly addresses are kept" {
  name = each("dead::beef", "a :: b", "aa:bb:cc:dd:ee", "aa:bb:cc-dd:ee:ff", "aa:bb:cc:dd:ee:ffx")
  expect pattern_of(name) == name
}

test "the names in a path are kept, even if some of them spell an address" {
  expect pattern_of("Cache::add::5 app::db::e2e") == "Cache::add::<*> app::db::<*>"
  expect pattern_of("ec2::add::tag ec2::add_tag ec2::describe")
    == "<*>::add::tag <*>::add_tag <*>::describe"
  expect pattern_of("user_feed::42 [Db::add]:42") == "user_feed::<*> [Db::add]:<*>"
}

// ## Email addresses

test "an email address with an accent is in the same lot as one without" {
  expect share_a_lot([
    "mail to josé@example.com",
    "mail to ann@münchen.de",
    "mail to bob@example.com",
  ])
}

test "a number after an at sign doesn't make an email address, but a host does" {
  expect pattern_of("buy@{each("2", "1.5", "4.17.21")}") == "buy@<*>"
  expect pattern_of("ann@{each("163.com", "10.0.0.1", "::1", "[fe80::abc]:22")}") == "<*>"
}

test "any number after an at sign leaves the word before it" (seed: u64) {
  var rng = random.new(seed)
  line = "buy@{draw_number(edit rng)}"
  expect (line, pattern_of(line)) == (line, "buy@<*>")
}

// The last has its accent as a character of its own.
const latin_letters: [Str] = ["a", "Z", "é", "É", "ü", "ß", "ø", "ł", "ș", "ễ", "e\u{301}"]

// Words of Latin letters, with one of `links` between each two.
fn draw_words(edit rng: Rng, count: Int, links: [Str]) -> Text {
  var output = ""
  for i in 0..count {
    if i > 0 { output.add(pick(edit rng, links)) }
    for _ in 0..1 + rng.below(3) { output.add(pick(edit rng, latin_letters)) }
  }

  output
}

test "any email address in Latin letters is one value, and the words beside it are kept" (
  seed: u64,
) {
  var rng = random.new(seed)
  for _ in 0..100 {
    (name_size, host_size) = (1 + rng.below(3), 1 + rng.below(2))
    name = draw_words(edit rng, name_size, [".", "-", "_", "+", "'", "7"])
    host = "{draw_words(edit rng, host_size, [".", "-"])}.{draw_words(edit rng, 1, [])}"
    before = pick(edit rng, ["", "envoyé à ", "to=<", "mailto:", "à:", "'", "发送给", "«"])
    after = pick(edit rng, ["", " échoué", ">", ": refusé", ",é", "' sent", "成功", "»", "×2"])
    line = "{before}{name}@{host}{after}"
    expect (line, pattern_of(line)) == (line, "{before}<*>{after.replace("2", blank)}")
  }
}
