// Names and addresses that could pass for someone else's.
import unicode

// A page shows any run of spaces as one, and some characters not at all.
pub fn read_alike(one: Str, other: Str) -> Bool { as_read(one) == as_read(other) }

fn as_read(name: Str) -> Text {
  visible = unicode.split_where(name, unicode.is_default_ignorable).join("")
  unicode.name_key(unicode.words(unicode.nfkc(visible)).join(" "))
}

// A browser's email field sends a domain that isn't ASCII in another form, which begins with xn--.
pub fn is_outside_ascii(email: Str) -> Bool {
  domain = (email.cut_last('@').1 else "").lower_ascii()
  email.bytes.any(byte => byte > 127) or domain.starts_with("xn--") or domain.contains(".xn--")
}

test "an address is marked for a character outside ASCII, wherever it is and however it's sent" {
  letter = each("\u{80}", "\u{e9}", "\u{430}", "\u{212a}", "\u{ff45}", "\u{1d5ba}")
  expect is_outside_ascii(each("{letter}@example.com", "dee@{letter}.com", "dee@example.{letter}"))
  expect is_outside_ascii(each("dee@xn--exmple-4nf.com", "dee@mail.XN--exmple-4nf.com"))
  expect not is_outside_ascii(each("o'dee+~1@example.com", "xn--dee@example.com", "dee@axn--b.com"))
}

test "case, spacing and invisible characters don't make a name different" {
  gap = each(" ", "  ", "\t", "\u{a0}", "\u{3000}", " \u{200b} ")
  unseen = each("", "\u{ad}", "\u{200d}", "\u{feff}")
  expect read_alike("José Lee", "{gap}JOSE{unseen}\u{301}{gap}l{unseen}ee{gap}")
}

test "a letter, an accent or a space between words does" {
  expect not read_alike("José Lee", each("José Leo", "Jose Lee", "JoséLee", "José B. Lee"))
}
