// People and teams are shown by name alone, so two names that read alike can't be told apart.
import unicode

// A page shows any run of spaces as one, and some characters not at all.
pub fn read_alike(one: Str, other: Str) -> Bool { as_read(one) == as_read(other) }

fn as_read(name: Str) -> Text {
  visible = unicode.split_where(name, unicode.is_default_ignorable).join("")
  unicode.name_key(unicode.words(unicode.nfkc(visible)).join(" "))
}

test "case, spacing and invisible characters don't make a name different" {
  gap = each(" ", "  ", "\t", "\u{a0}", "\u{3000}", " \u{200b} ")
  unseen = each("", "\u{ad}", "\u{200d}", "\u{feff}")
  expect read_alike("José Lee", "{gap}JOSE{unseen}\u{301}{gap}l{unseen}ee{gap}")
}

test "a letter, an accent or a space between words does" {
  expect not read_alike("José Lee", each("José Leo", "Jose Lee", "JoséLee", "José B. Lee"))
}
