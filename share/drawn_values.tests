// Helpers that draw numbers and addresses at random, in all of their forms.
import random { Rng }

pub fn pick(edit rng: Rng, choices: [Str]) -> Text { choices[rng.below(choices.size)] }

pub fn draw_value(edit rng: Rng) -> Text {
  if rng.below(3) == 0 { draw_number(edit rng) } else { draw_address(edit rng) }
}

pub fn draw_number(edit rng: Rng) -> Text {
  sign = pick(edit rng, ["", "", "", "-", "+"])
  whole = pick(edit rng, ["0", "7", "850", "54321", "1,200", "1m30", ""])
  fraction = pick(edit rng, if whole.is_empty() { [".5"] } else { ["", "", ".25", ".5e-3"] })
  unit = pick(edit rng, ["", "", "ms", "\u{b5}s", "\u{3bc}s", "\u{b5}", "\u{3bc}mol", "s20\u{b5}s"])
  "{sign}{whole}{fraction}{unit}"
}

fn draw_address(edit rng: Rng) -> Text {
  zone = pick(edit rng, ["", "", "%eth0", "%lo", "%br-lan"])
  port = pick(edit rng, ["22", "8080", "54321"])
  address = match rng.below(7) {
    0 => draw_ipv4(edit rng)
    1 => "{draw_ipv4(edit rng)}:{port}"
    2 | 3 => draw_mac(edit rng)
    4 | 5 => "{draw_ipv6(edit rng)}{zone}"
    else => "[{draw_ipv6(edit rng)}{zone}]:{port}"
  }

  if rng.below(2) == 0 { address } else { address.upper_ascii() }
}

// Letters are far likelier than in real addresses, since they're what can pass for words.
fn draw_hex(edit rng: Rng, size: Int) -> Text {
  List.filled_by(size, _ => pick(edit rng, ["0", "7", "a", "b", "c", "d", "e", "f"])).join("")
}

fn draw_mac(edit rng: Rng) -> Text {
  pairs = List.filled_by(6, _ => draw_hex(edit rng, 2))
  pairs.join(pick(edit rng, [":", "-"]))
}

fn draw_ipv4(edit rng: Rng) -> Text {
  List.filled_by(4, _ => pick(edit rng, ["0", "10", "255"])).join(".")
}

// These are the forms of RFC 4291: full or shortened, and perhaps ending in an IPv4 address.
fn draw_ipv6(edit rng: Rng) -> Text {
  loop {
    hex_count = if rng.below(4) == 0 { 6 } else { 8 }
    var groups = List<Text>()
    for _ in 0..hex_count {
      size = 1 + rng.below(4)
      groups.push(draw_hex(edit rng, size))
    }

    if hex_count == 6 { groups.push(draw_ipv4(edit rng)) }
    gap_start = rng.below(hex_count)
    gap_end = gap_start + rng.below(hex_count - gap_start + 1)
    gap = if gap_start == gap_end {
      if gap_start == 0 { "" } else { ":" }
    } else {
      "::"
    }

    address = "{groups[..gap_start].join(":")}{gap}{groups[gap_end..].join(":")}"
    if address.bytes.any(byte => byte.is_digit()) { return address }
  }
}
