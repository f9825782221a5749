// Finds the IP, MAC and email addresses in a log line. Their parts may look like words, so each
// address has to be recognized whole.
import addr
import ./characters {
  ascii_word_bytes, has_latin_letter_at, has_latin_word_at, is_apostrophe, is_in_latin_word,
  is_latin_letter,
}
import ./markers

// Returns the size of the address that `rest` begins with. The line has to be `marked` already,
// since an email address may have an IP address as its host.
pub fn size_of_next(rest: [u8]) -> Int? {
  if rest.first() == markers.address { return email_size(rest) else 1 }
  if has_latin_word_at(rest, 0) { email_size(rest) } else { none }
}

// ## IP and MAC addresses

const hex_digits = ascii_set("0123456789abcdefABCDEF")
const ip_bytes = ascii_set("0123456789abcdefABCDEF:.")
const zone_bytes = ascii_set_where(c => c is 'a'..='z' | 'A'..='Z' | '0'..='9' | '-' | '_')

const path_links: [Str] = ["::", "_"]

const mac_size = "00:00:00:00:00:00".size
const max_ip_size = "0000:0000:0000:0000:0000:0000:255.255.255.255".size

// Returns the line with a marker in place of each of these. Addresses that overlap get one between
// them, since in 12:aa:bb:cc:dd:ee:ff either end could be a part of the address.
pub fn marked(line: [u8]) -> List<u8> {
  var output = List<u8>(), done = 0, at = 0, is_in_word = false
  while line.decode_char(at) is some((character, width)) {
    if ip_or_mac_size(line[..at], line[at..], is_in_word) is some(size) {
      if at >= done {
        output.extend(line[done..at])
        output.push(markers.address)
      }

      done = max(done, at + size)
    }

    is_in_word = is_in_latin_word(character)
    at += width
  }

  output.extend(line[done..])
  output
}

fn ip_or_mac_size(before: [u8], rest: [u8], is_in_word: Bool) -> Int? {
  if rest.starts_with("[") { return bracketed_size(rest) }
  if is_in_word { return none }
  if ip_size(rest) is some(size) and not is_in_path(before, rest, size) { return size }
  if begins_with_mac(rest) { mac_size } else { none }
}

// The brackets belong to an address only if a port follows them. That's left in the line, as it is
// after an IPv4 address.
fn bracketed_size(rest: [u8]) -> Int? {
  end = if rest.starts_with("[::]") { 3 } else { 1 + try ip_size(rest[1..]) }
  port = try rest[end..].strip_prefix("]:")
  if port.first() is some('0'..='9') { end + 1 } else { none }
}

// This takes the longest address, along with any zone, as in fe80::1%eth0. An IPv6 address with no
// digit could be a name, such as Db::add, and isn't taken.
fn ip_size(rest: [u8]) -> Int? {
  run = rest.first_items(max_ip_size).span(ip_bytes)
  if rest.get(run.skip(0, hex_digits)) is not some(':' | '.') { return none }
  first_digit = try run.find_where(byte => byte.is_digit())
  for size in reverse first_digit + 1..=run.size {
    if has_latin_word_at(rest, size) { continue }
    match addr.parse(run[..size]) {
      some(:v4(_)) => return size
      some(:v6(_, _)) => return size + zone_size(rest[size..])
      none => continue
    }
  }

  none
}

fn zone_size(rest: [u8]) -> Int {
  if not rest.starts_with("%") { return 0 }
  var size = rest.skip(1, zone_bytes)
  while size > 0 and not has_latin_word_at(rest, size - 1) { size -= 1 }
  size
}

// Two names in a longer path, such as app::db::e2e or ec2::add_tag, may happen to spell an address.
// A real one there would begin with a network's four digits, as fe80::abc does.
fn is_in_path(before: [u8], rest: [u8], size: Int) -> Bool {
  first = rest.span(hex_digits)
  is_network = first.size == 4 and first.any(byte => byte.is_digit())
  if first.is_empty() or is_network or not rest[first.size..].starts_with("::") { return false }
  path_links.any(link => {
    follows_name =
      before.strip_suffix(link) is some(head) and has_latin_word_at(head, head.size - 1)
    follows_name or (rest[size..].starts_with(link) and has_latin_word_at(rest, size + link.size))
  })
}

fn begins_with_mac(rest: [u8]) -> Bool {
  mac = rest.slice(0, mac_size) else return false
  if mac[2] is not ':' | '-' or has_latin_word_at(rest, mac_size) { return false }
  mac.split(mac[2]).list().all(pair => pair.size == 2 and pair.skip(0, hex_digits) == 2)
}

// ## Email addresses

const email_bytes = ascii_set_where(c => {
  ascii_word_bytes.has(c) or c is '.' | '_' | '-' | '+' or c == markers.address
})

fn email_size(rest: [u8]) -> Int? {
  var at_sign = end_of_email_part(rest, 0)
  while is_apostrophe(rest, at_sign) { at_sign = end_of_email_part(rest, at_sign + 1) }
  if rest.get(at_sign) != '@' { return none }
  end = end_of_email_part(rest, at_sign + 1)
  if is_host(rest[at_sign + 1..end]) { end } else { none }
}

// Letters of other scripts end an address, since some languages put no space after one.
fn end_of_email_part(bytes: [u8], start: Int) -> Int {
  var at = bytes.skip(start, email_bytes)
  while bytes.decode_char(at) is some((character, width)) and is_latin_letter(character) {
    at = bytes.skip(at + width, email_bytes)
  }

  at
}

// A number may have a point too, as in buy@1.5, but no part of it begins with a letter.
fn is_host(name: [u8]) -> Bool {
  has_named_part = name.split('.').list().any(part => has_latin_letter_at(part, 0))
  name.has(markers.address) or (name.has('.') and has_named_part)
}
