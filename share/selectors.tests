fn takes(match_text: Str, line: Str) -> Bool {
  matches(with_single_stars(squeezed(match_text)), squeezed(line))
}

test takes {
  "GET * 5?? *", "GET /pay 503 80ms" => true
  "GET * 5?? *", "GET /pay 50 80ms"  => false
  "GET * 5?? *", "get /pay 503 80ms" => false
  "GET", "GET /pay"                  => false
  "pay", "/pay"                      => false
  "*GET*", "GET"                     => true
  " a \t b\t", "\ta  b "             => true
  "a b", "ab"                        => false
  "a b", "a\u{a0}b"                  => false
  "a??b", "a  b"                     => false
  "a?b", "a😀b"                      => true
  "*a??b*", "aéb"                    => false
  `a\*`, "a*"                        => true
  `a\*`, "ab"                        => false
  `a\**`, "a*b"                      => true
  `a*\***`, "ab"                     => false
  `a\\*`, `a\b`                      => true
  `\a\  \é`, "a é"                   => true
  `[ab] {c,d}`, `[ab] {c,d}`         => true
  "[ab]", "a"                        => false
}

test "a match can't be blank, be over 200 characters or end in a lone backslash" {
  expect Match.of(each("", " \t", `a\`, `a\ `, `a\\\`, "a".repeat(201))) is none
  expect Match.of(each("*", `a\\`, `\a`, `a\ b`, "é".repeat(200))) is not none
}

test "a name can't be blank or be over 60 characters" {
  expect Name.of(each("", " ", "a".repeat(61))) is none
  expect Name.of("é".repeat(60)) is not none
}

table Letter | text: Str {
  a          | "a"
  accented   | "é"
  emoji      | "😀"
  star       | "*"
  question   | "?"
  slash      | `\`
}

type Piece = any_text | any_one | exactly(Letter)
type Pieces = List<Piece> where it.size <= 7

// Tries every way in which a match could cover the line.
fn fits_slowly(pieces: [Piece], line: [Letter]) -> Bool {
  match pieces.first() else return line.is_empty() {
    :any_text =>
      fits_slowly(pieces[1..], line) or (not line.is_empty() and fits_slowly(pieces, line[1..]))
    :any_one => not line.is_empty() and fits_slowly(pieces[1..], line[1..])
    :exactly(letter) => line.first() == letter and fits_slowly(pieces[1..], line[1..])
  }
}

table written(piece: Piece) -> Text {
  :any_text           => "*"
  :any_one            => "?"
  :exactly(:a)        => "a"
  :exactly(:accented) => "é"
  :exactly(letter)    => "\\{letter.text}"
}

test "a match takes just the lines that a slow model says" (pieces: Pieces) {
  match_text = pieces.map(written).join("")
  var lines: List<List<Letter>> = [[]]
  for _ in 0..4 {
    lines = lines.flat_map(line => Letter.all.map(letter => line + [letter]))
    for line in lines {
      expect takes(match_text, line.map(it => it.text).join("")) == fits_slowly(pieces, line)
    }
  }
}
