// Turns the lines that an organizer pastes into lots. The page previews them with the same code
// that the server saves them with.
part lot_claims

import ./line_volumes { Unreadable }
import ./patterns
import ./selectors { Selector, squeezed, with_single_stars }
import ./volumes { Megabytes, bytes_in_megabyte, max_megabytes }

// Nobody could bid on more than this, and every screen lists them all.
pub const max_lots = 500
const max_paste_size = 400_000
pub const max_line_size = 2_000
const max_examples = 3

// Each lot carries its section's name, so a longer heading is cut to this many bytes.
const max_heading_size = 80

pub data Lot {
  key number: Int,
  section: Text,
  pattern: Text,  // A selector's lot has its match here, as `matches_of` writes it.
  examples: List<Text>,
  line_count: Int,
  volume: Megabytes,
  selector: Origin? = none,
  exceptions: List<Int> = [],  // The other lots that took a pasted line which fits this one.
}

// The selector that made a lot. `place` is its position among all of the auction's selectors.
pub data Origin { place: Int, name: Text }

// What a lot's lines have in common. A match that's spelled like a pattern is still another kind.
type Kind = selector(place: Int) | pattern(Text)

fn Lot.kind(self) -> Kind {
  if @selector is some(origin) { :selector(origin.place) } else { :pattern(@pattern) }
}

pub data Reading { lots: List<Lot>, problems: List<Text> }

// `other_kinds` fit the sample too, though an earlier selector takes it.
data Sample { bytes: Int, text: Text, kind: Kind, other_kinds: List<Kind> }

// `matches` is from `matches_of`. The first kind that fits decides, and a pattern comes last.
fn Sample.new(bytes: Int, text: Str, matches: [Text]) -> Sample {
  claim result.text == text and has_first_kind(result, matches)

  line = squeezed(text)
  var kinds = List<Kind>()
  for place, match_text in matches {
    invariant every kind in kinds {
      kind is :selector(at) and at < place and kind.fits(text, matches)
    }

    invariant every at in 0..place {
      if Kind.selector(at).fits(text, matches) {
        kinds.has(:selector(at)) and kinds[0] is :selector(first) and first <= at
      }
    }

    if selectors.matches(match_text, line) { kinds.push(:selector(place)) }
  }

  kinds.push(:pattern(patterns.pattern_of(text)))
  Sample { bytes, text, kind: kinds[0], other_kinds: kinds[1..] }
}

fn matches_of(chosen: [Selector]) -> List<Text> {
  chosen.map(it => with_single_stars(squeezed(it.match_text)))
}

// The lines of one kind.
data Group {
  section: Text,
  examples: List<Text> = [],
  line_count: Int = 0,
  bytes: Int = 0,
  other_kinds: Set<Kind> = Set(),  // Each fits at least one of these lines too.
}

// Each line has a daily volume and then a sample, or else is a heading such as "# Checkout".
pub fn read(paste: Str, chosen: [Selector] = []) -> Reading {
  // No volume is lost or counted twice: each line is in just one lot, whose volume is the sum of
  // its lines', rounded up. A line that can't be read is never dropped in silence.
  claim if result.problems.is_empty() {
    holds_each_line_once(result.lots, paste.lines(), matches_of(chosen))
  }

  // Looking a pasted line up gives the lot that has its volume.
  claim if result.problems.is_empty() {
    every line in paste.lines() {
      if sample_in(line, matches_of(chosen)) is some(sample) {
        if look_up(result.lots, sample.text) returns _ { is_found(result.lots, sample) }
      }
    }
  }

  // So removing one lot, but for its exceptions, takes no pasted line of another.
  claim if result.problems.is_empty() {
    every line in paste.lines() {
      if sample_in(line, matches_of(chosen)) is some(sample) { is_excepted(result.lots, sample) }
    }
  }

  // Pledges go by these numbers.
  claim every index, lot in result.lots { lot.number == index + 1 and lot.volume >= 1 }

  if paste.size > max_paste_size {
    return Reading {
      lots: [],
      problems: ["That's over 400 KB. A few samples of each line will do."],
    }
  }

  var groups = Map<Kind, Group>(), problems = List<Text>(), section = "General"
  (lines, matches) = (paste.lines(), matches_of(chosen))
  for index, line in lines {
    invariant if problems.is_empty() { are_grouped(groups, lines[..index], matches) }
    invariant if problems.is_empty() {
      every earlier in lines[..index] {
        if sample_in(earlier, matches) is some(sample) { is_noted(groups, sample) }
      }
    }

    if line.is_blank() { continue }
    if line.trim().strip_prefix("#") is some(heading) {
      if not heading.is_blank() { section = heading.trim().first_bytes(max_heading_size) }
      continue
    }

    add_line(edit groups, matches, section, line.trim()) catch problem {
      reason = match problem {
        Unreadable(it) => it.reason
        Problem(it) => it.reason
      }

      problems.push("Line {index + 1} {reason}.")
    }
  }

  lots = with_exceptions(numbered(groups, chosen, matches), groups)
  proof noted_lines_are_placed(lots, groups, lines, matches)
  Reading { lots, problems }
}

// Why a line is refused, apart from a volume that can't be read.
table Problem | reason: Str {
  no_sample   | "has a volume but no sample"
  too_long    | "is longer than 2,000 bytes"
  too_large   | "brings its lot to more than a petabyte a day"
  too_many    | "would make more than 500 lots"
}

fn add_line(edit groups: Map<Kind, Group>, matches: [Text], section: Str, line: Str) {
  claim if succeeds {
    read_sample(line, matches) returns added and every key: Kind {
      groups.has(key) == ((old groups).has(key) or key == added.kind)
        and (groups.get(key)?.bytes else 0)
          == ((old groups).get(key)?.bytes else 0) + if key == added.kind { added.bytes } else { 0 }
    }
  }

  claim if succeeds {
    read_sample(line, matches) returns added and is_noted(groups, added)
  }

  claim every earlier: Sample {
    if is_noted(old groups, earlier) { is_noted(groups, earlier) }
  }

  if line.size > max_line_size { fail Problem.too_long }
  sample = read_sample(line, matches)
  if sample.text.is_empty() { fail Problem.no_sample }

  kind = sample.kind
  if groups.size >= max_lots and not groups.has(kind) { fail Problem.too_many }
  room = max_megabytes * bytes_in_megabyte - (groups.get(kind)?.bytes else 0)
  if sample.bytes > room { fail Problem.too_large }

  edit group = groups.get_or_insert(kind, Group { section })
  group.bytes += sample.bytes
  group.line_count += 1
  if group.examples.size < max_examples and not group.examples.has(sample.text) {
    group.examples.push(sample.text)
  }

  group.other_kinds.extend(sample.other_kinds)
}

fn read_sample(line: Str, matches: [Text] = []) -> Sample {
  claim if succeeds { has_first_kind(result, matches) }

  (bytes, text) = line_volumes.volume_and_sample(line)
  Sample(bytes, text, matches)
}

// Sections stay in the order that they were pasted in, and each has its largest lot first.
fn numbered(groups: Map<Kind, Group>, chosen: [Selector], matches: [Text]) -> List<Lot> {
  claim every key: Kind {
    result.count(lot => lot.kind() == key) == if groups.has(key) { 1 } else { 0 }
  }

  claim every lot in result {
    groups.get(lot.kind()) is some(group)
      and lot.volume == max(1, group.bytes.ceil_div(bytes_in_megabyte))
  }

  claim every index, lot in result { lot.number == index + 1 }
  claim every lot in result {
    if lot.selector is some(origin) { matches.get(origin.place) == lot.pattern }
  }

  var lots = groups.map((kind, group) => unnumbered_lot(kind, group, chosen, matches))
  prove lots.map(lot => lot.kind()) == groups.keys()
  sections = lots.map(lot => copy lot.section)
  lots.sort_by(lot => (sections.find(lot.section) else panic("it's listed"), -lot.volume))
  for index in 0..lots.size { lots[index].number = index + 1 }
  lots
}

fn unnumbered_lot(kind: Kind, group: Group, chosen: [Selector], matches: [Text]) -> Lot {
  claim result.kind() == kind

  Lot {
    number: 0,
    section: group.section,
    pattern: match kind {
      :selector(place) => matches[place]
      :pattern(pattern) => pattern
    },
    examples: group.examples,
    line_count: group.line_count,
    volume: max(1, group.bytes.ceil_div(bytes_in_megabyte)),
    selector: if kind is :selector(place) {
      Origin { place, name: chosen[place].name }
    } else {
      none
    },
  }
}

fn with_exceptions(lots: [Lot], groups: Map<Kind, Group>) -> List<Lot> {
  claim result.size == lots.size
  claim every index, lot in result { lot == Lot { ..lots[index], exceptions: lot.exceptions } }
  claim every key: Kind {
    result.count(lot => lot.kind() == key) == lots.count(lot => lot.kind() == key)
  }

  claim has_all_exceptions(result, groups)

  // Only a selector can take a line that fits another lot.
  takers = lots.filter(lot => lot.selector is not none)
  lots.map(lot => {
    kind = lot.kind()
    overlapping =
      takers.filter(it => groups.get(it.kind()) is some(group) and group.other_kinds.has(kind))
    Lot { ..lot, exceptions: overlapping.map(it => it.number) }
  })
}

// The lots that selectors made, in the order in which those are tried.
pub fn by_selector(lots: [Lot]) -> List<Lot> {
  lots.filter(lot => lot.selector is not none).sorted_by(lot => lot.selector?.place else 0)
}

// Finds the lot of a log line, which has no volume. This goes by the lots alone, so a selector that
// took no pasted line plays no part.
pub fn look_up(lots: [Lot], line: Str) -> Lot? {
  claim (result is none) == every lot in lots { not lot.fits(line) }
  claim if result is some(found) {
    lots.has(found) and found.fits(line) and every lot in lots {
      if lot.fits(line) and lot.selector is some(origin) {
        found.selector is some(first) and first.place <= origin.place
      }
    }
  }

  (text, pattern) = (squeezed(line), patterns.pattern_of(line))
  by_selector(lots).first_where(lot => selectors.matches(lot.pattern, text))
    else lots.first_where(lot => lot.selector is none and lot.pattern == pattern)
}

// Whether an earlier release gave this lot a pattern that its own lines would no longer get.
pub fn Lot.has_outdated_pattern(self) -> Bool {
  @selector is none and @examples.any(line => patterns.pattern_of(line) != @pattern)
}

pub fn total_volume(lots: [Lot]) -> Int { lots.sum(lot => Int(lot.volume)) }
