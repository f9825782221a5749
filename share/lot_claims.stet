// What the claims in lots.stet mean, and the lemmas that prove them. None of this is built.
part of lots

spec fn is_log_line(line: Str) -> Bool { not line.is_blank() and not line.trim().starts_with("#") }

spec fn bytes_with(kind: Kind, lines: [Str], matches: [Text]) -> Int {
  lines.sum(
    line => if is_log_line(line)
        and read_sample(line.trim(), matches) returns sample
        and sample.kind == kind {
      sample.bytes
    } else {
      0
    }
  )
}

spec fn holds_each_line_once(lots: [Lot], lines: [Str], matches: [Text]) -> Bool {
  every line in lines {
    if is_log_line(line) {
      read_sample(line.trim(), matches) returns sample
        and lots.count(lot => lot.kind() == sample.kind) == 1
    }
  }
    and every lot in lots {
      lot.volume == max(1, bytes_with(lot.kind(), lines, matches).ceil_div(1_000_000))
    }
}

spec fn are_grouped(groups: Map<Kind, Group>, lines: [Str], matches: [Text]) -> Bool {
  every line in lines {
    if is_log_line(line) {
      read_sample(line.trim(), matches) returns sample and groups.has(sample.kind)
    }
  }
    and every kind: Kind {
      (groups.get(kind)?.bytes else 0) == bytes_with(kind, lines, matches)
    }
}

spec fn sample_in(line: Str, matches: [Text]) -> Sample? {
  if is_log_line(line) and read_sample(line.trim(), matches) returns sample { sample } else { none }
}

spec fn is_found(lots: [Lot], sample: Sample) -> Bool {
  opaque
  look_up(lots, sample.text) is some(lot) and lots.has(lot) and lot.kind() == sample.kind
}

spec fn is_excepted(lots: [Lot], sample: Sample) -> Bool {
  opaque
  every taker in lots {
    every other in lots {
      if taker.kind() == sample.kind and other.kind() != taker.kind() and other.fits(sample.text) {
        other.exceptions.has(taker.number)
      }
    }
  }
}

// This goes by the pattern or the match that the lot is shown with.
spec fn Lot.fits(self, line: Str) -> Bool {
  if @selector is none {
    @pattern == patterns.pattern_of(line)
  } else {
    selectors.matches(@pattern, squeezed(line))
  }
}

spec fn Kind.fits(self, line: Str, matches: [Text]) -> Bool {
  match self {
    :selector(place) =>
      0 <= place < matches.size and selectors.matches(matches[place], squeezed(line))
    :pattern(pattern) => pattern == patterns.pattern_of(line)
  }
}

// The sample has gone to the first selector that matches it, if any, and lists all else that fits.
spec fn has_first_kind(sample: Sample, matches: [Text]) -> Bool {
  opaque
  sample.kind.fits(sample.text, matches) and every kind: Kind {
    if kind.fits(sample.text, matches) and kind != sample.kind {
      sample.other_kinds.has(kind)
        and sample.kind is :selector(first)
        and (kind is not :selector(place) or first < place)
    }
  }
}

// The sample's group is there, and knows each other kind that it fits.
spec fn is_noted(groups: Map<Kind, Group>, sample: Sample) -> Bool {
  groups.get(sample.kind) is some(group)
    and every kind in sample.other_kinds { group.other_kinds.has(kind) }
}

spec fn has_all_exceptions(lots: [Lot], groups: Map<Kind, Group>) -> Bool {
  every taker in lots {
    every other in lots {
      if taker.selector is not none
          and groups.get(taker.kind()) is some(group)
          and group.other_kinds.has(other.kind()) {
        other.exceptions.has(taker.number)
      }
    }
  }
}

spec fn are_made_from(lots: [Lot], groups: Map<Kind, Group>) -> Bool {
  every kind: Kind {
    if groups.has(kind) { lots.count(lot => lot.kind() == kind) == 1 }
  } and has_all_exceptions(lots, groups)
}

proof fn noted_sample_is_found(
  lots: [Lot],
  groups: Map<Kind, Group>,
  sample: Sample,
  matches: [Text],
) {
  require are_made_from(lots, groups) and is_noted(groups, sample)
  require every lot in lots {
    if lot.selector is some(origin) { matches.get(origin.place) == lot.pattern }
  }

  require has_first_kind(sample, matches)
  claim if look_up(lots, sample.text) returns _ { is_found(lots, sample) }

  prove every lot in lots {
    lot.fits(sample.text) == lot.kind().fits(sample.text, matches)
  }

  prove lots.count(lot => lot.kind() == sample.kind) == 1
  prove any lot in lots { lot.kind() == sample.kind }
}

proof fn noted_sample_is_excepted(
  lots: [Lot],
  groups: Map<Kind, Group>,
  sample: Sample,
  matches: [Text],
) {
  require are_made_from(lots, groups) and is_noted(groups, sample)
  require every lot in lots {
    if lot.selector is some(origin) { matches.get(origin.place) == lot.pattern }
  }

  require has_first_kind(sample, matches)
  claim is_excepted(lots, sample)

  prove every lot in lots {
    lot.fits(sample.text) == lot.kind().fits(sample.text, matches)
  }

  prove lots.count(lot => lot.kind() == sample.kind) == 1
  prove any lot in lots { lot.kind() == sample.kind }
}

proof fn noted_lines_are_placed(
  lots: [Lot],
  groups: Map<Kind, Group>,
  lines: [Str],
  matches: [Text],
) {
  require are_made_from(lots, groups)
  require every lot in lots {
    if lot.selector is some(origin) { matches.get(origin.place) == lot.pattern }
  }

  claim every line in lines {
    if sample_in(line, matches) is some(sample) and is_noted(groups, sample) {
      if look_up(lots, sample.text) returns _ { is_found(lots, sample) }
    }
  } by {
    if sample_in(line, matches) is some(sample) and is_noted(groups, sample) {
      noted_sample_is_found(lots, groups, sample, matches)
    }
  }

  claim every line in lines {
    if sample_in(line, matches) is some(sample) and is_noted(groups, sample) {
      is_excepted(lots, sample)
    }
  } by {
    if sample_in(line, matches) is some(sample) and is_noted(groups, sample) {
      noted_sample_is_excepted(lots, groups, sample, matches)
    }
  }
}
