// Helpers for testing which lots some lines make.
import ./example_selectors { selectors_of }
import ./lots

// Each of `chosen` is a selector's name and its match.
pub fn lots_of(paste: Str, chosen: [(Str, Str)] = []) -> List<Text> {
  lots.read(paste, selectors_of(chosen)).lots.map(lot => {
    lines = if lot.selector is some(origin) {
      "{origin.name} `{lot.pattern}`"
    } else {
      copy lot.pattern
    }

    exceptions = lot.exceptions.map(number => " except {number}").join("")
    "{lot.number} {lot.section}: {lines} = {lot.volume}{exceptions}"
  })
}

// Pastes the samples at 1 MB, 2 MB and so on, and returns each lot's volume and number of lines.
fn sizes(samples: [Str]) -> List<(Int, Int)> {
  paste = List.filled_by(samples.size, i => "{i + 1} MB/day {samples[i]}").join("\n")
  lots.read(paste).lots.map(lot => (Int(lot.volume), lot.line_count))
}

// Whether these make one lot, which is found for each of them even if only the first is pasted.
pub fn share_a_lot(samples: [Str]) -> Bool {
  first_alone = lots.read("1 MB/day {samples[0]}").lots
  sizes(samples) == [(samples.size * (samples.size + 1) / 2, samples.size)]
    and samples.all(it => lots.look_up(first_alone, it) is not none)
}

pub fn make_two_lots(one: Str, other: Str) -> Bool { sizes([one, other]) == [(2, 1), (1, 1)] }
