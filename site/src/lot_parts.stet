// The pieces that show a lot, wherever it appears.
import ../../share/lots { Lot }
import ../../share/markers

// A number in a circle, like a callout on a drawing.
pub view LotNumber(number: Int) { <span class="lot-number">"{number}"</span> }

pub view OutOfReach() {
  <span class="badge warning out-of-reach" title="It needs more than all the teams have left">
    "Out of reach"
  </span>
}

// Which lines a lot stands for. A selector's lot has its match as its `pattern`.
pub view LotLines(lot: Lot) {
  if lot.selector is some(origin) {
    <strong class="selector-name">{origin.name}</strong>
    " "
    <span class="pattern match">{lot.pattern}</span>
  } else {
    <Pattern text={lot.pattern}/>
  }
  if not lot.exceptions.is_empty() {
    " "
    <span class="except" title="Some lines that fit this belong to those lots">
      "except {lot.exceptions.map(number => "{number}").join(", ")}"
    </span>
  }
}

view Pattern(text: Str) {
  <span class="pattern">
    for i, words in text.split_text(markers.blank).list() key i {
      if i > 0 {
        <span class="blank" title="Any number or identifier">"#"</span>
      }
      {words}
    }
  </span>
}
