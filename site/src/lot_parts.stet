// The pieces that show a lot, wherever it appears.
import ../../share/lots { Lot }
import ../../share/markers

// A number in a circle, like a callout on a drawing.
pub view LotNumber(number: Int) { <span class="lot-number">"{number}"</span> }

pub view OutOfReach() {
  <span class="badge warning out-of-reach" title="It needs more than all the teams have left">
    "Out of reach"
  </span>
}

// Which lines a lot stands for. Only a selector's lot has a `name`, and `pattern` is then its
// match.
pub view LotLines(name: Text?, pattern: Str, exceptions: List<Int>) {
  if name is some(selector_name) {
    <strong class="selector-name">{selector_name}</strong>
    " "
    <span class="pattern match">{pattern}</span>
  } else {
    <Pattern text={pattern}/>
  }
  if not exceptions.is_empty() {
    " "
    <span class="except" title="Some lines that fit this belong to those lots">
      "except {exceptions.map(number => "{number}").join(", ")}"
    </span>
  }
}

pub view LinesOf(lot: Lot) {
  <LotLines name={copy lot.selector?.name} pattern={lot.pattern} exceptions={lot.exceptions}/>
}

view Pattern(text: Str) {
  <span class="pattern">
    for i, words in text.split_text(markers.blank).list() key i {
      if i > 0 {
        <span class="blank" title="Any number or identifier">"#"</span>
      }
      {words}
    }
  </span>
}
