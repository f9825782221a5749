// The pieces that show a lot, wherever it appears.
import ../../share/patterns

// A number in a circle, like a callout on a drawing.
pub view LotNumber(number: Int) { <span class="lot-number">"{number}"</span> }

pub view Pattern(text: Str) {
  <span class="pattern">
    for i, words in text.split_text(patterns.blank).list() key i {
      if i > 0 {
        <span class="blank" title="Any number or identifier">"#"</span>
      }
      {words}
    }
  </span>
}
