// Draws lots as parts on a shaft. Those to keep stay on it, and those to remove are lifted off.
// Each part is a drawing of its own, so a long row wraps like text.
import ../../src/board { Standing }

// A section lists its largest parts first, and a figure of more than this would bury its table.
const max_parts = 12

// These are in pixels.
const longest = 240
const shortest = 3
const margin = 22
const radius = 26
const cap = 8
const shaft_y = 112
const lifted_y = 32
const callout_y = 172

// Parts are drawn to the scale of the manual's `largest` one, so figures can be compared.
pub view ExplodedView(standings: List<Standing>, largest: Int, title: Str) {
  live drawn = standings[..min(standings.size, max_parts)].map(standing => copy standing)

  <figure>
    <div class="shaft">
      for standing in @drawn key standing.lot.number {
        <Part
          number={standing.lot.number}
          length={max(shortest, longest * standing.lot.volume / largest)}
          is_kept={standing.verdict is not :short}
        />
      }
    </div>
    <figcaption>
      "{title}, exploded. Remove the parts that are lifted off. Length shows daily volume."
      if standings.size > max_parts {
        " Only the {max_parts} largest of its {standings.size} parts are drawn."
      }
    </figcaption>
  </figure>
}

view Part(number: Int, length: Int, is_kept: Bool) {
  live width = length + 2 * margin
  live middle = @width / 2
  live action = if is_kept { "keep" } else { "remove" }

  <svg
    class="part"
    width="{@width}"
    height="{callout_y + 15}"
    role="img"
    aria-label="Part {number}: {@action}"
  >
    <line class="center-line" x1="0" x2="{@width}" y1="{shaft_y}" y2="{shaft_y}"/>
    <g class={if is_kept { "solid" } else { "ghost-outline" }}>
      <Drum length={length} y={shaft_y}/>
    </g>
    if not is_kept {
      <g class="lifted"><Drum length={length} y={lifted_y}/></g>
      <path class="arrow" d="M{@middle} {shaft_y - radius - 4} v-19 m-4 6 l4 -6 l4 6"/>
    }
    <line class="leader" x1="{@middle}" x2="{@middle}" y1="{shaft_y + radius}" y2="{callout_y}"/>
    <circle class="callout" cx="{@middle}" cy="{callout_y}" r="13"/>
    <text x="{@middle}" y="{callout_y + 4}">"{number}"</text>
  </svg>
}

// A cylinder that's seen from a little to its right, with a hole for the shaft.
view Drum(length: Int, y: Int) {
  live end = margin + length

  <path d="M{@end} {y - radius} h-{length} a{cap} {radius} 0 0 0 0 {2 * radius} h{length} z"/>
  <path
    class="shading"
    d="M{margin - 3} {y + 21} h{length} M{margin - 5} {y + 16} h{length} M{margin - 7} {y + 8} h{length}"
  />
  <ellipse cx="{@end}" cy="{y}" rx="{cap}" ry="{radius}"/>
  <ellipse class="hole" cx="{@end}" cy="{y}" rx="2" ry="7"/>
}
