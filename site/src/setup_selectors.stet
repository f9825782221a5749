// Where an organizer edits the selectors, which are a part of the form for the sample lines.
import editing { Draft }
import icons { Icon }
import extra/sortable { Sortable }
import ../../share/lots { Lot }
import ../../share/selectors { Selector, Selectors, max_selectors }
import ../../share/volumes

const unnamed: selectors.Name = "Unnamed"

// The selectors that the preview goes by. One counts as soon as it has a match.
pub fn typed_so_far(rows: Draft<Selectors>) -> List<Selector> {
  rows.filter_map(row => Selector {
    id: try row.id.value(),
    name: row.name.value() else unnamed,
    match_text: try row.match_text.value(),
  })
}

// `found` has the lots in the preview.
pub view SelectorRows(edit rows: Draft<Selectors>, found: List<Lot>) {
  live ids = @rows.filter_map(row => row.id.value())
  live typed = typed_so_far(@rows)

  <div class="stack selector-rows">
    <h3>"Selectors"</h3>
    <p class="muted">
      "A selector makes one lot of all the lines that it matches, as " <code>"GET * 5?? *"</code>
      " does of server errors. A line goes to the first that matches its whole sample, and case counts. "
      <code>"*"</code> " stands for any text and " <code>"?"</code>
      " for one character, unless it follows a backslash. Only pasted lines have volumes, so a broad match may cover more of the real log than is paid for."
    </p>
    if not @ids.is_empty() {
      <Sortable
        items={@ids}
        id={id => id}
        name={id => "selector {(@ids.find(id) else 0) + 1}"}
        label="Selectors"
        by_handle_only
        on.move={@rows.insert(value.to.index, @rows.remove(value.from.index))}
      >
        view row(id) {
          i = @ids.find(id) else return
          <div class="selector">
            <div>
              <input
                aria-label="Name of selector {i + 1}"
                placeholder="Name"
                value={edit @rows[i].name}
              />
            </div>
            <div class="match-field">
              <input
                aria-label="Match of selector {i + 1}"
                placeholder="Match"
                autocapitalize="off"
                spellcheck="false"
                value={edit @rows[i].match_text}
              />
            </div>
            <Taken place={@typed.find_where(it => it.id == id)} found={found}/>
            <button
              type="button"
              class="ghost icon"
              aria-label="Remove selector {i + 1}"
              on.click={_ = @rows.remove(i)}
            >
              <Icon name={icons.trash_2}/>
            </button>
          </div>
        }
      </Sortable>
    }
    <div class="row">
      <button
        type="button"
        disabled={@rows.size >= max_selectors}
        on.click={@rows.add().id.set(Random.below(1 << 50))}
      >
        <Icon name={icons.plus}/>"Add a selector"
      </button>
      if @rows.size >= max_selectors {
        <span class="muted">"An auction can have up to {max_selectors}."</span>
      }
    </div>
  </div>
}

// `place` is none for a row whose match can't be used.
view Taken(place: Size?, found: List<Lot>) {
  <div class="taken">
    if place is none {
      <span class="muted">"Needs a valid match"</span>
    } else if found.first_where(it => it.selector?.place == place) is some(lot) {
      "Lot {lot.number}, {volumes.show(lot.volume)}"
    } else {
      <span class="badge warning">"Takes no line"</span>
    }
  </div>
}
