// Where an organizer pastes sample lines and adds selectors, and sees the lots that they make as
// she types.
import editing { Draft }
import fields
import router
import extra/code_view
import extra/data_table
import ../../share/lots { Lot }
import ../../share/sample
import ../../share/volumes
import ./lot_parts { LotLines, LotNumber }
import ./setup_selectors { SelectorRows, typed_so_far }
import ../../src/setup { Source }

const max_problems_shown = 5

pub view LinesForm(id: Text, saved: Source, on.unsaved: Bool) {
  var draft = Draft.of(saved)
  live reading = lots.read(@draft.paste.text(), typed_so_far(@draft.selectors))
  live is_changed = @draft.value() != saved
  live unsaved = if @draft.paste.text() == saved.paste { "selectors" } else { "sample lines" }

  task report_changes {
    restart on @is_changed

    on.unsaved(@is_changed)
  }

  // The form isn't stored on the device, so nothing would bring it back.
  task ask_before_losing {
    run while @is_changed
    restart on @unsaved

    await router.ask_before_leaving("Leave without saving the {@unsaved}?")
  }

  <p class="muted">
    "Give each line its daily volume first, as in " <code>"250 MB cache miss for key 81f2"</code>
    ". Lines that differ only in numbers and identifiers become one lot. A line such as "
    <code>"# Checkout"</code>
    " starts a section. Everyone will see these lines, so leave out secrets."
  </p>
  <form
    class="full"
    edits={edit @draft}
    key={id}
    data-never-store=""
    on.submit={await Server.setup.save_lots(id, form)}
  >
    <code_view.DraftCodeField value={edit @draft.paste} aria-label="Sample lines"/>
    <SelectorRows rows={edit @draft.selectors} found={@reading.lots}/>
    if not @reading.problems.is_empty() { <Problems problems={@reading.problems}/> }
    <div class="row">
      <button class.primary={@is_changed}>"Save lots"</button>
      if @draft.paste.text().is_blank() {
        <button type="button" on.click={@draft.paste.set(sample.lines)}>"Use sample lines"</button>
      }
      <span class="muted lot-totals" role="status">{totals(@reading.lots)}</span>
      if @is_changed { <span class="badge warning">"Not saved yet"</span> }
    </div>
  </form>
  if not @reading.lots.is_empty() { <Preview found={@reading.lots}/> }
}

fn totals(found: [Lot]) -> Text {
  line_count = found.sum(lot => lot.line_count).with_noun("line", "lines")
  volume = volumes.show(lots.total_volume(found))
  "{line_count} in {found.size.with_noun("lot", "lots")}, {volume} a day"
}

view Problems(problems: List<Text>) {
  <div class="alert warning stack problems">
    for i in 0..min(problems.size, max_problems_shown) { <p>{problems[i]}</p> }
    if problems.size > max_problems_shown {
      <p>"And {problems.size - max_problems_shown} more."</p>
    }
  </div>
}

data PreviewRow { lot: Lot }

PreviewRow is fields.Fields

view Preview(found: List<Lot>) {
  live rows = found.map(lot => PreviewRow { lot })
  live columns = [
    data_table.column("lot.number", "Lot", width: 72, cell_class: "card-top"),
    data_table.column("lot.pattern", "Log line", cell_class: "wrap log-line"),
    data_table.column("lot.section", "Section", width: 200),
    data_table.column("lot.line_count", "Lines", width: 90),
    data_table.column("lot.volume", "MB a day", width: 120),
  ]
  live table = data_table.table(@rows, row => "{row.lot.number}", @columns)

  <data_table.Table table={@table} label="Lots" class="preview">
    view cell(row, field) {
      match field {
        "lot.number" => <LotNumber number={row.lot.number}/>
        "lot.pattern" => <div>
          <LotLines lot={row.lot}/>
        </div>
        "lot.volume" => "{row.lot.volume.with_commas()}"
        else => "{@table.cell_text(row, field)}"
      }
    }
  </data_table.Table>
  if @table.page_count > 1 { <data_table.Footer table={@table}/> }
}
