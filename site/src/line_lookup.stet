// Finds the lot of a real log line. The page does this by itself, so the line is sent nowhere.
import ../../share/lots { max_line_size }
import ../../src/board { Standing }
import ../../share/volumes
import ./lot_parts { LotLines, LotNumber, OutOfReach }

// `verdict` draws what can be said or done about the lot that's found.
pub view LineLookup(standings: List<Standing>, verdict: view(Standing)) {
  var line = ""

  <section class="lookup">
    <h2>"Look up a line"</h2>
    <label>
      "A real log line, without a volume"
      <input
        value={edit @line}
        data-never-store=""
        autocomplete="off"
        autocapitalize="off"
        spellcheck="false"
      />
      <small>"It stays on this screen, and isn't saved or sent."</small>
    </label>
    <div role="status" class="answer stack">
      if @line.size > max_line_size {
        <p class="danger">"That line is longer than 2,000 bytes."</p>
      } else if not @line.trim().is_empty() {
        <Answer standings={standings} line={@line}>
          view verdict(standing) { verdict(standing) }
        </Answer>
      }
    </div>
  </section>
}

view Answer(standings: List<Standing>, line: Str, verdict: view(Standing)) {
  live all = standings.map(standing => copy standing.lot)
  live is_outdated = @all.any(lot => lot.has_outdated_pattern())
  live number = lots.look_up(@all, line)?.number

  if standings.first_where(it => @number == it.lot.number) is some(standing) {
    <div class="card row">
      <LotNumber number={standing.lot.number}/>
      <div class="lines"><LotLines lot={standing.lot}/></div>
      <span>"{volumes.show(standing.lot.volume)} a day"</span>
      if standing.is_out_of_reach { <OutOfReach/> }
      verdict(standing)
    </div>
  } else {
    <p>"That line is in no lot."</p>
  }
  if @is_outdated {
    <p class="alert warning">
      "These lots were made by earlier rules for grouping lines, so this answer may be wrong."
    </p>
  }
}
