// The result of a settled auction, laid out as a workshop manual.
import icons { Icon }
import locale
import ../../share/lots
import ../../share/volumes
import ../../src/board { Board, Standing }
import ./accounts_table { AccountsTable }
import ./exploded_view { ExplodedView }
import ./lot_parts { LotLines }
import ./parts_list { PartsList }

pub view Manual(board: Board) {
  live sections = by_section(board.standings)
  live largest = board.standings.map(standing => Int(standing.lot.volume)).max() else 1

  <section>
    <h2>"1. Procedure"</h2>
    <Procedure board={board}/>
  </section>
  for i, name in @sections.keys() key name {
    standings = @sections.get(name) else continue
    <section>
      <h2>"{i + 2}. {name}"</h2>
      <ExplodedView standings={standings} largest={@largest} title="Fig. {i + 2}. {name}"/>
      <PartsList standings={standings} label={name}/>
    </section>
  }
  <section>
    <h2>"{@sections.size + 2}. Team accounts"</h2>
    <p class="muted total-charged">
      "All in MB a day. The charges come to {volumes.show(board.accounts.sum(it => it.charged))}, which is the volume kept."
    </p>
    <AccountsTable accounts={board.accounts}/>
  </section>
}

fn by_section(standings: [Standing]) -> Map<Text, List<Standing>> {
  var sections = Map<Text, List<Standing>>()
  for standing in standings {
    sections.get_or_insert(standing.lot.section, []).push(standing)
  }

  sections
}

pub view TitleBlock(board: Board, settled_at: Moment) {
  live auction = board.summary

  <div class="title-block">
    <div class="name">
      <div>
        <h2>"Log store workshop manual"</h2>
        <p>"{@auction.title} edition, settled {locale.date_time(settled_at)}"</p>
      </div>
      <div class="row tools">
        <button on.click={Window.print()}><Icon name={icons.printer}/>"Print"</button>
        <a class="button" href="/auctions/{@auction.id}/parts.csv" download="">
          <Icon name={icons.download}/>"Parts list"
        </a>
      </div>
    </div>
    <dl>
      <div><dt>"Logged a day"</dt><dd>{volumes.show(@auction.volume)}</dd></div>
      <div><dt>"Removed"</dt><dd>{volumes.show(@auction.volume - @auction.volume_kept)}</dd></div>
      <div><dt>"Kept"</dt><dd>{volumes.show(@auction.volume_kept)}</dd></div>
      <div>
        <dt>"Storage to spare"</dt><dd>{volumes.show(@auction.storage - @auction.volume_kept)}</dd>
      </div>
    </dl>
  </div>
}

view Procedure(board: Board) {
  live removed = board.standings.filter(standing => standing.verdict is :short)
  live kept = board.standings.filter(standing => standing.verdict is not :short)
  live auction = board.summary
  live selected = lots.by_selector(board.standings.map(standing => copy standing.lot))

  <ol class="procedure">
    if not @selected.is_empty() {
      <li>
        <strong>"Sort"</strong>
        " each line by these selectors, in this order. The first match decides, ahead of any pattern."
        <small class="muted match-key">
          "A match covers the whole line. * is any text and ? is one character, unless it follows a backslash."
        </small>
        <ol class="selectors">
          for lot in @selected {
            action = if @kept.any(it => it.lot.number == lot.number) { "keep" } else { "remove" }
            <li><LotLines lot={lot}/> " is part {lot.number}: {action}."</li>
          }
        </ol>
      </li>
    }
    if not @removed.is_empty() {
      <li><strong>"Remove"</strong> " {named(@removed)} from the searchable store."</li>
    }
    if not @kept.is_empty() { <li><strong>"Keep"</strong> " {named(@kept)} in place."</li> }
    <li>
      <strong>"Check"</strong>
      " that the store now takes about {volumes.show(@auction.volume_kept)} a day. Do not exceed {volumes.show(@auction.storage)}."
    </li>
  </ol>
}

fn named(standings: [Standing]) -> Text {
  noun = if standings.size == 1 { "part" } else { "parts" }
  "{noun} {locale.list(as_ranges(standings.map(standing => standing.lot.number)))}"
}

// Three or more numbers in a row are written as a range, such as "7 to 10".
fn as_ranges(numbers: [Int]) -> List<Text> {
  var ranges = List<Text>(), start = 0
  for i, number in numbers {
    if numbers.get(i + 1) == number + 1 { continue }
    if i - start >= 2 {
      ranges.push("{numbers[start]} to {number}")
    } else {
      for single in numbers[start..i + 1] { ranges.push("{single}") }
    }

    start = i + 1
  }

  ranges
}
