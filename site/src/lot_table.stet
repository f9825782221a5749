// The lots, with a team's own pledges beside them.
import fields
import extra/data_table
import ../../share/lots { Lot }
import ../../share/volumes
import ../../src/board { Standing }
import ../../src/pledges { Wallet }
import ./lot_parts { LotLines, LotNumber, OutOfReach }

data LotRow {
  lot: Lot,
  shortfall: Int,
  is_out_of_reach: Bool,
  backers: Text,
  from_first_round: Int,
  pledge: Int,
  author: Text,
}

LotRow is fields.Fields

fn LotRow.new(standing: Standing, wallet: Wallet?) -> LotRow {
  lot = standing.lot
  own = wallet?.pledges.first_where(pledge => pledge.lot_number == lot.number)
  LotRow {
    lot,
    shortfall: standing.shortfall,
    is_out_of_reach: standing.is_out_of_reach,
    backers: standing.backers.map(it => "{it.team} {it.pledged.with_commas()}").join(" · "),
    from_first_round: wallet?.first_round.get(lot.number) else 0,
    pledge: own?.amount else 0,
    author: own?.author else "",
  }
}

fn columns_for(shows_shortfall: Bool, may_pledge: Bool) -> List<data_table.Column> {
  var columns: List<data_table.Column> = [
    data_table.column("lot.number", "Lot", width: 72, cell_class: "card-top"),
    data_table.column("lot.pattern", "Log line", cell_class: "wrap log-line", also_shows: [
      "lot.selector.name", "lot.section",
    ]),
    data_table.column("lot.section", "Section", filter: true, hidden: true),
    data_table.column("lot.volume", "MB a day", width: 110),
  ]

  if shows_shortfall {
    columns.push(data_table.column("shortfall", "Short by", width: 220, cell_class: "wrap"))
  }

  if may_pledge {
    columns.push(
      data_table.column("pledge", "Our pledge", width: if shows_shortfall { 170 } else { 120 })
    )
  }

  columns.push(data_table.Column { ..data_table.actions_column("Actions"), width: 104 })
  columns
}

// `wallet` is none for someone who can't pledge. `on.choose` gives a lot's number.
pub view LotTable(
  standings: List<Standing>,
  wallet: Wallet?,
  shows_shortfall: Bool,
  on.choose: Int,
) {
  live rows = standings.map(standing => LotRow(standing, wallet))
  live columns = columns_for(shows_shortfall, wallet is not none)
  live order = if shows_shortfall { "shortfall" } else { "" }
  live table = data_table.table(@rows, row => "{row.lot.number}", @columns, default_sort: @order)

  <data_table.DataTable table={@table} label="Lots" empty="There are no lots yet." class="lots">
    view cell(row, field) {
      match field {
        "lot.number" => <LotNumber number={row.lot.number}/>
        "lot.pattern" => <div>
          <LotLines lot={row.lot}/>
          if row.is_out_of_reach { " " <OutOfReach/> }
          <small>{row.lot.section}</small>
        </div>
        "lot.volume" => <span class="volume">"{row.lot.volume.with_commas()}"</span>
        "shortfall" => <Shortfall row={row}/>
        "pledge" => <OurPledge row={row}/>
        else => <ChooseButton
          row={row}
          may_pledge={wallet is not none}
          on.choose={on.choose(row.lot.number)}
        />
      }
    }
  </data_table.DataTable>
}

view Shortfall(row: LotRow) {
  <div class="cover">
    <strong class="shortfall">"{row.shortfall.with_commas()}"</strong>
    <div class="gauge" aria-hidden="true">
      <span class="pledged" style.flex-grow="{row.lot.volume - row.shortfall}"></span>
      <span class="ours" style.flex-grow="{min(row.pledge, row.shortfall)}"></span>
      <span style.flex-grow="{max(0, row.shortfall - row.pledge)}"></span>
    </div>
    <small class="backers">
      if row.backers.is_empty() { "No pledges" } else { {row.backers} }
    </small>
  </div>
}

view OurPledge(row: LotRow) {
  <div>
    if row.from_first_round > 0 {
      <div class="our-standing">"{volumes.show(row.from_first_round)} standing"</div>
    }
    if row.pledge > 0 {
      <strong class="our-pledge primary">"{row.pledge.with_commas()}"</strong>
      <small>"by {row.author}"</small>
    } else if row.from_first_round == 0 {
      <span class="muted our-pledge">"–"</span>
    }
  </div>
}

view ChooseButton(row: LotRow, may_pledge: Bool, on.choose) {
  live verb = if not may_pledge { "Details" } else if row.pledge == 0 { "Pledge" } else { "Change" }

  <button class="small choose" aria-label="{@verb}, lot {row.lot.number}" on.click={on.choose()}>
    {@verb}
  </button>
}
