// A list of decided lots, each marked keep or remove, with who paid for it.
import fields
import extra/data_table
import ../../share/lots { Lot }
import ../../src/board { Backer, Standing }
import ./lot_parts { LotLines, LotNumber }

data PartRow { lot: Lot, is_kept: Bool, remark: Text, payments: List<Text> }

PartRow is fields.Fields

fn PartRow.new(standing: Standing) -> PartRow {
  PartRow {
    lot: standing.lot,
    is_kept: standing.verdict is not :short,
    remark: match standing.verdict {
      :kept => ""
      :rescued => "Saved in the rescue round"
      :short if standing.backers.is_empty() => "No pledges"
      :short => "{standing.shortfall.with_commas()} short"
    },
    payments: standing.backers.map(payment),
  }
}

fn payment(backer: Backer) -> Text {
  (paid, returned) = (backer.charged.with_commas(), (backer.pledged - backer.charged).with_commas())
  if backer.charged == 0 {
    "{backer.team} gets back {returned}"
  } else if backer.charged < backer.pledged {
    "{backer.team} pays {paid}, gets back {returned}"
  } else {
    "{backer.team} pays {paid}"
  }
}

pub view PartsList(standings: List<Standing>, label: Str) {
  live rows = standings.map(standing => PartRow(standing))
  live columns = [
    data_table.column("lot.number", "Part", width: 72, cell_class: "card-top"),
    data_table.column("is_kept", "Action", width: 130, cell_class: "card-top"),
    data_table.column("lot.pattern", "Log line", cell_class: "wrap log-line"),
    data_table.column("lot.volume", "MB a day", width: 110),
    data_table.column("remark", "Pledges, in MB", sortable: false, width: 290, cell_class: "wrap"),
  ]
  live table = data_table.table(@rows, row => "{row.lot.number}", @columns, is_paged: false)

  <data_table.Table table={@table} label={label} class="parts">
    view cell(row, field) {
      match field {
        "lot.number" => <LotNumber number={row.lot.number}/>
        "is_kept" => <Stamp is_kept={row.is_kept}/>
        "lot.pattern" => <div>
          <LotLines lot={row.lot}/>
        </div>
        "lot.volume" => "{row.lot.volume.with_commas()}"
        else => <Payments row={row}/>
      }
    }
  </data_table.Table>
}

pub view Stamp(is_kept: Bool) {
  <span class="stamp" class.remove={not is_kept}>
    if is_kept { "Keep" } else { "Remove" }
  </span>
}

view Payments(row: PartRow) {
  <div class="payments">
    if not row.remark.is_empty() { <div class="muted">{row.remark}</div> }
    for i, line in row.payments key i { <div>{line}</div> }
  </div>
}
