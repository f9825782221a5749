// Each team's credit, and what became of its pledges.
import fields
import extra/data_table
import ../../src/board { Account }

data AccountRow {
  team: Text,
  credit: Int,
  first: Int,
  rescue: Int,
  failed: Int,
  excess: Int,
  charged: Int,
}

AccountRow is fields.Fields

pub view AccountsTable(accounts: List<Account>) {
  live rows = accounts.map(account => {
    Account { team, credit, first, rescue, failed, excess, charged, .. } = account
    AccountRow { team, credit, first, rescue, failed, excess, charged }
  })

  live columns = [
    data_table.column("team", "Team"),
    data_table.column("credit", "Credit"),
    data_table.column("first", "Sealed round"),
    data_table.column("rescue", "Rescue round"),
    data_table.column("failed", "Failed, returned"),
    data_table.column("excess", "Excess, returned"),
    data_table.column("charged", "Charged"),
  ]
  live table = data_table.table(@rows, row => copy row.team, @columns, is_paged: false)

  <data_table.Table table={@table} label="Team accounts" class="accounts">
    view cell(row, field) {
      match field {
        "team" => "{row.team}"
        "credit" => "{row.credit.with_commas()}"
        "first" => "{row.first.with_commas()}"
        "rescue" => "{row.rescue.with_commas()}"
        "failed" => "{row.failed.with_commas()}"
        "excess" => "{row.excess.with_commas()}"
        else => <strong>{row.charged.with_commas()}</strong>
      }
    }
  </data_table.Table>
}
