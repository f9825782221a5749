// What's true of all the saved rows, which the proofs in rules.stet start from. `State.invariants`
// tests it on every change, and on the rows that another release has saved.
part of state

spec fn State.is_valid(self) -> Bool {
  every key: (Text, Text) {
    if @sheets.row(key) is not none { @auctions.row(key.0)?.stage is some(:bidding(_, _)) }
  }
}

// This can't be proved of every change. It rests on the accounts library, which only withdraws the
// invitation of someone who has never signed in, and so has never pledged.
spec fn State.has_no_orphan_sheet(self) -> Bool {
  every key: (Text, Text) {
    if @sheets.row(key) is not none { @has_a_member(key.1) }
  }
}

fn State.sheets_have_members(self) -> Bool {
  claim result == @has_no_orphan_sheet()

  @sheet_keys().all(key => @team_size(key.1) > 0)
}

fn State.sheets_are_in_rounds(self) -> Bool {
  claim result == @is_valid()

  @sheet_keys().all(key => @auctions.get(key.0)?.stage is some(:bidding(_, _)))
}

// Only the rounds that are open have sheets, so there are few enough to walk on every change.
fn State.sheet_keys(self) -> List<(Text, Text)> {
  claim every key in result { @sheets.row(key) is not none }
  claim every key: (Text, Text) {
    if @sheets.row(key) is not none { result.has(key) }
  }

  @sheets.all().keys()
}
