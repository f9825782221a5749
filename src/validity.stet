// What's true of all the saved rows, which the proofs in rules.stet start from. `State.invariants`
// tests it on every change, and on the rows that another release has saved.
part of state

pub spec fn State.is_valid(self) -> Bool {
  every key: (Text, Text) {
    if @sheets.row(key) is some(stored) {
      stored.owner == key.1
        and @auctions.row(key.0) is some(auction)
        and auction.stage is :bidding(_, _)
        and auction.ledger.credits.any(credit => credit.team_id == key.1)
    }
  }
}

pub proof fn new_state_is_valid() { claim State {}.is_valid() }

pub spec fn State.sealed_by(self, id: Str, team_id: Str) -> Pledges? {
  stored = try @sheets.row((Text(id), Text(team_id)))
  (try stored.read(private_rows.read_as(team_id))).pledges
}

// This can't be proved of every change. It rests on the accounts library, which only withdraws the
// invitation of someone who has never signed in, and so has never pledged.
spec fn State.has_no_orphan_sheet(self) -> Bool {
  every key: (Text, Text) {
    if @sheets.row(key) is not none { @has_a_member(key.1) }
  }
}

fn State.sheets_have_members(self) -> Bool {
  claim result == @has_no_orphan_sheet()

  @sheet_keys().all(key => @team_size(key.1) > 0)
}

fn State.sheets_are_in_rounds(self) -> Bool {
  claim result == @is_valid()

  @sheet_keys().all(key => {
    auction = @auctions.get(key.0) else return false
    @sheets.get(key)?.owner == key.1
      and auction.stage is :bidding(_, _)
      and auction.ledger.place_of(key.1) is not none
  })
}

// Only the rounds that are open have sheets, so there are few enough to walk on every change.
fn State.sheet_keys(self) -> List<(Text, Text)> {
  claim every key in result { @sheets.row(key) is not none }
  claim every key: (Text, Text) {
    if @sheets.row(key) is not none { result.has(key) }
  }

  @sheets.all().keys()
}
