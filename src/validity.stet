// What's true of all the saved rows, which some of the rules' proofs start from. Every change is
// proved to keep `is_valid`, and a start tests it on the rows that another release has saved.
part of state

pub spec fn State.is_valid(self) -> Bool { @has_no_stray_sheet() and @has_no_debt() }

// No team has spent more than its credit, and none would if its sealed pledges were revealed.
spec fn State.has_no_debt(self) -> Bool {
  every id: Text {
    if @auctions.row(id) is some(auction) {
      accounting.is_solvent(auction.ledger) and every team_id: Text {
        if @sealed_by(id, team_id) is some(pledges) {
          accounting.can_afford(auction.ledger, team_id, pledges)
        }
      }
    }
  }
}

spec fn State.has_no_stray_sheet(self) -> Bool {
  every key: (Text, Text) {
    if @sheets.row(key) is some(stored) {
      stored.owner == key.1
        and @auctions.row(key.0) is some(auction)
        and auction.stage is :bidding(_, _)
        and auction.ledger.credits.any(credit => credit.team_id == key.1)
    }
  }
}

pub proof fn new_state_is_valid() { claim State {}.is_valid() }

pub spec fn State.sealed_by(self, id: Str, team_id: Str) -> Pledges? {
  stored = try @sheets.row((Text(id), Text(team_id)))
  (try stored.read(private_rows.read_as(team_id))).pledges
}

// This is the harm that `has_no_debt` is there to stop.
pub proof fn no_team_is_overcharged(db: State, id: Text, place: Size) {
  require db.is_valid()
  claim if db.auctions.row(id) is some(auction) and place < auction.ledger.credits.size {
    auction.ledger.charged(place) <= auction.ledger.credits[place].amount
  }

  book = db.auctions.row(id)?.ledger else return
  if place >= book.credits.size { return }
  prove accounting.credit_left(book, place) >= 0
}

// This can't be proved of every change. It rests on the accounts library, which only withdraws the
// invitation of someone who has never signed in, and so has never pledged.
spec fn State.has_no_orphan_sheet(self) -> Bool {
  every key: (Text, Text) {
    if @sheets.row(key) is not none { @has_a_member(key.1) }
  }
}

fn State.sheets_have_members(self) -> Bool {
  claim result == @has_no_orphan_sheet()

  @sheet_keys().all(key => @team_size(key.1) > 0)
}

fn State.sheets_are_in_rounds(self) -> Bool {
  claim result == @has_no_stray_sheet()

  @sheet_keys().all(key => {
    // These use `read`, since `get` would copy all of the auction's lots for each sheet.
    may_bid = @auctions.read(key.0, auction => {
      auction.stage is :bidding(_, _) and auction.ledger.place_of(key.1) is not none
    })

    may_bid == true and @sheets.read(key, stored => stored.owner == key.1) == true
  })
}

// This settles every lot of every auction, so it's only for a start.
fn State.books_are_sound(self) -> Bool {
  claim if result { @has_no_debt() }

  @auctions.all()
    .keys()
    .all(id => @auctions.get(id) is some(auction) and @book_is_sound(id, auction.ledger))
}

fn State.book_is_sound(self, id: Str, book: Ledger) -> Bool {
  claim if result {
    accounting.is_solvent(book) and every team_id: Text {
      if @sealed_by(id, team_id) is some(pledges) { accounting.can_afford(book, team_id, pledges) }
    }
  }

  for place, credit in book.credits {
    if book.place_of(credit.team_id) != place { return false }
    stored = @sheets.get((id, credit.team_id))
    sealed = if stored is some(row)
        and row.read(private_rows.read_as(credit.team_id)) is some(sheet) {
      book.total(sheet.pledges)
    } else {
      0
    }

    if sealed > book.spendable(place) { return false }
  }

  true
}

// Only the rounds that are open have sheets, so there are few enough to walk on every change.
fn State.sheet_keys(self) -> List<(Text, Text)> {
  claim every key in result { @sheets.row(key) is not none }
  claim every key: (Text, Text) {
    if @sheets.row(key) is not none { result.has(key) }
  }

  @sheets.all().keys()
}
