// A team's sealed pledges. Nothing here looks at another team's, so no answer or refusal can give
// them away.
import calls { Edit }
import server/backend { Tx, User }
import server/private_rows { Private }
import server/store
import ../share/lots { Lot }
import ../share/volumes { Megabytes }
import ./access
import ./ledger { Ledger, Pledges, pledge_on }
import ./state { Round, Sheet, State }

pub data OwnPledge { key lot_number: Int, amount: Megabytes, author: Text }

// The credit is all accounted for, as `charged`, `standing`, `sealed` or `free`.
pub data Wallet {
  team_name: Text,
  credit: Int,
  charged: Int,
  standing: Int,
  sealed: Int,
  free: Int,
  pledges: List<OwnPledge>,
  has_finished: Bool,
}

// This is none unless the user is on a team that has credit.
export query wallet(user: User, db: State, id: Text) -> Wallet? {
  auction = access.auction(db, id)
  book = auction.ledger
  team_id = try db.team_of(user.id)
  place = try book.place_of(team_id)
  sheet = access.own_sheet(db, user, id)
  Wallet {
    team_name: db.team_name(team_id),
    credit: book.credits[place].amount,
    charged: book.charged(place),
    standing: book.standing(place),
    sealed: book.total(sheet.pledges),
    free: book.spendable(place) - book.total(sheet.pledges),
    pledges: listed(sheet, db.names),
    has_finished: db.has_finished(id, team_id, auction.stage),
  }
}

fn listed(sheet: Sheet, names: store.Table<Text, state.UserName>) -> List<OwnPledge> {
  sheet.pledges.map((lot_number, amount) => OwnPledge {
    lot_number,
    amount,
    author: names.get(sheet.authors.get(lot_number) else "") else "",
  })
}

// An amount of 0 withdraws the pledge. Naming the round keeps a late pledge out of the next one,
// and the Edit keeps it from replacing a colleague's unseen.
export mutation set(
  user: User,
  edit db: State,
  edit tx: Tx,
  id: Text,
  round: Round,
  lot_number: Int,
  change: Edit<Megabytes>,
) -> Megabytes {
  auction = access.auction(db, id)
  (team_id, place) = access.bidder(db, user, auction)
  _ = access.deadline_of_open_round(auction, round, tx.now)
  lot = lot_needing_pledges(auction.ledger, lot_number)

  var sheet = access.own_sheet(db, user, id)
  amount = change.over(pledge_on(sheet.pledges, lot))
  sheet.pledges = with_pledge(auction.ledger, place, sheet.pledges, lot, amount)
  sheet.authors[lot_number] = user.id
  db.sheets.put((id, team_id), Private(team_id, sheet))
  amount
}

fn lot_needing_pledges(book: Ledger, number: Int) -> Lot {
  lot = book.lots.first_where(it => it.number == number)
    else fail calls.not_found("There's no such lot.")
  if not book.is_short(lot) { fail calls.invalid("Lot {number} is already kept.") }
  lot
}

fn with_pledge(
  book: Ledger,
  place: Size,
  pledges: Pledges,
  lot: Lot,
  amount: Megabytes,
) -> Pledges {
  require place < book.credits.size

  // A pledge is refused only if the team can't afford it, and it leaves the others as they were.
  spec new_total =
    book.lots.sum(it => Int(if it.number == lot.number { amount } else { pledge_on(pledges, it) }))
  claim succeeds == (new_total <= book.spendable(place))
  claim if succeeds {
    book.total(result) <= book.spendable(place) and pledge_on(result, lot) == amount
  }

  claim if succeeds {
    every other: Int {
      other == lot.number or result.get(other) == pledges.get(other)
    }
  }

  var changed = copy pledges
  if amount == 0 { _ = changed.swap_remove(lot.number) } else { changed[lot.number] = amount }
  excess = book.total(changed) - book.spendable(place)
  if excess > 0 {
    fail calls.invalid("Your team has only {volumes.show(amount - excess)} left for this lot.")
  }

  changed
}

// This only tells the organizer that she needn't wait. The team can still change its pledges.
export mutation set_finished(
  user: User,
  edit db: State,
  edit tx: Tx,
  id: Text,
  round: Round,
  has_finished: Bool,
) {
  auction = access.auction(db, id)
  (team_id, _) = access.bidder(db, user, auction)
  _ = access.deadline_of_open_round(auction, round, tx.now)
  if has_finished {
    db.finished.put((id, team_id), round)
  } else {
    db.finished.remove((id, team_id))
  }
}
