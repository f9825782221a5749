// A team's sealed pledges. Nothing here looks at another team's, so no answer or refusal can give
// them away.
import calls { Edit }
import server/backend { Tx, User }
import server/private_rows { Private }
import server/store
import ../share/lots { Lot }
import ../share/stages { Round }
import ../share/volumes { Megabytes }
import ./access
import ./accounting
import ./ledger { Ledger, Pledges, pledge_on }
import ./state { Sheet, State }

pub data OwnPledge { key lot_number: Int, amount: Megabytes, author: Text }

// The credit is all accounted for, as `charged`, `standing`, `sealed` or `free`.
pub data Wallet {
  team_name: Text,
  credit: Int,
  charged: Int,
  standing: Int,
  sealed: Int,
  free: Int,
  pledges: List<OwnPledge>,
  first_round: Map<Int, Megabytes>,  // By lot number. This is empty until that round has closed.
  has_finished: Bool,
  has_confirmed: Bool,  // This is the user's own, and not the team's.
}

// This is none unless the user is on a team that has credit.
export query wallet(user: User, db: State, id: Text) -> Wallet? {
  claim if succeeds and result is some(shown) { is_true_wallet(shown, db, user.id, id) }

  auction = access.auction(db, id)
  book = auction.ledger
  team_id = try db.team_of(user.id)
  place = try book.place_of(team_id)
  sheet = access.own_sheet(db, user, id)
  Wallet {
    team_name: db.team_name(team_id),
    credit: book.credits[place].amount,
    charged: book.charged(place),
    standing: book.standing(place),
    sealed: book.total(sheet.pledges),
    free: book.spendable(place) - book.total(sheet.pledges),
    pledges: listed(sheet, db.names),
    first_round: book.first.get(team_id) else Map(),
    has_finished: db.has_finished(id, team_id, auction.stage),
    has_confirmed: db.has_confirmed(id, user.id, team_id),
  }
}

spec fn is_true_wallet(shown: Wallet, db: State, user_id: Text, id: Text) -> Bool {
  book = db.auctions.row(id)?.ledger else return false
  team_id = db.seats.row(user_id)?.team_id else return false
  own_place = book.place_of(team_id) else return false
  shown.sealed == accounting.total(book, db.sealed_by(id, team_id) else Map())
    and shown.free == accounting.credit_left(book, own_place) - shown.sealed
    and shown.credit == book.credits[own_place].amount
    and shown.charged + shown.standing + shown.sealed + shown.free == shown.credit
}

fn listed(sheet: Sheet, names: store.Table<Text, state.UserName>) -> List<OwnPledge> {
  sheet.pledges.map((lot_number, amount) => OwnPledge {
    lot_number,
    amount,
    author: names.get(sheet.authors.get(lot_number) else "") else "",
  })
}

// An amount of 0 withdraws the pledge. Naming the round keeps a late pledge out of the next one,
// and the Edit keeps it from replacing a colleague's unseen.
export mutation set(
  user: User,
  edit db: State,
  edit tx: Tx,
  id: Text,
  round: Round,
  lot_number: Int,
  change: Edit<Megabytes>,
) -> Megabytes {
  // A pledge is accepted just when it's valid, so the rules aren't kept by refusing everything.
  claim succeeds
    == (change.over(sealed_on(old db, user.id, id, lot_number)) returns asked
      and may_pledge(old db, user.id, old tx.now, id, round, lot_number, asked))

  // It's saved as it was sent, and the team's other pledges are left alone.
  claim if succeeds {
    result == change.over(sealed_on(old db, user.id, id, lot_number))
  }

  claim if succeeds {
    every number: Int {
      sealed_on(db, user.id, id, number)
        == if number == lot_number { result } else { sealed_on(old db, user.id, id, number) }
    }
  }

  auction = access.auction(db, id)
  (team_id, place) = access.bidder(db, user, auction)
  _ = access.deadline_of_open_round(auction, round, tx.now)
  access.check_has_confirmed(db, user, id, team_id)
  lot = lot_needing_pledges(auction.ledger, lot_number)

  var sheet = access.own_sheet(db, user, id)
  amount = change.over(pledge_on(sheet.pledges, lot))

  // The total that `with_pledge` tests is the one that `may_pledge` limits.
  prove total_with(db, user.id, id, auction.ledger, lot_number, amount) == auction.ledger.lots.sum(
    it => Int(if it.number == lot.number { amount } else { pledge_on(sheet.pledges, it) })
  )
  sheet.pledges = with_pledge(auction.ledger, place, sheet.pledges, lot, amount)
  sheet.authors[lot_number] = user.id
  spec changed = sheet.pledges
  db.put_sheet(id, team_id, Private(team_id, sheet))
  prove identical(db.sealed_by(id, team_id), some(changed))
  amount
}

// What the user's team has sealed on a lot.
spec fn sealed_on(db: State, user_id: Text, id: Text, lot_number: Int) -> Megabytes {
  team_id = db.seats.row(user_id)?.team_id else return 0
  db.sealed_by(id, team_id)?.get(lot_number) else 0
}

spec fn may_pledge(
  db: State,
  user_id: Text,
  now: Moment,
  id: Text,
  round: Round,
  lot_number: Int,
  amount: Int,
) -> Bool {
  auction = db.auctions.row(id) else return false
  book = auction.ledger
  team_id = db.seats.row(user_id)?.team_id else return false
  place = book.place_of(team_id) else return false
  lot = book.lots.first_where(it => it.number == lot_number) else return false
  auction.stage is :bidding(open_round, closes_at)
    and open_round == round
    and now < closes_at
    and db.confirmed.row((id, user_id)) == team_id
    and not accounting.is_covered(book, lot)
    and total_with(db, user_id, id, book, lot_number, amount) <= accounting.credit_left(book, place)
}

spec fn total_with(
  db: State,
  user_id: Text,
  id: Text,
  book: Ledger,
  lot_number: Int,
  amount: Int,
) -> Int {
  book.lots.sum(it => if it.number == lot_number {
    amount
  } else {
    sealed_on(db, user_id, id, it.number)
  })
}

fn lot_needing_pledges(book: Ledger, number: Int) -> Lot {
  lot = book.lots.first_where(it => it.number == number)
    else fail calls.not_found("There's no such lot.")
  if not book.is_short(lot) { fail calls.invalid("Lot {number} is already kept.") }
  lot
}

fn with_pledge(
  book: Ledger,
  place: Size,
  pledges: Pledges,
  lot: Lot,
  amount: Megabytes,
) -> Pledges {
  require place < book.credits.size

  // A pledge is refused only if the team can't afford it, and it leaves the others as they were.
  spec new_total =
    book.lots.sum(it => Int(if it.number == lot.number { amount } else { pledge_on(pledges, it) }))
  claim succeeds == (new_total <= book.spendable(place))
  claim if succeeds {
    book.total(result) <= book.spendable(place) and pledge_on(result, lot) == amount
  }

  claim if succeeds {
    every other: Int {
      other == lot.number or result.get(other) == pledges.get(other)
    }
  }

  var changed = copy pledges
  if amount == 0 { _ = changed.swap_remove(lot.number) } else { changed[lot.number] = amount }
  excess = book.total(changed) - book.spendable(place)
  if excess > 0 {
    fail calls.invalid("Your team has only {volumes.show(amount - excess)} left for this lot.")
  }

  changed
}

// This only tells the organizer that she needn't wait. The team can still change its pledges.
export mutation set_finished(
  user: User,
  edit db: State,
  edit tx: Tx,
  id: Text,
  round: Round,
  has_finished: Bool,
) {
  auction = access.auction(db, id)
  (team_id, _) = access.bidder(db, user, auction)
  _ = access.deadline_of_open_round(auction, round, tx.now)
  if has_finished {
    db.finished.put((id, team_id), round)
  } else {
    db.finished.remove((id, team_id))
  }
}
