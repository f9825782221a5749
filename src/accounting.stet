// What a ledger means, worked out from its pledges in numbers that can't overflow. Nothing here
// runs. The ledger and the board claim to agree with it, so it shares none of their arithmetic.
import ../share/lots { Lot }
import ./ledger { Ledger, Pledges, Revealed }
import ./settlement { share }

pub spec fn amount_on(pledges: Pledges, lot: Lot) -> Int { pledges.get(lot.number) else 0 }

pub spec fn pledged(round: Revealed, team_id: Str, lot: Lot) -> Int {
  if round.get(team_id) is some(pledges) { amount_on(pledges, lot) } else { 0 }
}

// What a team has pledged on a lot over both rounds.
pub spec fn offered(book: Ledger, team_id: Str, lot: Lot) -> Int {
  pledged(book.first, team_id, lot) + pledged(book.rescue, team_id, lot)
}

// What some teams have pledged on a lot in one round.
pub spec fn backing(teams: [ledger.Credit], round: Revealed, lot: Lot) -> Int {
  teams.sum(team => pledged(round, team.team_id, lot))
}

pub spec fn all_backing(book: Ledger, lot: Lot) -> Int {
  backing(book.credits, book.first, lot) + backing(book.credits, book.rescue, lot)
}

pub spec fn is_covered(book: Ledger, lot: Lot) -> Bool { all_backing(book, lot) >= lot.volume }

// The rescue round only counts for a lot that needed it.
pub spec fn charge(book: Ledger, place: Size, lot: Lot) -> Int {
  require place < book.credits.size
  claim 0 <= result <= offered(book, book.credits[place].team_id, lot)

  (team_id, earlier) = (book.credits[place].team_id, book.credits[..place])
  (first, ahead) = (backing(book.credits, book.first, lot), backing(earlier, book.first, lot))
  if first >= lot.volume {
    return share(lot.volume, ahead, pledged(book.first, team_id, lot), first)
  }

  if not is_covered(book, lot) { return 0 }
  all_ahead = ahead + backing(earlier, book.rescue, lot)
  share(lot.volume, all_ahead, offered(book, team_id, lot), all_backing(book, lot))
}

pub spec fn excess_returned(book: Ledger, place: Size, lot: Lot) -> Int {
  require place < book.credits.size
  claim result >= 0

  own = offered(book, book.credits[place].team_id, lot)
  if is_covered(book, lot) { own - charge(book, place, lot) } else { 0 }
}

// A pledge on a short lot stands until the auction is settled.
pub spec fn tied_up(book: Ledger, place: Size, lot: Lot) -> Int {
  require place < book.credits.size

  if is_covered(book, lot) {
    charge(book, place, lot)
  } else {
    offered(book, book.credits[place].team_id, lot)
  }
}

pub spec fn credit_left(book: Ledger, place: Size) -> Int {
  require place < book.credits.size
  claim if book.first.is_empty() and book.rescue.is_empty() { result == book.credits[place].amount }

  book.credits[place].amount - book.lots.sum(lot => tied_up(book, place, lot))
}

pub spec fn total(book: Ledger, pledges: Pledges) -> Int {
  book.lots.sum(lot => amount_on(pledges, lot))
}

// A team that had two places could spend its credit in each.
pub spec fn are_distinct(credits: [ledger.Credit]) -> Bool {
  every j in 0..credits.size {
    every i in 0..j { credits[i].team_id != credits[j].team_id }
  }
}

pub spec fn is_solvent(book: Ledger) -> Bool {
  are_distinct(book.credits)
    and every place in 0..book.credits.size { credit_left(book, place) >= 0 }
}

pub spec fn can_afford(book: Ledger, team_id: Str, pledges: Pledges) -> Bool {
  every place in 0..book.credits.size {
    if book.credits[place].team_id == team_id { total(book, pledges) <= credit_left(book, place) }
  }
}

pub spec fn are_affordable(book: Ledger, round: Revealed) -> Bool {
  every team_id: Text {
    if round.get(team_id) is some(pledges) { can_afford(book, team_id, pledges) }
  }
}

pub spec fn are_left(book: Ledger, amounts: [Int]) -> Bool {
  amounts.size == book.credits.size
    and every place in 0..amounts.size { amounts[place] == credit_left(book, place) }
}

// No round that the teams can afford puts more than `most` on the lot.
pub spec fn can_gain_at_most(book: Ledger, lot: Lot, most: Int) -> Bool {
  every sealed: Revealed {
    if are_affordable(book, sealed) { backing(book.credits, sealed, lot) <= most }
  }
}
