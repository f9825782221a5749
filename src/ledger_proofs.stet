// What's true of a whole auction, given what settlement.stet proves of each lot.
import ../share/lots { Lot }
import ./accounting { credit_left, is_solvent, pledged }
import ./ledger { Ledger, Revealed }

// Nothing in the rescue round changes the verdict or the charges of a lot that's already kept.
pub proof fn a_kept_lot_stays_kept(book: Ledger, rescue: Revealed, lot: Lot) {
  require book.outcome(lot).verdict is :kept
  claim Ledger { ..book, rescue }.outcome(lot) == book.outcome(lot)
}

// The teams' charges add up to the volume that's kept, whenever the lots can be settled without
// overflowing.
pub proof fn charges_equal_volume_kept(book: Ledger) {
  require every lot in book.lots { book.outcome(lot) returns _ }
  claim range_list(0, book.credits.size).sum(place => bill(book, book.lots.size, place))
    == book.volume_kept()
  claim every place in 0..book.credits.size {
    book.charged(place) == bill(book, book.lots.size, place)
  }

  bills_add_up(book, book.lots.size)
}

// This is `Ledger.charged` for the first `count` lots, in numbers that can't overflow.
spec fn bill(book: Ledger, count: Size, place: Int) -> Int {
  require count <= book.lots.size

  book.lots[..count].sum(lot => entry(book.outcome(lot).charges, place))
}

proof fn bills_add_up(book: Ledger, count: Size) {
  require count <= book.lots.size
  require every lot in book.lots { book.outcome(lot) returns _ }
  claim range_list(0, book.credits.size).sum(place => bill(book, count, place))
    == book.lots[..count].sum(lot => if book.is_short(lot) { 0 } else { Int(lot.volume) })

  if count > 0 {
    bills_add_up(book, count - 1)
    charges = book.outcome(book.lots[count - 1]).charges
    entries_add_up(charges)
    prove every place in range_list(0, book.credits.size) {
      bill(book, count, place) == bill(book, count - 1, place) + entry(charges, place)
    }
  }
}

spec fn entry(amounts: [Size], place: Int) -> Int { amounts.get(place) else 0 }

proof fn entries_add_up(amounts: [Size]) {
  claim range_list(0, amounts.size).sum(place => entry(amounts, place)) == amounts.sum()
}

// Revealing a round's pledges leaves no team in debt, if each team could afford its own.
pub proof fn closing_leaves_no_debt(book: Ledger, closed: Ledger, revealed: Revealed) {
  require book.rescue.is_empty()
  require identical(closed, Ledger { ..book, rescue: revealed })
    or (book.first.is_empty() and identical(closed, Ledger { ..book, first: revealed }))
  claim if is_solvent(book) and accounting.are_affordable(book, revealed) { is_solvent(closed) }

  if not (is_solvent(book) and accounting.are_affordable(book, revealed)) { return }
  prove every place in 0..book.credits.size { credit_left(closed, place) >= 0 } by {
    closing_takes_at_most_its_pledges(book, closed, revealed, place)
  }
}

proof fn closing_takes_at_most_its_pledges(
  book: Ledger,
  closed: Ledger,
  revealed: Revealed,
  place: Size,
) {
  require book.rescue.is_empty() and place < book.credits.size
  require identical(closed, Ledger { ..book, rescue: revealed })
    or (book.first.is_empty() and identical(closed, Ledger { ..book, first: revealed }))
  claim credit_left(closed, place)
    >= credit_left(book, place)
      - if revealed.get(book.credits[place].team_id) is some(pledges) {
        accounting.total(book, pledges)
      } else {
        0
      }

  team_id = book.credits[place].team_id
  prove every lot in book.lots {
    accounting.tied_up(closed, place, lot)
      <= accounting.tied_up(book, place, lot) + pledged(revealed, team_id, lot)
  } by {
    prove accounting.backing(book.credits, book.rescue, lot) == 0
  }

  prove book.lots.sum(lot => accounting.tied_up(closed, place, lot))
    <= book.lots.sum(lot => accounting.tied_up(book, place, lot) + pledged(revealed, team_id, lot))
}

// One round adds no more to a lot than the teams have left between them.
pub proof fn a_round_adds_at_most_what_is_left(book: Ledger, amounts_left: [Int], lot: Lot) {
  require book.lots.has(lot) and is_solvent(book) and accounting.are_left(book, amounts_left)
  claim accounting.can_gain_at_most(book, lot, amounts_left.sum())

  prove every sealed: Revealed {
    if accounting.are_affordable(book, sealed) {
      accounting.backing(book.credits, sealed, lot) <= amounts_left.sum()
    }
  } by {
    if accounting.are_affordable(book, sealed) {
      prove every place, left in amounts_left {
        pledged(sealed, book.credits[place].team_id, lot) <= left
      }
    }
  }
}

pub proof fn pledges_are_charged_or_returned(book: Ledger, place: Size) {
  require place < book.credits.size

  spec id = book.credits[place].team_id
  claim book.lots.sum(lot => pledged(book.first, id, lot))
      + book.lots.sum(lot => pledged(book.rescue, id, lot))
    == book.lots.sum(lot => accounting.charge(book, place, lot))
      + book.lots.sum(lot => accounting.excess_returned(book, place, lot))
      + book.lots.sum(lot => if accounting.is_covered(book, lot) {
        0
      } else {
        accounting.offered(book, id, lot)
      })

  prove every lot in book.lots {
    pledged(book.first, id, lot) + pledged(book.rescue, id, lot)
      == accounting.charge(book, place, lot)
        + accounting.excess_returned(book, place, lot)
        + if accounting.is_covered(book, lot) { 0 } else { accounting.offered(book, id, lot) }
  }
}

// A team's refund is less than a megabyte away from the excess × its pledge ÷ all the pledges. A
// rule in pledge_rules.stet keeps rescue pledges off a lot that's already kept.
pub proof fn excess_returns_in_proportion(book: Ledger, place: Size, lot: Lot) {
  require place < book.credits.size and lot.volume > 0 and accounting.is_covered(book, lot)
  require accounting.backing(book.credits, book.first, lot) < lot.volume
    or accounting.backing(book.credits, book.rescue, lot) == 0

  spec whole = accounting.all_backing(book, lot)
  spec own = accounting.offered(book, book.credits[place].team_id, lot)
  claim -whole
    < accounting.excess_returned(book, place, lot) * whole - (whole - lot.volume) * own
    < whole

  prove pledged(book.rescue, book.credits[place].team_id, lot)
    <= accounting.backing(book.credits, book.rescue, lot)
  prove -whole < accounting.charge(book, place, lot) * whole - lot.volume * own < whole
}
