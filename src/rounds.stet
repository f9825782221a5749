// Opening and closing an auction's rounds.
import calls { Edit, Seen }
import server/backend { Staff, Tx }
import server/jobs
import server/private_rows
import ../share/rescue_lengths { RescueLength }
import ./access
import ./accounting
import ./ledger { Revealed }
import ./ledger_proofs
import ./setup { Setup }
import ./state { Auction, Round, State, database }

// This can't be undone, so it's refused if the lines or the credit aren't what the organizer saw.
export mutation open(
  _: Staff,
  edit db: State,
  edit tx: Tx,
  id: Text,
  seen: Seen<Setup>,
  closes_at: Moment,
  rescue_length: RescueLength,
) {
  var auction = access.draft(db, id)
  saved = Setup(db, id)
  seen.check_unchanged(saved)

  // An earlier release may have saved other lots for these lines than the preview now shows.
  auction.ledger.lots = setup.lots_of_every_line(saved.paste)
  if auction.ledger.lots.is_empty() {
    fail calls.invalid("Paste some lines and save the lots first.")
  }

  if auction.ledger.credits.is_empty() {
    fail calls.invalid("Give at least one team some credit first.")
  }

  check_is_ahead(closes_at, tx.now)
  db.auctions.put(id, Auction { ..auction, stage: :bidding(:first, closes_at), rescue_length })
}

export mutation move_deadline(
  _: Staff,
  edit db: State,
  edit tx: Tx,
  id: Text,
  round: Round,
  change: Edit<Moment>,
) -> Moment {
  auction = access.auction(db, id)
  closes_at = change.over(access.deadline_of_open_round(auction, round, tx.now))
  check_is_ahead(closes_at, tx.now)
  db.auctions.put(id, Auction { ..auction, stage: :bidding(round, closes_at) })
  closes_at
}

fn check_is_ahead(closes_at: Moment, now: Moment) {
  if closes_at <= now { fail calls.invalid("That time has already passed.") }
}

// Naming the round keeps two organizers who both close the first from closing the rescue round too.
export mutation close(_: Staff, edit db: State, edit tx: Tx, id: Text, round: Round) {
  _ = access.deadline_of_open_round(access.auction(db, id), round, tx.now)
  close_round(edit db, edit tx, id)
}

// This runs until the server stops.
pub fn close_at_deadlines() {
  jobs.when_due(database, db => db.auctions.times(it => it.deadline), close_round)
}

// Moves every team's sealed pledges into the public ledger, in the same change that ends the round.
pub fn close_round(edit db: State, edit tx: Tx, id: Str) {
  auction = db.auctions.get(id) else panic("its callers have found it")
  :bidding(round, _) = auction.stage else panic("its callers have found a round open")

  var revealed = Revealed()
  for at, credit in auction.ledger.credits {
    invariant every i in 0..at {
      db.sheet_row((Text(id), auction.ledger.credits[i].team_id)) is none
    }

    invariant every team_id: Text {
      if db.sheet_row((Text(id), team_id)) is none {
        identical(revealed.get(team_id), (old db).sealed_by(id, team_id))
      } else {
        revealed.get(team_id) is none
      }
    }

    invariant every key: (Text, Text) {
      identical(db.sheet_row(key), (old db).sheet_row(key))
        or (key.0 == id and db.sheet_row(key) is none)
    }

    stored = db.stored_sheet(id, credit.team_id) else continue
    sheet = stored.read(private_rows.read_as(credit.team_id)) else panic("a team owns its sheet")
    revealed[credit.team_id] = sheet.pledges
    db.remove_sheet(id, credit.team_id)
  }

  db.auctions.put(id, after_round(auction, round, revealed, tx.now))
}

fn after_round(auction: Auction, round: Round, revealed: Revealed, now: Moment) -> Auction {
  require auction.stage is :bidding(open_round, _) and open_round == round
  claim if accounting.is_solvent(auction.ledger)
      and accounting.are_affordable(auction.ledger, revealed) {
    accounting.is_solvent(result.ledger)
  }

  var book = copy auction.ledger
  match round {
    :first => book.first = revealed
    :rescue => book.rescue = revealed
  }

  proof ledger_proofs.closing_leaves_no_debt(auction.ledger, book, revealed)
  if round is :first and book.lots.any(lot => book.is_short(lot)) {
    Auction {
      ..auction,
      ledger: book,
      stage: :bidding(:rescue, now + auction.rescue_length.duration),
      rescue_opened_at: now,
    }
  } else {
    Auction { ..auction, ledger: book, stage: :settled(now) }
  }
}
