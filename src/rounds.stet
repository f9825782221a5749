// Opening and closing an auction's rounds.
import calls { Edit, Seen }
import time
import server/backend { Staff, Tx }
import server/jobs
import server/private_rows
import ../share/lots
import ../share/rescue_lengths { RescueLength }
import ../share/stages { Round }
import ./access
import ./accounting
import ./ledger { Revealed }
import ./ledger_proofs
import ./setup { Setup }
import ./state { Auction, State, database }

// This can't be undone, so it's refused if the lines, the selectors or the credit aren't what the
// organizer saw.
export mutation open(
  _: Staff,
  edit db: State,
  edit tx: Tx,
  id: Text,
  seen: Seen<Setup>,
  closes_at: Moment,
  rescue_length: RescueLength,
) {
  // The preview was made from these same lines and selectors.
  spec shown = seen.value.source
  claim if succeeds {
    db.auctions.row(id) is some(opened)
      and opened.selectors == shown.selectors
      and opened.ledger.lots == lots.read(shown.paste, shown.selectors).lots
  }

  var auction = access.draft(db, id)
  saved = Setup(db, id)
  seen.check_unchanged(saved)

  // An earlier release may have saved other lots for these lines than the preview now shows.
  auction.ledger.lots = setup.lots_of_every_line(saved.source)
  if auction.ledger.lots.is_empty() {
    fail calls.invalid("Paste some lines and save the lots first.")
  }

  if auction.ledger.credits.is_empty() {
    fail calls.invalid("Give at least one team some credit first.")
  }

  check_is_ahead(closes_at, tx.now)
  db.auctions.put(id, Auction { ..auction, stage: :bidding(:first, closes_at), rescue_length })
}

export mutation move_deadline(
  _: Staff,
  edit db: State,
  edit tx: Tx,
  id: Text,
  round: Round,
  change: Edit<Moment>,
) -> Moment {
  auction = access.auction(db, id)
  closes_at = change.over(access.deadline_of_open_round(auction, round, tx.now))
  check_is_ahead(closes_at, tx.now)
  if end_of_first_hour(auction) is some(earliest) and closes_at < earliest {
    fail calls.invalid(
      "A rescue round lasts at least an hour. This one's first hour ends {when(earliest, tx.now)}."
    )
  }

  db.auctions.put(id, Auction { ..auction, stage: :bidding(round, closes_at) })
  closes_at
}

fn check_is_ahead(closes_at: Moment, now: Moment) {
  if closes_at <= now { fail calls.invalid("That time has already passed.") }
}

// Teams get an hour to answer the shortfalls. This is none if the open round has no least length.
fn end_of_first_hour(auction: Auction) -> Moment? {
  if auction.stage is :bidding(:rescue, _) { (try auction.rescue_opened_at) + 1h } else { none }
}

// The server doesn't know the reader's time zone, so this also says how long there is to wait.
fn when(moment: Moment, now: Moment) -> Text {
  clock = time.time_of_day(moment + 999ms)  // This rounds up to a whole second.
  minutes = (moment - now).ms().ceil_div(1m.ms()).with_noun("minute", "minutes")
  "in {minutes}, at {clock.hour.zero_pad(2)}:{clock.minute.zero_pad(2)}:{clock.second.zero_pad(2)} UTC"
}

// A member who is invited or disabled counts, or an organizer could disable whoever she waits for.
fn check_may_close(db: State, id: Str, now: Moment) {
  auction = access.auction(db, id)
  earliest = end_of_first_hour(auction) else return
  waiting = auction.ledger.credits.filter(credit => {
    db.team_size(credit.team_id) > 0 and not db.has_finished(id, credit.team_id, auction.stage)
  })

  if now < earliest and not waiting.is_empty() {
    names = waiting.map(credit => db.team_name(credit.team_id)).join(", ")
    fail calls.invalid(
      "Not finished yet: {names}. You can close the rescue round anyway {when(earliest, now)}."
    )
  }
}

// Naming the round keeps two organizers who both close the first from closing the rescue round too.
export mutation close(_: Staff, edit db: State, edit tx: Tx, id: Text, round: Round) {
  _ = access.deadline_of_open_round(access.auction(db, id), round, tx.now)
  check_may_close(db, id, tx.now)
  close_round(edit db, edit tx, id)
}

// This runs until the server stops.
pub fn close_at_deadlines() {
  jobs.when_due(database, db => db.auctions.times(it => it.deadline), close_overdue)
}

// The rules' proof doesn't know that this only runs at the deadline, so it tests the hour again.
fn close_overdue(edit db: State, edit tx: Tx, id: Str) {
  check_may_close(db, id, tx.now) catch _ { panic("no deadline is in a rescue round's first hour") }
  close_round(edit db, edit tx, id)
}

// Moves every team's sealed pledges into the public ledger, in the same change that ends the round.
pub fn close_round(edit db: State, edit tx: Tx, id: Str) {
  auction = db.auctions.get(id) else panic("its callers have found it")
  :bidding(round, _) = auction.stage else panic("its callers have found a round open")

  var revealed = Revealed()
  for at, credit in auction.ledger.credits {
    invariant every i in 0..at {
      db.sheet_row((Text(id), auction.ledger.credits[i].team_id)) is none
    }

    invariant every team_id: Text {
      if db.sheet_row((Text(id), team_id)) is none {
        identical(revealed.get(team_id), (old db).sealed_by(id, team_id))
      } else {
        revealed.get(team_id) is none
      }
    }

    invariant every key: (Text, Text) {
      identical(db.sheet_row(key), (old db).sheet_row(key))
        or (key.0 == id and db.sheet_row(key) is none)
    }

    stored = db.stored_sheet(id, credit.team_id) else continue
    sheet = stored.read(private_rows.read_as(credit.team_id)) else panic("a team owns its sheet")
    revealed[credit.team_id] = sheet.pledges
    db.remove_sheet(id, credit.team_id)
  }

  db.auctions.put(id, after_round(auction, round, revealed, tx.now))
  if not db.is_bidding() { db.taken_off.clear() }
}

fn after_round(auction: Auction, round: Round, revealed: Revealed, now: Moment) -> Auction {
  require auction.stage is :bidding(open_round, _) and open_round == round
  claim if accounting.is_solvent(auction.ledger)
      and accounting.are_affordable(auction.ledger, revealed) {
    accounting.is_solvent(result.ledger)
  }

  var book = copy auction.ledger
  match round {
    :first => book.first = revealed
    :rescue => book.rescue = revealed
  }

  proof ledger_proofs.closing_leaves_no_debt(auction.ledger, book, revealed)
  if round is :first and book.lots.any(lot => book.is_short(lot)) {
    Auction {
      ..auction,
      ledger: book,
      stage: :bidding(:rescue, now + auction.rescue_length.duration),
      rescue_opened_at: now,
    }
  } else {
    Auction { ..auction, ledger: book, stage: :settled(now) }
  }
}
