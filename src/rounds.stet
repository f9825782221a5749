// Opening and closing an auction's rounds.
import calls { Seen }
import server/backend { Staff, Tx }
import ../share/rescue_lengths { RescueLength }
import ./access
import ./setup { Setup }
import ./state { Auction, State }

// This can't be undone, so it's refused if the lines or the credit aren't what the organizer saw.
export mutation open(
  _: Staff,
  edit db: State,
  edit tx: Tx,
  id: Text,
  seen: Seen<Setup>,
  closes_at: Moment,
  rescue_length: RescueLength,
) {
  auction = access.draft(db, id)
  seen.check_unchanged(Setup(db, id))
  if auction.ledger.lots.is_empty() {
    fail calls.invalid("Paste some lines and save the lots first.")
  }

  if auction.ledger.credits.is_empty() {
    fail calls.invalid("Give at least one team some credit first.")
  }

  check_is_ahead(closes_at, tx.now)
  db.auctions.put(id, Auction { ..auction, stage: :bidding(:first, closes_at), rescue_length })
}

fn check_is_ahead(closes_at: Moment, now: Moment) {
  if closes_at <= now {
    fail calls.invalid("That time has already passed.", field: "closes_at")
  }
}
