// How an organizer prepares an auction, before bidding opens.
import calls { Edit }
import server/backend { Staff }
import ../share/lots
import ./access
import ./state { State }

pub data Setup { paste: Text }

export query current(_: Staff, db: State, id: Text) -> Setup {
  _ = access.auction(db, id)
  Setup { paste: db.pastes.get(id) else "" }
}

// The lots are made afresh from the whole paste, so saving it twice doesn't count a line twice.
export mutation save_lines(_: Staff, edit db: State, id: Text, change: Edit<Text>) -> Text {
  var auction = access.draft(db, id)
  paste = change.over(db.pastes.get(id) else "")
  reading = lots.read(paste)
  if reading.problems.first() is some(problem) { fail calls.invalid(problem) }

  auction.ledger.lots = reading.lots
  db.auctions.put(id, auction)
  db.pastes.put(id, paste)
  paste
}
