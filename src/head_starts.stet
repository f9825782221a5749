// Two ways to start an auction that's already filled in. Neither makes any pledges.
import server/backend { Staff, Tx }
import ../share/lots
import ../share/sample
import ./access
import ./ledger { Credit, Ledger }
import ./setup
import ./state { Auction, State, Team }
import ./teams

pub type Title = state.Title

// Most of a quarter's lines, selectors and teams are the same as the last one's. The lots are made
// afresh, since an earlier release may have grouped the lines differently.
export mutation repeat(
  _: Staff,
  edit db: State,
  edit tx: Tx,
  earlier_id: Text,
  title: Title,
) -> Text {
  earlier = access.auction(db, earlier_id)
  paste = db.pastes.get(earlier_id) else ""
  book = Ledger { lots: lots.read(paste, earlier.selectors).lots, credits: earlier.ledger.credits }
  id = tx.new_id()
  db.auctions.insert(id, Auction {
    title,
    storage: earlier.storage,
    ledger: book,
    selectors: earlier.selectors,
  })

  db.pastes.insert(id, paste)
  id
}

// This adds the sample's teams too, unless they're there already.
export mutation load_sample(_: Staff, edit db: State, edit tx: Tx) -> Text {
  var credits = List<Credit>()
  for (name, amount) in sample.credits {
    team_id = teams.id_by_name(db, name) else tx.new_id()
    if not db.teams.has(team_id) { db.teams.insert(team_id, Team { name }) }
    credits.push(Credit { team_id, amount })
  }

  book = Ledger { lots: lots.read(sample.lines).lots, credits: setup.credits_to_save(db, credits) }
  id = tx.new_id()
  db.auctions.insert(id, Auction { title: "Sample quarter", storage: sample.storage, ledger: book })
  db.pastes.insert(id, sample.lines)
  id
}
