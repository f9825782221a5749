// The list of auctions, which has one for each quarter.
import server/backend { Staff, Tx, User }
import ../share/lots
import ../share/stages { Stage }
import ./access
import ./state { Auction, State }

pub type Title = state.Title

pub data Summary {
  key id: Text,
  title: Text,
  stage: Stage,
  lot_count: Int,
  volume: Int,
  volume_kept: Int,
  storage: Int,
}

pub fn Summary.new(id: Str, auction: Auction) -> Summary {
  Summary {
    id,
    title: auction.title,
    stage: auction.stage,
    lot_count: auction.ledger.lots.size,
    volume: lots.total_volume(auction.ledger.lots),
    volume_kept: auction.ledger.volume_kept(),
    storage: auction.storage,
  }
}

// The newest comes first.
export query list(_user: User, db: State) -> List<Summary> {
  db.auctions.all().reversed().map(row => Summary(row.key(), row.value()))
}

export mutation create(_: Staff, edit db: State, edit tx: Tx, title: Title) -> Text {
  id = tx.new_id()
  db.auctions.insert(id, Auction { title })
  id
}

export mutation delete(_: Staff, edit db: State, id: Text) {
  _ = access.draft(db, id)
  db.auctions.remove(id)
  db.pastes.remove(id)
}
