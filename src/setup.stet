// How an organizer prepares an auction, before bidding opens.
import calls { Edit }
import server/backend { Staff }
import ../share/lots { Lot }
import ../share/volumes { Megabytes }
import ./access
import ./accounting
import ./ledger { Credit }
import ./state { Auction, State }

// `credits` has every team, even one with none.
pub data Division { storage: Megabytes, credits: List<Credit> }

pub data TeamInfo { key id: Text, name: Text, member_count: Int }
pub data Setup { paste: Text, division: Division, teams: List<TeamInfo> }

export query current(_: Staff, db: State, id: Text) -> Setup { Setup(db, id) }

pub fn Setup.new(db: State, id: Str) -> Setup {
  auction = access.auction(db, id)
  teams = db.teams.all().map(row => TeamInfo {
    id: row.key(),
    name: row.value().name,
    member_count: db.team_size(row.key()),
  })

  Setup { paste: db.pastes.get(id) else "", division: division_of(db, auction), teams }
}

fn division_of(db: State, auction: Auction) -> Division {
  Division { storage: auction.storage, credits: for_every_team(db, auction.ledger.credits) }
}

// This goes by the saved teams, so a caller can't credit one twice, or make one up.
fn for_every_team(db: State, credits: [Credit]) -> List<Credit> {
  claim accounting.are_distinct(result)

  db.teams.all().keys().map(team_id => Credit {
    team_id,
    amount: credits.first_where(credit => credit.team_id == team_id)?.amount else 0,
  })
}

pub fn credits_to_save(db: State, credits: [Credit]) -> List<Credit> {
  claim accounting.are_distinct(result)

  for_every_team(db, credits).filter(credit => credit.amount > 0)
}

// The lots are made afresh from the whole paste, so saving it twice doesn't count a line twice.
export mutation save_lines(_: Staff, edit db: State, id: Text, change: Edit<Text>) -> Text {
  var auction = access.draft(db, id)
  paste = change.over(db.pastes.get(id) else "")
  auction.ledger.lots = lots_of_every_line(paste)
  db.auctions.put(id, auction)
  db.pastes.put(id, paste)
  paste
}

pub fn lots_of_every_line(paste: Str) -> List<Lot> {
  reading = lots.read(paste)
  if reading.problems.first() is some(problem) { fail calls.invalid(problem) }
  reading.lots
}

export mutation save_division(
  _: Staff,
  edit db: State,
  id: Text,
  change: Edit<Division>,
) -> Division {
  auction = access.draft(db, id)
  Division { storage, credits } = change.over(division_of(db, auction))
  var book = copy auction.ledger
  book.credits = credits_to_save(db, credits)
  excess = book.total_credit() - storage
  if excess > 0 {
    fail calls.invalid("The teams' credit is {volumes.show(excess)} more than the storage.")
  }

  divided = Auction { ..auction, storage, ledger: book }
  db.auctions.put(id, divided)
  division_of(db, divided)
}
