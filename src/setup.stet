// How an organizer prepares an auction, before bidding opens.
import calls { Edit }
import server/backend { Staff }
import ../share/lots { Lot }
import ../share/selectors { Selector, Selectors }
import ../share/volumes { Megabytes }
import ./access
import ./accounting
import ./ledger { Credit }
import ./lookalikes { read_alike }
import ./state { Auction, State }

// What the lots are made from. The two are saved together, since a paste may be within the limits
// only with its selectors.
pub data Source { paste: Text = "", selectors: Selectors = [] }

// `credits` has every team, even one with none.
pub data Division { storage: Megabytes, credits: List<Credit> }

pub data TeamInfo { key id: Text, name: Text, member_count: Int }
pub data Setup { source: Source, division: Division, teams: List<TeamInfo> }

export query current(_: Staff, db: State, id: Text) -> Setup { Setup(db, id) }

pub fn Setup.new(db: State, id: Str) -> Setup {
  auction = access.auction(db, id)
  teams = db.teams.all().map(row => TeamInfo {
    id: row.key(),
    name: row.value().name,
    member_count: db.team_size(row.key()),
  })

  Setup { source: source_of(db, id, auction), division: division_of(db, auction), teams }
}

fn source_of(db: State, id: Str, auction: Auction) -> Source {
  Source { paste: db.pastes.get(id) else "", selectors: auction.selectors }
}

fn division_of(db: State, auction: Auction) -> Division {
  Division { storage: auction.storage, credits: for_every_team(db, auction.ledger.credits) }
}

// This goes by the saved teams, so a caller can't credit one twice, or make one up.
fn for_every_team(db: State, credits: [Credit]) -> List<Credit> {
  claim accounting.are_distinct(result)

  db.teams.all().keys().map(team_id => Credit {
    team_id,
    amount: credits.first_where(credit => credit.team_id == team_id)?.amount else 0,
  })
}

pub fn credits_to_save(db: State, credits: [Credit]) -> List<Credit> {
  claim accounting.are_distinct(result)

  for_every_team(db, credits).filter(credit => credit.amount > 0)
}

// The lots are made afresh from the whole paste, so saving it twice doesn't count a line twice.
export mutation save_lots(_: Staff, edit db: State, id: Text, change: Edit<Source>) -> Source {
  var auction = access.draft(db, id)
  source = change.over(source_of(db, id, auction))
  check_are_distinct(source.selectors)
  auction.ledger.lots = lots_of_every_line(source)
  auction.selectors = source.selectors
  db.auctions.put(id, auction)
  db.pastes.put(id, source.paste)
  source
}

fn check_are_distinct(chosen: [Selector]) {
  for place, selector in chosen {
    if chosen[..place].any(it => read_alike(it.name, selector.name)) {
      fail calls.invalid(
        "There's already a selector with that name.",
        field: "selectors[{place}].name",
      )
    }

    if chosen[..place].any(it => it.id == selector.id) {
      fail calls.invalid("Two selectors have the same id.")
    }
  }
}

pub fn lots_of_every_line(source: Source) -> List<Lot> {
  reading = lots.read(source.paste, source.selectors)
  if reading.problems.first() is some(problem) { fail calls.invalid(problem) }
  reading.lots
}

export mutation save_division(
  _: Staff,
  edit db: State,
  id: Text,
  change: Edit<Division>,
) -> Division {
  auction = access.draft(db, id)
  Division { storage, credits } = change.over(division_of(db, auction))
  var book = copy auction.ledger
  book.credits = credits_to_save(db, credits)
  excess = book.total_credit() - storage
  if excess > 0 {
    fail calls.invalid("The teams' credit is {volumes.show(excess)} more than the storage.")
  }

  divided = Auction { ..auction, storage, ledger: book }
  db.auctions.put(id, divided)
  division_of(db, divided)
}
