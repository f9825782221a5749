// What everyone sees of an auction. It's all drawn from the public ledger, so it can't show a
// sealed pledge.
import server/backend { User }
import ../share/lots { Lot }
import ./access
import ./auctions { Summary }
import ./ledger { Ledger, Revealed, revealed_pledge }
import ./settlement
import ./state { State }

pub type Verdict = settlement.Verdict

pub data Backer { team: Text, pledged: Int, charged: Int }
pub data Standing { lot: Lot, verdict: Verdict, shortfall: Int, backers: List<Backer> }

// `first` and `rescue` are what a team pledged in each round. Together they come to `failed`,
// `excess` and `charged`.
pub data Account {
  key team_id: Text,
  team: Text,
  credit: Int,
  first: Int,
  rescue: Int,
  failed: Int,
  excess: Int,
  charged: Int,
  has_finished: Bool = false,
}

pub data Board {
  summary: Summary,
  standings: List<Standing>,
  accounts: List<Account>,
  may_manage: Bool,
}

export query of(user: User, db: State, id: Text) -> Board {
  auction = access.auction(db, id)
  book = auction.ledger
  team_names = book.credits.map(credit => db.team_name(credit.team_id))
  Board {
    summary: Summary(id, auction),
    standings: book.lots.map(lot => Standing(book, lot, team_names)),
    accounts: List.filled_by(team_names.size, place => Account {
      ..Account(book, place, team_names[place]),
      has_finished: db.has_finished(id, book.credits[place].team_id, auction.stage),
    }),
    may_manage: access.is_organizer(user),
  }
}

fn Standing.new(book: Ledger, lot: Lot, team_names: [Text]) -> Standing {
  outcome = book.outcome(lot)
  var backers = List<Backer>()
  for place, pledged in outcome.pledges {
    if pledged > 0 {
      backers.push(Backer { team: team_names[place], pledged, charged: outcome.charges[place] })
    }
  }

  backers.sort_by(backer => -backer.pledged)
  shortfall = max(0, lot.volume - outcome.pledges.sum())
  Standing { lot, verdict: outcome.verdict, shortfall, backers }
}

fn Account.new(book: Ledger, place: Size, team: Str) -> Account {
  team_id = book.credits[place].team_id
  (first, rescue) = (total_in(book, book.first, team_id), total_in(book, book.rescue, team_id))
  (failed, charged) = (book.standing(place), book.charged(place))
  excess = first + rescue - failed - charged
  Account {
    team_id,
    team,
    credit: book.credits[place].amount,
    first,
    rescue,
    failed,
    excess,
    charged,
  }
}

fn total_in(book: Ledger, round: Revealed, team_id: Str) -> Int {
  book.lots.sum(lot => Int(revealed_pledge(round, team_id, lot)))
}
