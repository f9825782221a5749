// What everyone sees of an auction. It's all drawn from the public ledger, so it can't show a
// sealed pledge.
import server/backend { User }
import ../share/lots { Lot }
import ./access
import ./accounting { charge, is_covered, offered, pledged }
import ./auctions { Summary }
import ./ledger { Ledger, Revealed, revealed_pledge }
import ./ledger_proofs
import ./settlement
import ./state { Auction, State }

pub type Verdict = settlement.Verdict

pub data Backer { team: Text, pledged: Int, charged: Int }

// `is_out_of_reach` says that the teams can't cover the shortfall in the round that's open.
pub data Standing {
  lot: Lot,
  verdict: Verdict,
  shortfall: Int,
  is_out_of_reach: Bool,
  backers: List<Backer>,
}

// `first` and `rescue` are what a team pledged in each round. Together they come to `failed`,
// `excess` and `charged`. While a round is open, `left` is the most that the team can pledge in it.
pub data Account {
  key team_id: Text,
  team: Text,
  credit: Int,
  first: Int,
  rescue: Int,
  failed: Int,
  excess: Int,
  charged: Int,
  left: Int,
  has_finished: Bool = false,
}

pub data Board {
  summary: Summary,
  standings: List<Standing>,
  accounts: List<Account>,
  total_left: Int?,  // This is none unless a round is open.
  may_manage: Bool,
}

export query of(user: User, db: State, id: Text) -> Board {
  claim if succeeds {
    db.auctions.row(id) is some(saved) and is_true_board(result, saved.ledger)
  }

  // There's a total just while a round is open, and it's the sum of the figures shown.
  claim if succeeds {
    result.total_left
      == if db.auctions.row(id)?.stage is some(:bidding(_, _)) {
        some(result.accounts.sum(it => it.left))
      } else {
        none
      }
  }

  claim if succeeds and db.is_valid() {
    every account in result.accounts { 0 <= account.left <= account.credit }
  }

  // Nobody is told to give up on a lot that could be kept.
  claim if succeeds and db.is_valid() {
    every standing in result.standings {
      if standing.is_out_of_reach {
        db.auctions.row(id) is some(saved) and cannot_be_kept(saved, standing.lot)
      }
    }
  }

  auction = access.auction(db, id)
  book = auction.ledger
  team_names = book.credits.map(credit => db.team_name(credit.team_id))
  accounts = List.filled_by(team_names.size, place => Account {
    ..Account(book, place, team_names[place]),
    has_finished: db.has_finished(id, book.credits[place].team_id, auction.stage),
  })

  total_left = if auction.stage is :bidding(_, _) {
    some(accounts.sum(it => it.left))
  } else {
    none
  }

  proof needing_more_than_is_left_is_hopeless(auction, accounts.map(it => it.left))
  Board {
    summary: Summary(id, auction),
    standings: book.lots.map(lot => Standing(book, lot, team_names, total_left)),
    accounts,
    total_left,
    may_manage: access.is_organizer(user),
  }
}

spec fn is_true_board(shown: Board, book: Ledger) -> Bool {
  shown.standings.size == book.lots.size
    and shown.accounts.size == book.credits.size
    and every i, standing in shown.standings { is_true_standing(standing, book, book.lots[i]) }
    and every standing in shown.standings { is_truly_marked(standing, shown.total_left) }
    and every place, account in shown.accounts { is_true_account(account, book, place) }
}

// The shortfall is just what the rescue round has to add.
spec fn is_true_standing(shown: Standing, book: Ledger, lot: Lot) -> Bool {
  shown.lot == lot
    and (shown.verdict is :short) == not is_covered(book, lot)
    and shown.shortfall == max(0, lot.volume - accounting.all_backing(book, lot))
}

spec fn is_truly_marked(shown: Standing, total_left: Int?) -> Bool {
  shown.is_out_of_reach == (total_left is some(total) and shown.shortfall > total)
}

// The lot is still short when the open round closes, whatever pledges the teams could afford in it.
spec fn cannot_be_kept(auction: Auction, lot: Lot) -> Bool {
  :bidding(round, _) = auction.stage else return false
  book = auction.ledger
  every sealed: Revealed {
    if accounting.are_affordable(book, sealed) {
      match round {
        :first => not is_covered(Ledger { ..book, first: sealed }, lot)
        :rescue => not is_covered(Ledger { ..book, rescue: sealed }, lot)
      }
    }
  }
}

proof fn needing_more_than_is_left_is_hopeless(auction: Auction, amounts_left: [Int]) {
  spec book = auction.ledger

  require accounting.are_left(book, amounts_left)

  claim if auction.stage is :bidding(_, _) and accounting.is_solvent(book) {
    every lot in book.lots {
      if lot.volume - accounting.all_backing(book, lot) > amounts_left.sum() {
        cannot_be_kept(auction, lot)
      }
    }
  }

  if not accounting.is_solvent(book) { return }
  prove every lot in book.lots { accounting.can_gain_at_most(book, lot, amounts_left.sum()) } by {
    ledger_proofs.a_round_adds_at_most_what_is_left(book, amounts_left, lot)
  }
}

// Pledges on a removed lot return in full. On a kept lot, all that isn't charged returns.
spec fn is_true_account(shown: Account, book: Ledger, place: Size) -> Bool {
  credit = book.credits.get(place) else return false
  id = credit.team_id
  shown.team_id == id
    and shown.credit == credit.amount
    and shown.left == accounting.credit_left(book, place)
    and shown.first == book.lots.sum(lot => pledged(book.first, id, lot))
    and shown.rescue == book.lots.sum(lot => pledged(book.rescue, id, lot))
    and shown.charged == book.lots.sum(lot => charge(book, place, lot))
    and shown.failed
      == book.lots.sum(lot => if is_covered(book, lot) { 0 } else { offered(book, id, lot) })
    and shown.excess == book.lots.sum(lot => accounting.excess_returned(book, place, lot))
}

fn Standing.new(book: Ledger, lot: Lot, team_names: [Text], total_left: Int?) -> Standing {
  claim is_true_standing(result, book, lot) and is_truly_marked(result, total_left)

  outcome = book.outcome(lot)
  var backers = List<Backer>()
  for place, amount in outcome.pledges {
    if amount > 0 {
      backers.push(Backer {
        team: team_names[place],
        pledged: amount,
        charged: outcome.charges[place],
      })
    }
  }

  backers.sort_by(backer => -backer.pledged)
  shortfall = max(0, lot.volume - outcome.pledges.sum())
  is_out_of_reach = total_left is some(total) and shortfall > total
  Standing { lot, verdict: outcome.verdict, shortfall, is_out_of_reach, backers }
}

fn Account.new(book: Ledger, place: Size, team: Str) -> Account {
  require place < book.credits.size
  claim is_true_account(result, book, place)

  // No refund is a charge in disguise, and every megabyte that was pledged is accounted for.
  claim result.failed >= 0 and result.excess >= 0
  claim result.failed + result.excess + result.charged == result.first + result.rescue

  team_id = book.credits[place].team_id
  (first, rescue) = (total_in(book, book.first, team_id), total_in(book, book.rescue, team_id))
  (failed, charged) = (book.standing(place), book.charged(place))
  proof ledger_proofs.pledges_are_charged_or_returned(book, place)
  excess = first + rescue - failed - charged
  Account {
    team_id,
    team,
    credit: book.credits[place].amount,
    first,
    rescue,
    failed,
    excess,
    charged,
    left: book.credits[place].amount - charged - failed,
  }
}

fn total_in(book: Ledger, round: Revealed, team_id: Str) -> Int {
  claim result == book.lots.sum(lot => pledged(round, team_id, lot))

  book.lots.sum(lot => Int(revealed_pledge(round, team_id, lot)))
}
