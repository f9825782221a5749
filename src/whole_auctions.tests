// Plays made-up auctions against the real server, and checks them against the spec's own
// arithmetic. This shares no code with the ledger.
import calls { Edit }
import server/scenarios { TestClient }
import ../share/stages { Round }
import ./board { Board }
import ./ledger { Credit }
import ./main { play }
import ./pledges
import ./quarter { Quarter, prepared }
import ./setup { Division }
import ./teams
import ./users { seated }

// Amounts go up in steps of 35 MB, so that lots are often covered and seldom divide evenly.
data Move { team: Place, lot: Place, steps: Steps }
type Place = Int where 0 <= it < 4
type Steps = Int where 0 <= it <= 9
type Moves = List<Move> where it.size <= 24

const volumes: [Int] = [600, 300, 200, 100]
const ample_credits: [Int] = [500, 300, 100, 420]  // These could keep every lot.
const scarce_credits: [Int] = [250, 140, 100, 140]
const team_names: [Str] = ["Red", "Blue", "Green", "Gold"]

// Each team's pledge on each lot.
type Grid = List<List<Int>>

fn total_on(grid: Grid, lot: Int) -> Int { grid.sum(row => row[lot]) }

// Opens the usual quarter with a fourth team, and returns a member of each.
fn opened_with_four_teams(credits: [Int]) -> (Quarter, List<TestClient>) {
  q = prepared()
  gold = q.admin.send(Server.teams.add("Gold"))
  was = q.admin.send(Server.setup.current(q.id)).division
  shares = List.filled_by(4, team => Credit { ..was.credits[team], amount: credits[team] })
  _ = q.admin.send(Server.setup.save_division(q.id, Edit.of(was, Division {
    storage: credits.sum(),
    credits: shares,
  })))

  bidders: List<TestClient> = [
    copy q.ann,
    copy q.bo,
    seated(q.admin, "cy", q.green),
    seated(q.admin, "di", gold),
  ]
  q.open(bidders)
  (q, bidders)
}

// Sends each move, checks that it's refused just when it should be, and closes the round.
fn play_round(
  q: Quarter,
  bidders: [TestClient],
  round: Round,
  moves: [Move],
  budgets: [Int],
  needs: [Int],
) -> Grid {
  var grid = List.filled(4, List.filled(4, 0))
  for Move { team, lot, steps } in moves {
    (was, amount) = (grid[team][lot], steps * 35)
    reply = bidders[team].post_call(q.pledge(round, lot + 1, amount, was: was))
    is_allowed = needs[lot] > 0 and grid[team].sum() - was + amount <= budgets[team]
    expect reply.status() == if is_allowed { 200 } else { 400 }
    if is_allowed { grid[team][lot] = amount }
  }

  // The pledges are still sealed, so they make no difference to this.
  shown = q.board()
  expect shown.accounts.map(it => it.left) == budgets and shown.total_left == budgets.sum()
  expect shown.standings.map(it => it.is_out_of_reach) == needs.map(need => need > budgets.sum())

  for team, bidder in bidders {
    expect q.wallet(bidder).free == budgets[team] - grid[team].sum()
    bidder.send(Server.pledges.set_finished(q.id, round, true))
  }

  q.close(round)
  for lot, standing in q.board().standings {
    if shown.standings[lot].is_out_of_reach { expect standing.verdict is :short }
  }

  grid
}

fn charge(shown: Board, team: Int, lot: Int) -> Int {
  shown.standings[lot].backers.first_where(it => it.team == team_names[team])?.charged else 0
}

fn check_charges(shown: Board, pledged: Grid) {
  for lot, volume in volumes {
    total = total_on(pledged, lot)
    expect (shown.standings[lot].verdict is :short) == (total < volume)
    expect shown.standings[lot].shortfall == max(0, volume - total)
    expect shown.standings[lot].backers.sum(it => it.charged)
      == if total < volume { 0 } else { volume }
    for team in 0..4 {
      exact = if total < volume { 0.0 } else { F64(volume * pledged[team][lot]) / F64(total) }
      expect (F64(charge(shown, team, lot)) - exact).abs() < 1.0
    }
  }
}

fn check_refunds(shown: Board, pledged: Grid) {
  for team, account in shown.accounts {
    var failed = 0, excess = 0, charged = 0
    for lot, volume in volumes {
      (own, paid) = (pledged[team][lot], charge(shown, team, lot))
      if total_on(pledged, lot) < volume { failed += own } else { excess += own - paid }
      charged += paid
    }

    expect (account.failed, account.excess, account.charged) == (failed, excess, charged)
    expect account.team == team_names[team]
      and account.first + account.rescue == pledged[team].sum()
  }
}

fn check_auction(first: [Move], rescue: [Move], credits: [Int] = ample_credits) {
  (q, bidders) = opened_with_four_teams(credits)
  var pledged = play_round(q, bidders, :first, first, credits, volumes)
  halfway = q.board()
  check_charges(halfway, pledged)
  check_refunds(halfway, pledged)

  is_kept = List.filled_by(4, lot => total_on(pledged, lot) >= volumes[lot])
  if is_kept.all(it => it) {
    expect halfway.summary.stage is :settled(_)
    return
  }

  var budgets: List<Int> = credits
  for team in 0..4 {
    for lot in 0..4 {
      budgets[team] -= if is_kept[lot] { charge(halfway, team, lot) } else { pledged[team][lot] }
    }
  }

  needs = List.filled_by(4, lot => max(0, volumes[lot] - total_on(pledged, lot)))
  added = play_round(q, bidders, :rescue, rescue, budgets, needs)
  for team in 0..4 {
    for lot in 0..4 { pledged[team][lot] += added[team][lot] }
  }

  result_board = q.board()
  check_charges(result_board, pledged)
  check_refunds(result_board, pledged)
  expect result_board.accounts.all(account => account.charged <= account.credit)
  expect result_board.accounts.sum(account => account.charged) == result_board.summary.volume_kept
}

test "any two rounds of pledges settle as the spec says" (first: Moves, rescue: Moves)
    with scenarios {
  set_time_limit(3m)
  play(() => check_auction(first, rescue))
}

fn moves_of(rows: [(Place, Place, Steps)]) -> List<Move> {
  rows.map(((team, lot, steps)) => Move { team, lot, steps })
}

test "four teams share a kept lot and a rescued one, and one spends its refund" with scenarios {
  first = moves_of([(0, 3, 1), (1, 3, 1), (2, 3, 2), (3, 3, 3), (0, 1, 3), (1, 1, 2), (3, 0, 9)])
  play(() => check_auction(first, moves_of([(2, 1, 2), (3, 1, 1), (0, 1, 1), (2, 0, 1)])))
}

test "teams that cover every lot need no rescue round" with scenarios {
  first = moves_of([(0, 0, 9), (3, 0, 9), (1, 1, 8), (2, 1, 1), (0, 2, 5), (2, 2, 1), (3, 3, 3)])
  play(() => check_auction(first, []))
}

test "with scarce credit, a lot is marked just when it needs more than is left, and is never kept" (
  first: Moves,
  rescue: Moves,
) with scenarios {
  set_time_limit(3m)
  play(() => check_auction(first, rescue, credits: scarce_credits))
}

// Lot 2 is kept, so lot 1 is short by 460 MB when the teams have 190 MB left. Lot 4 is rescued.
test "a lot that's out of reach stays short while another is rescued" with scenarios {
  first = moves_of([(0, 1, 7), (1, 1, 2), (2, 0, 2), (3, 0, 2)])
  rescue = moves_of([(1, 3, 2), (3, 3, 1), (3, 0, 1)])
  play(() => check_auction(first, rescue, credits: scarce_credits))
}
