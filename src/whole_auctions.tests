// Plays made-up auctions against the real server, and checks them against the spec's own
// arithmetic. This shares no code with the ledger.
import server/scenarios
import ./board { Board }
import ./main { play }
import ./quarter { Quarter, opened }
import ./rounds
import ./state { Round }

// Amounts go up in steps of 35 MB, so that lots are often covered and seldom divide evenly.
data Move { is_red: Bool, lot: Place, steps: Steps }
type Place = Int where 0 <= it < 4
type Steps = Int where 0 <= it <= 9
type Moves = List<Move> where it.size <= 12

const volumes: [Int] = [600, 300, 200, 100]
const credits: [Int] = [500, 300]
const team_names: [Str] = ["Red", "Blue"]

// Each team's pledge on each lot.
type Grid = List<List<Int>>

fn total_on(grid: Grid, lot: Int) -> Int { grid.sum(row => row[lot]) }

// Sends each move, checks that it's refused just when it should be, and closes the round.
fn play_round(q: Quarter, round: Round, moves: [Move], budgets: [Int], is_kept: [Bool]) -> Grid {
  var grid = List.filled(2, List.filled(4, 0))
  for move in moves {
    (team, amount) = (if move.is_red { 0 } else { 1 }, move.steps * 35)
    was = grid[team][move.lot]
    call = q.pledge(round, move.lot + 1, amount, was: was)
    reply = if move.is_red { q.ann.post_call(call) } else { q.bo.post_call(call) }
    is_allowed = not is_kept[move.lot] and grid[team].sum() - was + amount <= budgets[team]
    expect reply.status() == if is_allowed { 200 } else { 400 }
    if is_allowed { grid[team][move.lot] = amount }
  }

  q.admin.send(Server.rounds.close(q.id, round))
  grid
}

fn charge(shown: Board, team: Int, lot: Int) -> Int {
  shown.standings[lot].backers.first_where(it => it.team == team_names[team])?.charged else 0
}

fn check_charges(shown: Board, pledged: Grid) {
  for lot, volume in volumes {
    total = total_on(pledged, lot)
    expect (shown.standings[lot].verdict is :short) == (total < volume)
    expect shown.standings[lot].shortfall == max(0, volume - total)
    expect charge(shown, 0, lot) + charge(shown, 1, lot) == if total < volume { 0 } else { volume }
    for team in 0..2 {
      exact = if total < volume { 0.0 } else { F64(volume * pledged[team][lot]) / F64(total) }
      expect (F64(charge(shown, team, lot)) - exact).abs() < 1.0
    }
  }
}

test "any two rounds of pledges settle as the spec says" (first: Moves, rescue: Moves)
    with scenarios {
  set_time_limit(3m)
  play(() => {
    q = opened()
    var pledged = play_round(q, :first, first, credits, [false; 4])
    halfway = q.bo.send(Server.board.of(q.id))
    check_charges(halfway, pledged)

    is_kept = List.filled_by(4, lot => total_on(pledged, lot) >= volumes[lot])
    var budgets: List<Int> = credits
    for team in 0..2 {
      for lot in 0..4 {
        budgets[team] -= if is_kept[lot] { charge(halfway, team, lot) } else { pledged[team][lot] }
      }
    }

    added = play_round(q, :rescue, rescue, budgets, is_kept)
    for team in 0..2 {
      for lot in 0..4 { pledged[team][lot] += added[team][lot] }
    }

    result_board = q.bo.send(Server.board.of(q.id))
    check_charges(result_board, pledged)
    expect result_board.accounts.all(account => account.charged <= account.credit)
    expect result_board.accounts.sum(account => account.charged) == result_board.summary.volume_kept
  })
}
