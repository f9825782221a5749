// Three colleagues pledge at once while two organizers close the round. Each generated input runs
// in another order of the server's tasks, and some order of the calls has to explain every reply.
import concurrency_check { Call, Timing }
import tasks
import server/scenarios { TestClient }
import ./board
import ./main { play }
import ./quarter { Quarter, prepared }
import ./rounds
import ./users { invited, seated }

// Amounts go up in steps of 100 MB, so that two or three pledges use up Red's credit.
data Bid { lot: Place, steps: Steps }
type Place = Int where 0 <= it < 4
type Steps = Int where 0 <= it <= 4
type Bids = List<Bid> where 1 <= it.size <= 3

const credit = 500

type Step = pledge(lot: Int, was: Int, amount: Int) | close | read_board
type Answer = done | overtaken | too_much | too_late | revealed(List<Int>)

data Model { pledges: List<Int> = [0, 0, 0, 0], is_open: Bool = true }

fn Model.answer(edit self, step: Step) -> Answer {
  match step {
    :read_board => return :revealed(if @is_open { [0, 0, 0, 0] } else { @pledges })
    _ if not @is_open => return :too_late
    :close => @is_open = false
    :pledge(lot, was, amount) => {
      if @pledges[lot] != was { return :overtaken }
      if @pledges.sum() - was + amount > credit { return :too_much }
      @pledges[lot] = amount
    }
  }

  :done
}

fn server_answer(q: Quarter, caller: TestClient, step: Step) -> Answer {
  reply = match step {
    :pledge(lot, was, amount) => caller.post_call(q.pledge(:first, lot + 1, amount, was: was))
    :close => caller.post_call(Server.rounds.close(q.id, :first))
    :read_board => {
      shown = caller.send(Server.board.of(q.id)) catch e { panic("{e.message}") }
      return :revealed(shown.standings.map(it => it.backers.sum(backer => backer.pledged)))
    }
  }

  if reply.status() < 300 { return :done }
  if reply.contains("changed_elsewhere") { return :overtaken }
  if reply.contains("left for this lot") { return :too_much }
  expect reply.contains("That round has closed")
  :too_late
}

fn make_call(q: Quarter, caller: TestClient, step: Step) -> Call<Step, Answer> {
  concurrency_check.call(
    step,
    Timing { gaps: [0s, 0s, 1ms, 3ms] },
    it => server_answer(q, caller, it),
  )
}

// A colleague knows of their own pledges, and not of the others'.
fn make_bids(q: Quarter, colleague: TestClient, bids: [Bid]) -> List<Call<Step, Answer>> {
  var known = [0; 4], made = List<Call<Step, Answer>>()
  for bid in bids {
    call = make_call(q, colleague, :pledge(bid.lot, known[bid.lot], bid.steps * 100))
    if call.result is some(:done) { known[bid.lot] = bid.steps * 100 }
    made.push(call)
  }

  made
}

// Looking at the board first puts the closing somewhere among the pledges.
fn look_and_close(q: Quarter, organizer: TestClient, looks: Int) -> List<Call<Step, Answer>> {
  steps = List.filled(looks, Step.read_board) + [:close, :read_board]
  steps.map(step => make_call(q, organizer, step))
}

test "pledges and closings that overlap act as if they came one at a time" (
  bids: [Bids; 3],
  looks: [Steps; 2],
) with scenarios {
  set_time_limit(3m)
  play(() => {
    q = prepared()
    colleagues = [copy q.ann, seated(q.admin, "cy", q.red), seated(q.admin, "di", q.red)]
    organizers = [copy q.admin, invited("olga", :organizer).0]
    q.open(colleagues)

    history = concurrency_check.merge(tasks.map_index(5, i => {
      if i < 3 {
        make_bids(q, colleagues[i], bids[i])
      } else {
        look_and_close(q, organizers[i - 3], looks[i - 3])
      }
    }))

    expect concurrency_check.find_violation(Model {}, history, (edit model, call) => {
      call.result == model.answer(call.request)
    }) is none
  })
}
