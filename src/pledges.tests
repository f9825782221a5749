import tasks
import server/scenarios { anonymous, kill, start, wait }
import ./main { play }
import ./quarter { Lag, opened, prepared }
import ./teams
import ./users { invited, seated }

with scenarios

test "a team can commit all of its credit and no more, and can take a pledge back" {
  play(() => {
    q = opened()
    _ = q.ann.send(q.pledge(:first, 1, 400))
    expect q.ann.send(q.pledge(:first, 2, 101)) fails e
      and e.message == "Your team has only 100 MB left for this lot."
    _ = q.ann.send(q.pledge(:first, 2, 100))
    expect q.wallet(q.ann).free == 0

    _ = q.ann.send(q.pledge(:first, 2, 0, was: 100))
    _ = q.ann.send(q.pledge(:first, 1, 500, was: 400))
    expect q.wallet(q.ann).pledges == [OwnPledge { lot_number: 1, amount: 500, author: "ann" }]
    expect q.wallet(q.bo).pledges.is_empty() and q.wallet(q.bo).free == 300
  })
}

test "four colleagues pledge 200 MB at once from 500, and exactly two succeed" (lags: [Lag; 4]) {
  play(() => {
    q = prepared()
    colleagues = ["cy", "di", "ed", "flo"].map(name => seated(q.admin, name, q.red))
    q.open(colleagues)
    simulate(only: [], () => {
      replies = tasks.map_index(4, i => {
        wait(1ms * lags[i])
        colleagues[i].post_call(q.pledge(:first, i + 1, 200))
      })

      expect replies.count(reply => reply.status() == 200) == 2
      expect replies.count(reply => reply.contains("only 100 MB left")) == 2
      expect q.wallet(q.ann).sealed == 400
    })
  })
}

test "a pledge doesn't replace a colleague's that its maker hasn't seen" {
  play(() => {
    (q, (cy, cy_id)) = (opened(), invited("cy"))
    q.ann.send(Server.teams.seat(q.red, cy_id))
    q.confirm([copy cy])
    _ = q.ann.send(q.pledge(:first, 1, 400))
    expect cy.send(q.pledge(:first, 1, 50)) fails e and e.code == "changed_elsewhere"
    _ = cy.send(q.pledge(:first, 1, 50, was: 400))
    expect q.wallet(q.ann).pledges == [OwnPledge { lot_number: 1, amount: 50, author: "cy" }]
  })
}

test "a pledge needs a team with credit, a round that's open and a real lot" {
  play(() => {
    q = prepared()
    cy = seated(q.admin, "cy", q.admin.send(Server.teams.add("Penniless")))
    pledging = q.pledge(:first, 1, 10)
    expect q.ann.send(pledging) fails e and e.message == "That round hasn't opened yet."

    q.open([copy q.ann])
    expect anonymous().send(pledging) fails e and e.kind is :signed_out
    expect q.admin.send(pledging) fails e and e.message == "You have to be on a team to pledge."
    expect cy.send(pledging) fails e and e.message == "Your team has no credit in this auction."
    expect q.ann.send(q.pledge(:rescue, 1, 10)) fails e
      and e.message == "That round hasn't opened yet."
    expect q.ann.send(q.pledge(:first, each(0, 5), 10)) fails e
      and e.message == "There's no such lot."
  })
}

test "a pledge is saved once, even if the server crashes or its disk fails" {
  play(() => {
    q = opened()
    same_call = q.ann.with_header("idempotency-key", "first-pledge")
    _ = simulate(() => same_call.post_call(q.pledge(:first, 1, 400)))
    _ = same_call.send(q.pledge(:first, 1, 400))
    kill()
    start([])
    expect q.wallet(q.ann).sealed == 400
  })
}
