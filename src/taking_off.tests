// A member may take a teammate off, even during a round.
import server/scenarios
import ./main { play }
import ./pledges
import ./teams
import ./two_lots { just_opened }

with scenarios

test "Ann takes Sam off, and he can't see or change her pledge" {
  play(() => {
    (q, others) = just_opened()
    q.ann.send(Server.teams.unseat(q.red, others.sam_id))
    _ = q.ann.send(q.pledge(:first, 2, 77))
    expect others.sam.send(Server.pledges.wallet(q.id)) is none
    expect others.sam.send(q.pledge(:first, 2, 0, was: 77)) fails e and e.kind is :forbidden
    expect q.wallet(q.ann).sealed == 77
  })
}
