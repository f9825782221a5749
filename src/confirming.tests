// Each member confirms her team's list before she pledges, since those people see her pledges.
import server/scenarios
import ./main { play }
import ./two_lots { just_opened }

with scenarios

test "Ann can't pledge until she has confirmed who will see it" {
  play(() => {
    (q, _) = just_opened()
    expect q.ann.send(q.pledge(:first, 2, 77)) fails e
      and e.message == "Confirm your team's list before you pledge."
  })
}
