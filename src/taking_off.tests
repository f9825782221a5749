// A member may take a teammate off, even during a round.
import server/scenarios
import ./main { play }
import ./people { id_of }
import ./pledges
import ./quarter { prepared }
import ./teams { seated }
import ./two_lots { just_opened }

with scenarios

test "Ann takes Sam off, and he can't see or change her pledge" {
  play(() => {
    (q, others) = just_opened()
    q.ann.send(Server.teams.unseat(q.red, others.sam_id))
    _ = q.ann.send(q.pledge(:first, 2, 77))
    expect others.sam.send(Server.pledges.wallet(q.id)) is none
    expect others.sam.send(q.pledge(:first, 2, 0, was: 77)) fails e and e.kind is :forbidden
    expect q.wallet(q.ann).sealed == 77
  })
}

test "a teammate can take someone off at any time, and an organizer while no round is open" {
  play(() => {
    q = prepared()
    (_, cy_id) = (seated(q.admin, "cy", q.red), id_of(q.admin, "cy"))
    actor_team = each(copy q.red, copy q.blue)
    (actor, actor_id) = (seated(q.admin, "di", actor_team), id_of(q.admin, "di"))
    (is_organizer, is_open, is_herself) = (each(false, true), each(false, true), each(false, true))
    if is_organizer { q.admin.send(Server.people.set_role(actor_id, :organizer)) }
    if is_open { q.admin.send(q.opening(Clock.now() + 1h)) }

    (team_id, id) = if is_herself { (actor_team, actor_id) } else { (q.red, cy_id) }
    is_allowed = (actor_team == q.red and not is_herself) or (is_organizer and not is_open)
    expect actor.post_call(Server.teams.unseat(team_id, id)).status()
      == if is_allowed { 200 } else { 403 }
    expect q.bo.send(Server.teams.roster()).unseated.any(it => it.id == id) == is_allowed
  })
}
