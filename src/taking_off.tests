// A member may take a teammate off, even during a round.
import tasks
import test_tabs { css }
import server/scenarios
import server/scenarios { becomes_true, kill, start, wait }
import ./main { play }
import ./people
import ./pledges
import ./quarter { Lag, opened_with_sam, prepared }
import ./teams
import ./users { id_of, seated }

with scenarios

test "Ann takes Sam off, and he can't see or change her pledge" {
  play(() => {
    (q, others) = opened_with_sam()
    q.ann.send(Server.teams.unseat(q.red, others.sam_id))
    q.confirm([copy q.ann])
    _ = q.ann.send(q.pledge(:first, 2, 77))
    expect others.sam.send(Server.pledges.wallet(q.id)) is none
    expect others.sam.send(q.pledge(:first, 2, 0, was: 77)) fails e and e.kind is :forbidden
    expect q.wallet(q.ann).sealed == 77
  })
}

test "a teammate can take someone off at any time, and an organizer while no round is open" {
  play(() => {
    q = prepared()
    (_, cy_id) = (seated(q.admin, "cy", q.red), id_of(q.admin, "cy"))
    actor_team = each(copy q.red, copy q.blue)
    (actor, actor_id) = (seated(q.admin, "di", actor_team), id_of(q.admin, "di"))
    (is_organizer, is_open, is_herself) = (each(false, true), each(false, true), each(false, true))
    if is_organizer { q.admin.send(Server.people.set_role(actor_id, :organizer)) }
    if is_open { q.open(length: 1h) }

    (team_id, id) = if is_herself { (actor_team, actor_id) } else { (q.red, cy_id) }
    is_allowed = (actor_team == q.red and not is_herself) or (is_organizer and not is_open)
    expect actor.post_call(Server.teams.unseat(team_id, id)).status()
      == if is_allowed { 200 } else { 403 }
    expect q.bo.send(Server.teams.roster()).unseated.any(it => it.id == id) == is_allowed
  })
}

test "Sam can join no other team in either round, and can once the auction is settled" {
  play(() => {
    (q, others) = opened_with_sam()
    q.ann.send(Server.teams.unseat(q.red, others.sam_id))
    for _ in 0..2 {
      expect q.admin.send(Server.teams.seat(q.red, others.sam_id)) fails e and e.kind is :forbidden
      for (adder, team_id) in [(copy q.bo, copy q.blue), (copy q.admin, copy q.green)] {
        expect adder.send(Server.teams.seat(team_id, others.sam_id)) fails e
          and e.message.starts_with("That person was taken off Red during a round")
      }

      kill()
      start([])
      wait(13h)
    }

    q.bo.send(Server.teams.seat(q.blue, others.sam_id))
  })
}

test "someone who was taken off is held until the last auction is settled, and not in a later one" {
  play(() => {
    (q, others) = opened_with_sam()
    next = q.repeated()
    q.ann.send(Server.teams.unseat(q.red, others.sam_id))
    is_overlapping = each(false, true)
    if is_overlapping { next.open(length: 48h) }
    wait(26h)
    if not is_overlapping { next.open(length: 48h) }
    expect q.bo.post_call(Server.teams.seat(q.blue, others.sam_id)).status()
      == if is_overlapping { 400 } else { 200 }
  })
}

test "when Ann and Sam take each other off at once, one is left, with the team's pledges" (
  lags: [Lag; 2],
) {
  play(() => {
    (q, others) = opened_with_sam()
    q.confirm([copy others.sam])
    _ = others.sam.send(q.pledge(:first, 1, 40))
    expect q.ann.send(Server.teams.unseat(q.red, others.ann_id)) fails e
      and e.message == "You can't take yourself off your team."
    for outsider in [q.bo, q.admin] {
      expect outsider.send(Server.teams.unseat(q.red, others.sam_id)) fails e
        and e.kind is :forbidden
    }

    (members, rival_ids) = ([copy q.ann, copy others.sam], [copy others.sam_id, copy others.ann_id])
    simulate(only: [], () => {
      statuses = tasks.map_index(2, i => {
        wait(1ms * lags[i])
        members[i].post_call(Server.teams.unseat(q.red, rival_ids[i])).status()
      })

      expect statuses.sorted() == [200, 403]
      left = statuses.find(200) else panic("one succeeded")
      expect q.wallet(members[left]) is pledges.Wallet { sealed: 40, free: 110, .. }
      expect members[1 - left].send(Server.pledges.wallet(q.id)) is none
      members[left].send(Server.teams.seat(q.red, rival_ids[left]))
      expect q.wallet(members[1 - left]).sealed == 40
    })
  })
}

test "Ann takes Sam off on the Teams screen, and the pledges leave his" with test_tabs {
  play(() => {
    (q, others) = opened_with_sam()
    q.confirm([copy q.ann])
    _ = q.ann.send(q.pledge(:first, 2, 77))
    (anns, sams) = (q.ann.open_tab("/teams"), others.sam.open_tab(q.address()))
    expect sams.is_visible("77") and anns.count(css(".members button")) == 1
    anns.click("Take sam off Red")
    expect anns.texts(css(".team .name")) == ["ann", "bo"]
    expect becomes_true(15s, () => not sams.screen().contains("77"))
  })
}
