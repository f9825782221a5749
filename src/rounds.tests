import calls { Edit }
import tasks
import test_tabs { css }
import time
import server/scenarios { TestClient, kill, start, wait }
import ./auctions
import ./main { play }
import ./people
import ./pledges
import ./quarter { Lag, opened, opened_with_sam, prepared, prepared_with, saving, settled }
import ./teams
import ./users { confirming, invited }

with scenarios

test "an organizer opens bidding, once her changes are saved" with test_tabs {
  play(() => {
    q = prepared()
    tab = q.admin.open_tab(q.address())
    expect tab.is_visible("Nobody is on Green yet, so nobody can pledge that credit.")
    tab.type("Green", "200")
    tab.click("Open bidding")
    expect tab.is_visible("Save your changes to the steps above first.")

    tab.click("Save credit")
    tab.click("Open bidding")
    tab.click("Open")
    expect tab.texts(css("[aria-current=step]")) == ["Sealed round"]
    expect q.ann.send(Server.auctions.list())[0].stage is :bidding(:first, closes_at)
      and closes_at == time.parse("2027-03-04T09:00:00Z")
  })
}

test "the organizer is warned of a team whose only member has been disabled" with test_tabs {
  play(() => {
    (q, (_, cy_id)) = (prepared(), invited("cy"))
    q.admin.send(Server.teams.seat(q.green, cy_id))
    q.admin.send(Server.people.set_disabled(cy_id, true))
    expect q.admin.open_tab(q.address()).texts(css(".alert")) == [
      "Everyone on Green is disabled, so nobody can pledge that credit. Nobody can be added once bidding opens.",
    ]
  })
}

test "the organizer is warned of a team just when nobody can pledge its credit" with test_tabs {
  set_time_limit(2m)
  play(() => {
    q = prepared()
    var members = List<TestClient>()
    for name in ["cy", "di"] {
      (member, id) = invited(name)
      if each(false, true) { q.admin.send(Server.teams.seat(q.green, id)) }
      if each(false, true) { q.admin.send(Server.people.set_disabled(id, true)) }
      members.push(member)
    }

    is_warned = q.admin.open_tab(q.address()).texts(css(".alert")).any(it => it.contains("Green"))
    q.open(length: 1h)
    for member in members {
      // They're disabled or teamless.
      _ = member.send(confirming(member, q.id)) catch _ { continue }
    }

    expect is_warned == members.all(it => it.post_call(q.pledge(:first, 1, 5)).status() != 200)
  })
}

test "bidding needs lots, credit, a deadline that's ahead, and an organizer" {
  play(() => {
    var q = prepared()
    tomorrow = Clock.now() + 24h
    expect q.ann.send(q.opening(tomorrow)) fails e and e.kind is :forbidden
    expect q.admin.send(q.opening(Clock.now() - 1s)) fails e
      and e.message == "That time has already passed."

    q.id = q.admin.send(Server.auctions.create("Empty"))
    expect q.admin.send(q.opening(tomorrow)) fails e and e.message.contains("Paste some lines")
    _ = q.admin.send(saving(q.admin, q.id, "1 MB ping"))
    expect q.admin.send(q.opening(tomorrow)) fails e and e.message.contains("some credit first")
  })
}

test "bidding isn't opened on lines that the organizer hasn't seen" {
  play(() => {
    q = prepared()
    opening = q.opening(Clock.now() + 1h)
    _ = q.admin.send(saving(q.admin, q.id, "1 MB ping"))
    expect q.admin.send(opening) fails e and e.code == "changed_elsewhere"
  })
}

test "an auction that has opened can't be changed, deleted or opened again" {
  play(() => {
    q = opened()
    saved = q.admin.send(Server.setup.current(q.id))
    for reply in [
      q.admin.post_call(saving(q.admin, q.id, "1 MB ping")),
      q.admin.post_call(Server.setup.save_division(q.id, Edit.of(saved.division, saved.division))),
      q.admin.post_call(Server.auctions.delete(q.id)),
      q.admin.post_call(q.opening(Clock.now() + 1h)),
    ] {
      expect reply.contains("Bidding has opened")
    }
  })
}

test "each round closes at its deadline, and a late pledge isn't carried into the next" {
  play(() => {
    q = opened()
    _ = q.ann.send(q.pledge(:first, 3, 150))
    wait(119m)
    expect q.stage() is :bidding(:first, _)
    wait(2m)
    expect q.stage() is :bidding(:rescue, _)
    expect q.bo.send(q.pledge(:first, 3, 50)) fails e
      and e.message.contains("That round has closed")

    _ = q.bo.send(q.pledge(:rescue, 3, 50))
    wait(1h)
    expect q.stage() is :settled(_) and q.board().summary.volume_kept == 200
    expect q.bo.send(q.pledge(:rescue, 4, 100)) fails e
      and e.message.contains("That round has closed")
  })
}

test "an outage over the deadline doesn't use up the rescue round" {
  play(() => {
    q = opened()
    kill()
    wait(24h)
    start([])
    wait(59m)
    expect q.stage() is :bidding(:rescue, _)
  })
}

test "the rescue round spends what came back, and only on lots that are short" {
  play(() => {
    q = opened()
    _ = (q.ann.send(q.pledge(:first, 2, 300)), q.ann.send(q.pledge(:first, 1, 200)))
    _ = q.bo.send(q.pledge(:first, 2, 100))
    q.close(:first)

    // Red pays three quarters of lot 2.
    expect q.wallet(q.ann)
      is pledges.Wallet { charged: 225, standing: 200, sealed: 0, free: 75, .. }
    expect q.ann.send(q.pledge(:rescue, 2, 1)) fails e and e.message == "Lot 2 is already kept."
    expect q.ann.send(q.pledge(:rescue, 1, 76)) fails e and e.message.contains("only 75 MB left")
    _ = q.ann.send(q.pledge(:rescue, 1, 75))
  })
}

test "a rescue round carries on after a restart, and settles on the pledges of both rounds" {
  play(() => {
    q = prepared_with("100 MB alpha\n80 MB beta", [200, 100, 0])
    q.open([copy q.ann, copy q.bo])
    _ = q.ann.send(q.pledge(:first, 1, 150))
    _ = (q.bo.send(q.pledge(:first, 1, 50)), q.bo.send(q.pledge(:first, 2, 30)))
    q.close(:first)
    _ = q.ann.send(q.pledge(:rescue, 2, 70))

    kill()
    start([])
    expect (q.wallet(q.ann).free, q.wallet(q.bo).free) == (55, 45)
    wait(2h)
    expect q.board().accounts.map(it => it.charged) == [131, 49]
  })
}

test "a kept lot's excess comes back, and can't be pledged on it again" {
  play(() => {
    (q, _) = opened_with_sam()
    q.confirm([copy q.ann, copy q.bo])
    for member in [q.ann, q.bo] { _ = member.send(q.pledge(:first, 2, 60)) }
    q.close(:first)
    expect q.ann.send(q.pledge(:rescue, 2, 60)) fails e and e.message == "Lot 2 is already kept."

    shown = q.board()
    expect shown.standings[1].verdict is :kept and q.wallet(q.ann).free == 100
    expect shown.accounts.map(it => (it.charged, it.excess)) == [(50, 10), (50, 10)]
  })
}

test "a rescue round that an earlier release opened has no least length" {
  auction = Auction { title: "Q1", stage: :bidding(:rescue, Moment.epoch() + 24h) }
  expect end_of_first_hour(auction) is none
}

test "if nothing is short, there's no rescue round" {
  play(() => {
    q = prepared()
    _ = q.admin.send(saving(q.admin, q.id, "10 MB ping"))
    q.open([copy q.ann], length: 1h)
    _ = q.ann.send(q.pledge(:first, 1, 10))
    q.close(:first)
    expect q.stage() is :settled(_)
  })
}

test "when two organizers close a round as a pledge arrives, it closes once, and counts the pledge or refuses it" (
  lags: [Lag; 3],
) {
  play(() => {
    (q, (olga, _)) = (opened(), invited("olga", :organizer))
    closing = Server.rounds.close(q.id, :first)
    expect q.ann.send(closing) fails e and e.kind is :forbidden
    simulate(only: [], () => {
      statuses = tasks.map_index(3, i => {
        wait(1ms * lags[i])
        match i {
          0 => q.ann.post_call(q.pledge(:first, 4, 100)).status()
          1 => q.admin.post_call(closing).status()
          else => olga.post_call(closing).status()
        }
      })

      expect statuses[1..].count(status => status < 300) == 1
      expect q.stage() is :bidding(:rescue, _)
      expect q.board().summary.volume_kept == if statuses[0] == 200 { 100 } else { 0 }
    })
  })
}

test "a pledge that arrives around the deadline is counted just if it was accepted" (lag: Lag) {
  play(() => {
    q = prepared()

    // The store's clock counts whole milliseconds, and the page's deadlines are whole minutes.
    closes_at = Moment.epoch() + Duration.from_ms(Clock.now().ms()) + 5s
    q.admin.send(q.opening(closes_at))
    q.confirm([copy q.ann])
    wait(closes_at - Clock.now() - 2ms + 1ms * lag)
    is_early = Clock.now() < closes_at
    reply = simulate(only: [], () => q.ann.post_call(q.pledge(:first, 4, 100)))
    expect (is_early and reply.status() == 200) or reply.contains("That round has closed")
    wait(2s)
    expect q.stage() is :bidding(:rescue, _)
    expect q.board().summary.volume_kept == if reply.status() == 200 { 100 } else { 0 }
  })
}

test "a crash while a round is closing loses no pledge, and closes no second round" {
  play(() => {
    q = opened()
    _ = (q.ann.send(q.pledge(:first, 3, 150)), q.bo.send(q.pledge(:first, 3, 50)))
    same_call = q.admin.with_header("idempotency-key", "closing")
    _ = simulate(() => same_call.post_call(Server.rounds.close(q.id, :first)))
    same_call.send(Server.rounds.close(q.id, :first))
    expect q.stage() is :bidding(:rescue, _) and q.board().summary.volume_kept == 200
    expect q.wallet(q.ann) is pledges.Wallet { charged: 150, sealed: 0, free: 350, .. }
  })
}

test "only an organizer moves a deadline, and not into the past" {
  play(() => {
    q = opened()
    :bidding(_, was) = q.stage() else panic("it has opened")
    later = Server.rounds.move_deadline(q.id, :first, Edit.of(was, was + 1h))
    expect q.ann.send(later) fails e and e.kind is :forbidden
    expect q.admin.send(Server.rounds.move_deadline(q.id, :first, Edit.of(was, was - 3h))) fails e
      and e.message == "That time has already passed."
    _ = q.admin.send(later)
    wait(150m)
    _ = q.ann.send(q.pledge(:first, 1, 5))
  })
}
