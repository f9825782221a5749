import calls { Edit }
import test_tabs { css }
import time
import server/scenarios
import ./main { play }
import ./people { invited }
import ./quarter { opened, prepared }
import ./auctions
import ./teams

with scenarios

test "an organizer opens bidding, once her changes are saved" with test_tabs {
  play(() => {
    q = prepared()
    tab = q.admin.open_tab(q.address())
    expect tab.is_visible("Nobody is on Green yet, so nobody can pledge that credit.")
    tab.type("Green", "200")
    tab.click("Open bidding")
    expect tab.is_visible("Save your changes to the steps above first.")

    tab.click("Save credit")
    tab.click("Open bidding")
    tab.click("Open")
    expect tab.texts(css("[aria-current=step]")) == ["Sealed round"]
    expect q.ann.send(Server.auctions.list())[0].stage is :bidding(:first, closes_at)
      and closes_at == time.parse("2027-03-04T09:00:00Z")
  })
}

test "bidding needs lots, credit, a deadline that's ahead, and an organizer" {
  play(() => {
    var q = prepared()
    tomorrow = Clock.now() + 24h
    expect q.ann.send(q.opening(tomorrow)) fails e and e.kind is :forbidden
    expect q.admin.send(q.opening(Clock.now() - 1s)) fails e
      and e.message == "That time has already passed."

    q.id = q.admin.send(Server.auctions.create("Empty"))
    expect q.admin.send(q.opening(tomorrow)) fails e and e.message.contains("Paste some lines")
    _ = q.admin.send(Server.setup.save_lines(q.id, Edit.of("", "1 MB ping")))
    expect q.admin.send(q.opening(tomorrow)) fails e and e.message.contains("some credit first")
  })
}

test "bidding isn't opened on lines that the organizer hasn't seen" {
  play(() => {
    q = prepared()
    (opening, saved) = (q.opening(Clock.now() + 1h), q.admin.send(Server.setup.current(q.id)))
    _ = q.admin.send(Server.setup.save_lines(q.id, Edit.of(saved.paste, "1 MB ping")))
    expect q.admin.send(opening) fails e and e.code == "changed_elsewhere"
  })
}

test "an auction that has opened can't be changed, deleted or opened again" {
  play(() => {
    q = opened()
    saved = q.admin.send(Server.setup.current(q.id))
    for reply in [
      q.admin.post_call(Server.setup.save_lines(q.id, Edit.of(saved.paste, "1 MB ping"))),
      q.admin.post_call(Server.setup.save_division(q.id, Edit.of(saved.division, saved.division))),
      q.admin.post_call(Server.auctions.delete(q.id)),
      q.admin.post_call(q.opening(Clock.now() + 1h)),
    ] {
      expect reply.contains("Bidding has opened")
    }
  })
}

test "during a round, an organizer can't get anyone into a team that has members" with test_tabs {
  play(() => {
    (q, (_, cy_id), (_, di_id)) = (opened(), invited("cy"), invited("di"))
    tab = q.admin.open_tab("/teams")
    expect tab.is_visible("Add to Green") and not tab.is_visible("Add to Red")
    expect not tab.is_visible("Take ann off Red")

    ann_id = copy q.admin.send(Server.teams.roster()).teams[0].members[0].id
    expect q.admin.send(Server.teams.seat(q.red, cy_id)) fails e and e.kind is :forbidden
    expect q.admin.send(Server.teams.unseat(q.red, ann_id)) fails e
      and e.message == "Nobody can leave a team while a round is open."
    q.ann.send(Server.teams.seat(q.red, cy_id))
    q.admin.send(Server.teams.seat(q.green, di_id))
  })
}
