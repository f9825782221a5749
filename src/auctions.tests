import test_tabs { css }
import server/scenarios { anonymous, wait }
import ./main { play }
import ./quarter { prepared }
import ./users { joined, signed_in }

with scenarios

test "an organizer starts auctions, and deletes one that hasn't opened" with test_tabs {
  play(() => {
    admin = signed_in("admin")
    tab = admin.open_tab("/")
    expect tab.is_visible("No auction has been set up yet.")
    for title in ["Q1", "Q2"] {
      tab.type("Title", title)
      tab.click("New auction")
      tab.visit("/")
    }

    expect tab.texts(css(".auctions h2")) == ["Q2", "Q1"]
    tab.click("Delete Q2")
    tab.click("Delete")
    expect tab.texts(css(".auctions h2")) == ["Q1"]
  })
}

test "a member sees the auctions but can't add or delete one, and a visitor sees none"
    with test_tabs {
  play(() => {
    (id, ann) = (signed_in("admin").send(Server.auctions.create("Q1")), joined("ann"))
    tab = ann.open_tab("/")
    expect tab.is_visible("Q1")
      and not tab.is_visible("New auction")
      and not tab.is_visible("Delete Q1")
    expect ann.send(Server.auctions.create("Mine")) fails e and e.kind is :forbidden
    expect ann.send(Server.auctions.delete(id)) fails e and e.kind is :forbidden
    expect anonymous().send(Server.auctions.list()) fails e and e.kind is :signed_out
  })
}

test "the list follows an auction from stage to stage" with test_tabs {
  play(() => {
    q = prepared()
    tab = q.ann.open_tab("/")
    expect tab.texts(css(".auctions .badge")) == ["Being prepared"]
    q.open(length: 10m)
    for (time_passed, stage) in [
      (1m, "Sealed round open"),
      (10m, "Rescue round open"),
      (1h, "Settled"),
    ] {
      wait(time_passed)
      expect tab.texts(css(".auctions .badge")) == [stage]
    }
  })
}

test "a deadline that's under three days away is given in hours, which keep up with the clock"
    with test_tabs {
  (left, at_first, later) = each(
    (72h + 1m, "in 3 days", "in 71 hours"),
    (48h + 1m, "in 48 hours", "in 47 hours"),
    (24h + 1m, "in 24 hours", "in 23 hours"),
  )

  play(() => {
    q = prepared()
    q.open(length: left)
    (list, round) = (q.ann.open_tab("/"), q.ann.open_tab(q.address()))
    for words in [at_first, later] {
      expect list.has_text(css(".auctions"), "Closes {words}")
      expect round.texts(css(".round h2")).map(it => it.lower_ascii()) == ["closes {words}"]
      wait(61s)
    }
  })
}
