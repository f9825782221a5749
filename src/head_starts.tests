import test_tabs { css }
import server/scenarios
import ./auctions
import ./board
import ./main { play }
import ./quarter { settled }
import ./users { joined, signed_in }

with scenarios

test "an organizer loads the sample quarter, which reuses a team that has the same name"
    with test_tabs {
  play(() => {
    admin = signed_in("admin")
    _ = admin.send(Server.teams.add("search"))
    tab = admin.open_tab("/")
    tab.click("Load a sample quarter")
    expect tab.is_visible("25 lines in 19 lots, 52,000 MB a day") and tab.value("search") == "6000"
    expect tab.is_visible("0 MB left to give out") and not tab.is_visible("Not saved yet")
    expect admin.send(Server.teams.roster()).teams.size == 4
  })
}

test "the next quarter can start from the last one's lots and credit, without its pledges"
    with test_tabs {
  play(() => {
    q = settled()
    tab = q.admin.open_tab("/")
    tab.type("Title", "Q2")
    tab.type("Start from", "A copy of Q1")
    tab.click("New auction")
    expect tab.texts(css("h1")).map(it => it.lower_ascii()) == ["q2"]
    expect tab.is_visible("5 lines in 4 lots, 1,200 MB a day") and tab.value("Blue") == "300"

    next = q.ann.send(Server.board.of(q.ann.send(Server.auctions.list())[0].id))
    expect next.summary.stage is :draft and next.standings.all(it => it.backers.is_empty())
  })
}

test "a member can't load the sample or repeat an auction" {
  play(() => {
    (id, ann) = (signed_in("admin").send(Server.auctions.create("Q1")), joined("ann"))
    expect ann.send(Server.head_starts.load_sample()) fails e and e.kind is :forbidden
    expect ann.send(Server.head_starts.repeat(id, "Q2")) fails e and e.kind is :forbidden
  })
}
