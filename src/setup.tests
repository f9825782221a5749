import test_tabs { css }
import server/scenarios
import ./account { joined, signed_in }
import ./main { play }
import ./auctions

with scenarios

test "an organizer sees the lots as she pastes, and saves them" with test_tabs {
  play(() => {
    admin = signed_in("admin")
    tab = admin.open_tab("/auctions/{admin.send(Server.auctions.create("Q1"))}")
    tab.type("Sample lines", "40 MB miss 1\n1.5 GB GET /up 200\n60 MB miss 22")
    expect tab.texts(css(".preview .pattern")) == ["GET /up #", "miss #"]
    expect tab.is_visible("3 lines in 2 lots, 1,600 MB a day") and tab.is_visible("Not saved yet")

    tab.click("Save lots")
    tab.click("Save lots")
    expect not tab.is_visible("Not saved yet")
    tab.visit("/")
    expect tab.is_visible("2 lots · 1,600 MB a day, with room for 0 MB")
  })
}

test "a line with no volume is pointed out, and nothing is saved" with test_tabs {
  play(() => {
    admin = signed_in("admin")
    tab = admin.open_tab("/auctions/{admin.send(Server.auctions.create("Q1"))}")
    tab.type("Sample lines", "40 MB miss 1\nGET /up 200")
    expect tab.texts(css(".problems p"))
      == ["Line 2 doesn't begin with a daily volume, such as 250 MB or 1.5 GB."]
    tab.click("Save lots")
    expect admin.send(Server.auctions.list())[0].lot_count == 0
  })
}

test "the sample lines can be used as they are" with test_tabs {
  play(() => {
    admin = signed_in("admin")
    tab = admin.open_tab("/auctions/{admin.send(Server.auctions.create("Q1"))}")
    tab.click("Use sample lines")
    tab.click("Save lots")
    expect tab.is_visible("25 lines in 19 lots, 52,000 MB a day")
    expect admin.send(Server.auctions.list())[0].lot_count == 19
  })
}

test "a paste can't replace one that its writer hasn't seen, or come from a member" {
  play(() => {
    admin = signed_in("admin")
    id = admin.send(Server.auctions.create("Q1"))
    pasting = Server.setup.save_lines(id, Edit.of("", "1 MB late"))
    expect joined("ann").send(pasting) fails e and e.kind is :forbidden
    _ = admin.send(Server.setup.save_lines(id, Edit.of("", "1 MB early")))
    expect admin.send(pasting) fails e and e.code == "changed_elsewhere"
  })
}
