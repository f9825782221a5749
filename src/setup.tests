import test_tabs { css }
import server/scenarios
import ./auctions
import ./main { play }
import ./quarter { saving }
import ./teams
import ./users { joined, signed_in }

with scenarios

test "an organizer sees the lots as she pastes, and saves them" with test_tabs {
  play(() => {
    admin = signed_in("admin")
    tab = admin.open_tab("/auctions/{admin.send(Server.auctions.create("Q1"))}")
    tab.type("Sample lines", "40 MB miss 1\n1.5 GB GET /up 200\n60 MB miss 22")
    expect tab.texts(css(".preview .pattern")) == ["GET /up #", "miss #"]
    expect tab.is_visible("3 lines in 2 lots, 1,600 MB a day") and tab.is_visible("Not saved yet")

    tab.click("Save lots")
    tab.click("Save lots")
    expect not tab.is_visible("Not saved yet")
    tab.visit("/")
    expect tab.is_visible("2 lots · 1,600 MB a day, with room for 0 MB")
  })
}

test "an organizer is asked before a link or a reload loses her unsaved lines" with test_tabs {
  play(() => {
    admin = signed_in("admin")
    tab = admin.open_tab("/auctions/{admin.send(Server.auctions.create("Q1"))}")
    tab.type("Sample lines", "40 MB miss 1")

    // A tab says no to the page's question, and yes to the browser's.
    tab.click("Manage teams")
    expect tab.value("Sample lines") == "40 MB miss 1"
    tab.reload()
    expect tab.browser_messages() == ["Leave without saving the sample lines?", "Leave site?"]

    tab.type("Sample lines", "40 MB miss 1")
    tab.click("Save lots")
    tab.click("Manage teams")
    expect tab.address() == "/teams"
  })
}

test "a line with no volume is pointed out, and nothing is saved" with test_tabs {
  play(() => {
    admin = signed_in("admin")
    tab = admin.open_tab("/auctions/{admin.send(Server.auctions.create("Q1"))}")
    tab.type("Sample lines", "40 MB miss 1\nGET /up 200")
    expect tab.texts(css(".problems p"))
      == ["Line 2 doesn't begin with a daily volume, such as 250 MB or 1.5 GB."]
    tab.click("Save lots")
    expect admin.send(Server.auctions.list())[0].lot_count == 0
  })
}

test "the preview names the first five lines that can't be read, and counts the rest"
    with test_tabs {
  play(() => {
    admin = signed_in("admin")
    tab = admin.open_tab("/auctions/{admin.send(Server.auctions.create("Q1"))}")
    tab.type("Sample lines", "GET /up\n".repeat(7))
    expect tab.texts(css(".problems p")).map(it => Text(it.cut_text(" doesn't").0))
      == ["Line 1", "Line 2", "Line 3", "Line 4", "Line 5", "And 2 more."]
  })
}

test "a paste with a volume for another period isn't saved" {
  play(() => {
    admin = signed_in("admin")
    id = admin.send(Server.auctions.create("Q1"))
    expect admin.send(saving(admin, id, "5 GB per hour: queue full 1\n1 MB up")) fails e
      and e.message.starts_with("Line 1 has a volume for another period")
    expect admin.send(Server.setup.current(id)).source.paste == ""
  })
}

test "the sample lines can be used as they are" with test_tabs {
  play(() => {
    admin = signed_in("admin")
    tab = admin.open_tab("/auctions/{admin.send(Server.auctions.create("Q1"))}")
    tab.click("Use sample lines")
    tab.click("Save lots")
    expect tab.is_visible("25 lines in 19 lots, 52,000 MB a day")
    expect admin.send(Server.auctions.list())[0].lot_count == 19
  })
}

test "a paste can't replace one that its writer hasn't seen, or come from a member" {
  play(() => {
    admin = signed_in("admin")
    id = admin.send(Server.auctions.create("Q1"))
    pasting = saving(admin, id, "1 MB late")
    expect joined("ann").send(pasting) fails e and e.kind is :forbidden
    _ = admin.send(saving(admin, id, "1 MB early"))
    expect admin.send(pasting) fails e and e.code == "changed_elsewhere"
  })
}

test "an organizer divides the storage, and can't give out more than there is" with test_tabs {
  play(() => {
    admin = signed_in("admin")
    for name in ["Red", "Blue", "Green"] { _ = admin.send(Server.teams.add(name)) }
    id = admin.send(Server.auctions.create("Q1"))
    tab = admin.open_tab("/auctions/{id}")
    tab.type("Storage, in MB a day", "1,000")
    tab.click("Split evenly")
    expect [tab.value("Red"), tab.value("Blue"), tab.value("Green")] == ["334", "333", "333"]

    tab.type("Blue", "400")
    expect tab.is_visible("67 MB more than the storage")
    tab.click("Save credit")
    expect tab.is_visible("The teams' credit is 67 MB more than the storage.")

    tab.type("Green", "0")
    tab.click("Save credit")
    expect tab.is_visible("266 MB left to give out") and not tab.is_visible("Not saved yet")
    saved = admin.send(Server.setup.current(id)).division
    expect saved.storage == 1000
      and saved.credits.map(credit => Int(credit.amount)) == [334, 400, 0]
  })
}

test "credit goes once to each real team, which then can't be removed" {
  play(() => {
    admin = signed_in("admin")
    (red, id) = (admin.send(Server.teams.add("Red")), admin.send(Server.auctions.create("Q1")))
    credits = [copy red, copy red, "made-up"].map(team_id => Credit { team_id, amount: 10 })
    seen = admin.send(Server.setup.current(id)).division
    _ = admin.send(Server.setup.save_division(id, Edit.of(seen, Division { storage: 50, credits })))
    expect admin.send(Server.setup.current(id)).division.credits
      == [Credit { team_id: red, amount: 10 }]
    expect admin.send(Server.teams.remove(red)) fails e
      and e.message == "That team has credit in Q1, so it has to stay."
  })
}
