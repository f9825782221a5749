// What the bidding screen shows. quarter.tests has the lots and the teams.
import test_tabs { css }
import server/scenarios { becomes_true, wait }
import ./main { play }
import ./pledges
import ./quarter {
  opened, prepared, prepared_with, prepared_with_selectors, rescuing_with_selectors,
}
import ./screens { pledge, widths }
import ./teams
import ./users { invited }

with scenarios

test "before bidding opens, a member can read the lots but not pledge" with test_tabs {
  play(() => {
    q = prepared()
    tab = q.ann.open_tab(q.address())
    expect tab.texts(css(".lots .pattern"))
      == ["health check #", "cache miss #", "card # declined", "webhook # sent"]
    expect tab.texts(css(".lots .volume")) == ["600", "300", "200", "100"]
    expect tab.is_visible("Room for 1,000 MB of 1,200 MB a day")
    expect tab.texts(css(".holder, .credit"))
      == ["Red", "500 MB", "Blue", "300 MB", "Green", "100 MB"]
    expect widths(tab, ".shares li:nth-child(2) .bar") == [300, 200]
    tab.click("Details, lot 3")
    expect tab.has_text(css(".examples"), "card 4 declined") and not tab.is_visible("Seal pledge")
  })
}

test "a member pledges, is stopped at the team's credit, and withdraws" with test_tabs {
  play(() => {
    q = opened()
    tab = q.ann.open_tab(q.address())
    tab.click("Pledge, lot 1")
    expect tab.is_disabled("All it needs · 600")
    tab.click("A third · 200")
    expect tab.has_text(css(".effect"), "Other teams would have to add 400 MB.")
    tab.click("Seal pledge")
    expect tab.texts(css(".wallet dd")) == ["200 MB", "300 MB"]

    pledge(tab, "Pledge, lot 3", "301")
    expect tab.is_visible("That's 1 MB more than your team has left.")
    expect tab.is_visible("Your team has only 300 MB left for this lot.")
    tab.type(css("dialog input"), "250")
    tab.click("Seal pledge")
    expect tab.texts(css(".our-pledge")) == ["200", "–", "250", "–"]

    tab.click("Change, lot 1")
    expect tab.is_visible("You can pledge up to 250 MB.")
    tab.click("Withdraw")
    expect tab.texts(css(".our-pledge")) == ["–", "–", "250", "–"]
    expect tab.texts(css(".wallet dd")) == ["250 MB", "250 MB"]
  })
}

test "a pledge shows on a colleague's screen, and on nobody else's" with test_tabs {
  play(() => {
    (q, (cy, cy_id)) = (opened(), invited("cy"))
    q.ann.send(Server.teams.seat(q.red, cy_id))
    (colleague, rival, organizer) =
      (cy.open_tab(q.address()), q.bo.open_tab(q.address()), q.admin.open_tab(q.address()))
    before = (rival.screen(), organizer.screen())
    _ = q.ann.send(q.pledge(:first, 2, 123))
    expect becomes_true(15s, () => colleague.is_visible("123") and colleague.is_visible("by ann"))
    expect (rival.screen(), organizer.screen()) == before
  })
}

test "a pledge is made once, whatever the network does" with test_tabs {
  play(() => {
    q = opened()
    tab = q.ann.open_tab(q.address())
    tab.set_network(each(:lost_request(1), :lost_reply(1), :repeat(5s)))
    pledge(tab, "Pledge, lot 1", "200")
    wait(45s)
    expect tab.texts(css(".wallet dd")) == ["200 MB", "300 MB"]
      and not tab.is_visible("Seal pledge")
  })
}

test "a pledge that arrives just after the round closes is refused, and its maker is told"
    with test_tabs {
  play(() => {
    q = opened()
    tab = q.ann.open_tab(q.address())
    tab.set_network(:late_request(2s))
    pledge(tab, "Pledge, lot 1", "200")
    q.close(:first)
    expect becomes_true(10s, () => tab.has_text(css("body"), "That round has closed"))
    expect q.wallet(q.ann).free == 500
  })
}

test "the rescue round shows each shortfall, smallest first, and what a team has left"
    with test_tabs {
  play(() => {
    q = opened()
    _ = (q.ann.send(q.pledge(:first, 2, 300)), q.ann.send(q.pledge(:first, 3, 40)))
    _ = (q.bo.send(q.pledge(:first, 2, 100)), q.bo.send(q.pledge(:first, 3, 110)))
    q.close(:first)

    tab = q.ann.open_tab(q.address())
    expect tab.texts(css(".shortfall")) == ["50", "100", "600"]
    expect tab.texts(css(".payments div"))
      == ["Red pays 225, gets back 75", "Blue pays 75, gets back 25"]
    expect tab.texts(css(".backers")) == ["Blue 110 · Red 40", "No pledges", "No pledges"]
    tab.click("Pledge, lot 3")
    expect tab.is_visible("A third · 17")  // Rounded up, so that three of them cover it.
    tab.click("All it needs · 50")
    tab.click("Seal pledge")
    expect tab.texts(css(".wallet dd")) == ["225 MB", "40 MB", "50 MB", "185 MB"]
    expect widths(tab, ".wallet .gauge") == [225, 40, 50, 185]
    expect widths(tab, "tr:has([aria-label='Change, lot 3']) .gauge") == [150, 50, 0]
  })
}

test "the organizer sees who has finished, and closes the round on everyone's screen"
    with test_tabs {
  play(() => {
    q = opened()
    (member, organizer) = (q.ann.open_tab(q.address()), q.admin.open_tab(q.address()))
    expect not member.is_visible("Close round") and not member.is_visible("Move deadline")
    expect q.admin.send(Server.pledges.set_finished(q.id, :first, true)) fails e
      and e.kind is :forbidden
    member.click("Tell everyone that we've finished")
    expect becomes_true(
      15s,
      () => organizer.texts(css(".finished li")) == ["Red has finished", "Blue", "Green"],
    )

    expect organizer.is_visible("1 of 3 teams finished")
    organizer.click("Close round")
    expect organizer.has_text(css("dialog"), "Not finished yet: Blue and Green.")
    organizer.click("Close it")
    expect becomes_true(15s, () => member.is_visible("Lots that fell short"))
    expect member.texts(css(".finished li")) == ["Red", "Blue", "Green"]
    expect not member.is_checked("Tell everyone that we've finished")
  })
}

test "a team that has finished can still keep a lot, and the rescue round is then the last"
    with test_tabs {
  play(() => {
    q = opened()
    (member, organizer) = (q.ann.open_tab(q.address()), q.admin.open_tab(q.address()))
    member.click("Tell everyone that we've finished")
    member.click("Pledge, lot 4")
    member.type(css("dialog input"), "100")
    expect member.texts(css(".effect"))
      == ["This keeps the lot, whatever the other teams do. Any excess comes back in proportion."]
    member.click("Seal pledge")
    expect q.wallet(q.ann).sealed == 100
    expect member.texts(css(".finished li")) == ["Red has finished", "Blue", "Green"]

    q.close(:first)
    expect becomes_true(15s, () => organizer.texts(css("[aria-current=step]")) == ["Rescue round"])
    organizer.click("Close round")
    expect organizer.texts(css("dialog p"))
      .any(it => it.ends_with("Everyone's pledges are revealed, and the result is final."))
  })
}

test "the organizer moves the deadline, but not into the past" with test_tabs {
  play(() => {
    q = opened()
    tab = q.admin.open_tab(q.address())
    tab.click("Move deadline")
    tab.type("This round closes", "2027-02-01T12:00")
    tab.click("Save")
    expect tab.is_visible("That time has already passed.")
    tab.type("This round closes", "2027-03-05T12:00")
    tab.click("Save")
    expect tab.has_text(css(".round"), "Mar 5, 2027") and tab.has_text(css(".round"), "in 4 days")
  })
}

test "a question about closing the first round can't close the rescue round" with test_tabs {
  play(() => {
    q = opened()
    tab = q.admin.open_tab(q.address())
    tab.click("Close round")
    q.close(:first)
    expect becomes_true(15s, () => tab.has_text(css("body"), "Lots that fell short"))
    if tab.is_visible("Close it") { tab.click("Close it") }
    expect q.stage() is :bidding(:rescue, _)
  })
}

test "of two colleagues with the same lot open, the second is asked before replacing the first's pledge"
    with test_tabs {
  play(() => {
    (q, (cy, cy_id)) = (opened(), invited("cy"))
    q.ann.send(Server.teams.seat(q.red, cy_id))
    q.confirm([copy cy])
    (anns, cys) = (q.ann.open_tab(q.address()), cy.open_tab(q.address()))
    cys.click("Pledge, lot 1")
    cys.type(css("dialog input"), "50")
    pledge(anns, "Pledge, lot 1", "400")
    cys.click("Seal pledge")
    expect cys.has_text(css("dialog"), "while you were editing") and q.wallet(q.ann).sealed == 400

    cys.click("Keep mine")
    cys.click("Seal pledge")
    expect q.wallet(q.ann).sealed == 50
  })
}

test "a selector's lot is shown with its name and match, and any lot with its exceptions"
    with test_tabs {
  play(() => {
    q = rescuing_with_selectors()
    tab = q.ann.open_tab(q.address())
    expect tab.texts(css(".lots .selector-name, .lots .pattern, .lots .except"))
      == ["Cron", "* cron job done", "GET /cart # #", "except 3", "GET /pay # #", "except 3"]
    expect tab.texts(css(".parts td.log-line")) == ["Server errors GET * 5?? *"]
    tab.click("Pledge, lot 4")
    expect tab.has_text(css("dialog"), "Cron * cron job done")
    tab.click("Cancel")
    tab.click("Pledge, lot 1")
    expect tab.has_text(css("dialog"), "GET /pay # # except 3")
  })
}

test "a match is shown as it's written, and its lot can be searched for by name" with test_tabs {
  play(() => {
    q = prepared_with("5 MB a 1\n7 MB a <x>", [100, 100, 0], [("Tags", "a <*>")])
    tab = q.ann.open_tab(q.address())
    expect tab.texts(css(".lots .pattern")) == ["a <*>", "a #"]
    tab.type(css("input[type=search]"), "tags")
    expect becomes_true(2s, () => tab.texts(css(".lots .pattern")) == ["a <*>"])
  })
}

test "the lots are searched by pattern, name and section, and not by examples or exceptions"
    with test_tabs {
  play(() => {
    q = prepared_with_selectors()
    tab = q.ann.open_tab(q.address())
    for (words, numbers) in [
      ("cart", "2"), ("errors", "3"), ("jan", ""), ("jobs", "4"), ("3", "3"),
    ] {
      tab.type(css("input[type=search]"), words)
      expect becomes_true(2s, () => tab.texts(css(".lots .lot-number")).join(" ") == numbers)
    }
  })
}

test "the lots are sorted by their patterns and matches, and not by their names" with test_tabs {
  play(() => {
    q = prepared_with("9 MB b\n8 MB c\n7 MB a", [100, 100, 0], [("Z", "a"), ("Y", "c")])
    tab = (if each(false, true) { q.ann } else { q.admin }).open_tab(q.address())
    tab.click(css("th button", text: "Log line"))
    expect tab.texts(css("td .pattern")) == ["a", "b", "c"]
  })
}

test "the rescue round shows what a team has standing on a lot, apart from its new pledge"
    with test_tabs {
  play(() => {
    q = rescuing_with_selectors()
    (tab, cell) = (q.ann.open_tab(q.address()), "tr:has([aria-label$=', lot 4'])")
    expect tab.texts(css("{cell} :is(.our-standing, .our-pledge)")) == ["50 MB standing"]
    expect tab.texts(css(".our-standing, .our-pledge")) == ["50 MB standing", "–", "–"]
    tab.click("Pledge, lot 4")
    expect tab.has_text(css("dialog"), "50 MB standing") and tab.value(css("dialog input")) == "0"
    tab.type(css("dialog input"), "20")
    tab.click("Seal pledge")
    expect tab.texts(css("{cell} :is(.our-standing, .our-pledge)")) == ["50 MB standing", "20"]
    expect q.bo.open_tab(q.address()).texts(css(".our-standing, .our-pledge")) == ["–", "–", "–"]
  })
}
