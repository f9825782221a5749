// Which lots are marked "Out of reach". quarter.tests has the auction, under "With Cy".
import test_tabs { BrowserTab, css }
import server/scenarios { becomes_true, kill, start, wait }
import ./board
import ./main { play }
import ./quarter { opened_with_cy, prepared_with_cy, seal_usual_pledges }
import ./screens { look_up }

with scenarios

// The numbers of the lots whose rows are marked, in any table.
fn marked(tab: BrowserTab) -> List<Text> {
  tab.texts(css("tr:has(.out-of-reach) .lot-number")).sorted()
}

test "in the first round, a lot is marked just if it needs more than the teams' credit"
    with test_tabs {
  play(() => {
    volume = each(900, 901)
    (q, _) = opened_with_cy(lot_1: volume)
    expect marked(q.ann.open_tab(q.address())).join(" ") == if volume == 901 { "1" } else { "" }
  })
}

test "a watcher sees a mark as the rescue round opens, but none on a lot that needs just the total"
    with test_tabs {
  play(() => {
    (q, _) = opened_with_cy()
    tab = q.admin.open_tab(q.address())
    seal_usual_pledges(q)
    wait(15s)
    expect marked(tab).is_empty()

    q.close(:first)
    expect becomes_true(15s, () => marked(tab) == ["1"])
    expect tab.texts(css(".shortfall")) == ["100", "360", "900"]
    expect look_up(tab, "health check 77").ends_with("900 MB a day | Out of reach")
    expect look_up(tab, "cache miss 77").ends_with("600 MB a day")
    tab.click("Details, lot 2")
    expect not tab.has_text(css("dialog"), "Out of reach")
    tab.click("Close")
    tab.click("Details, lot 1")
    expect tab.has_text(css("dialog"), "Out of reach")

    kill()
    start([])
    expect marked(q.admin.open_tab(q.address())) == ["1"]
  })
}

test "a lot that's 1 MB out of reach still takes a pledge, which comes back in full"
    with test_tabs {
  set_time_limit(2m)
  play(() => {
    (q, cy) = opened_with_cy(lot_2: 601)
    seal_usual_pledges(q)
    q.close(:first)
    tab = cy.open_tab(q.address())
    expect marked(tab) == ["1", "2"]
    expect look_up(tab, "cache miss 77")
      == "2 | cache miss # | 601 MB a day | Out of reach | Pledge on this lot"

    tab.click("Pledge on this lot")
    expect tab.texts(css("dialog .reach"))
      == ["Out of reach It needs 361 MB, which is more than all the teams have left."]
    tab.type(css("dialog input"), "10")
    tab.click("Seal pledge")
    expect q.wallet(cy).sealed == 10

    wait(2h)
    green = cy.send(Server.board.of(q.id)).accounts[2]
    expect (green.rescue, green.failed, green.charged) == (10, 10, 0)
  })
}

test "the pledge form says what a lot needs from the teams only if they have that much"
    with test_tabs {
  play(() => {
    (volume, hint) = each((600, "It needs 360 MB, from one team or several."), (601, ""))
    (q, cy) = opened_with_cy(lot_2: volume)
    seal_usual_pledges(q)
    q.close(:first)
    tab = cy.open_tab(q.address())
    tab.click("Pledge, lot 2")
    expect tab.texts(css("dialog .effect")).join("") == hint
    expect tab.has_text(css("dialog"), "Out of reach") == (volume == 601)
  })
}

test "a lot that needs just the total is saved if every team pledges all that it has left" {
  play(() => {
    (q, cy) = opened_with_cy()
    seal_usual_pledges(q)
    q.close(:first)
    accounts = cy.send(Server.board.of(q.id)).accounts
    for place, member in [copy q.ann, copy q.bo, copy cy] {
      _ = member.send(q.pledge(:rescue, 2, accounts[place].left))
    }

    wait(2h)
    expect cy.send(Server.board.of(q.id)).standings[1].verdict is :rescued
  })
}

test "credit that's spent on one lot puts another out of reach" with test_tabs {
  play(() => {
    (q, cy) = opened_with_cy()
    seal_usual_pledges(q)
    _ = cy.send(q.pledge(:first, 4, 100))
    q.close(:first)
    expect marked(cy.open_tab(q.address())) == ["1", "2"]
  })
}

test "no lot is marked before bidding opens, or in the manual" with test_tabs {
  set_time_limit(2m)
  play(() => {
    (q, _) = prepared_with_cy(lot_1: 901)
    tab = q.ann.open_tab(q.address())
    tab.click("Details, lot 1")
    expect tab.count(css(".out-of-reach")) == 0
    tab.click("Close")

    q.open()
    expect becomes_true(15s, () => marked(tab) == ["1"])

    wait(4h)
    expect look_up(tab, "health check 77").lower_ascii().ends_with("901 mb a day | remove")
    expect tab.count(css(".out-of-reach, .shares, .total-left")) == 0
  })
}
