// What the teams have left. quarter.tests has the auction, under "With Cy".
import test_tabs { BrowserTab, css }
import server/scenarios { becomes_true, kill, start, wait }
import ./main { play }
import ./quarter { opened_with_cy, prepared, prepared_with_cy, seal_usual_pledges }
import ./screens { widths }

with scenarios

fn figures(tab: BrowserTab) -> List<Text> { tab.texts(css(".credit, .total-left strong")) }

const untouched: List<Text> = [
  "500 of 500 MB left",
  "300 of 300 MB left",
  "100 of 100 MB left",
  "The teams have 900 MB left in all.",
]

const after_usual_pledges: List<Text> = [
  "135 of 500 MB left",
  "125 of 300 MB left",
  "100 of 100 MB left",
  "The teams have 360 MB left in all.",
]

test "the bars give just the credit until bidding opens, and then all of it is left"
    with test_tabs {
  play(() => {
    (q, _) = prepared_with_cy()
    tab = q.ann.open_tab(q.address())
    expect figures(tab) == ["500 MB", "300 MB", "100 MB"]
    q.open()
    expect becomes_true(15s, () => figures(tab) == untouched)
  })
}

test "charges and standing pledges are used, and an excess that has come back is left"
    with test_tabs {
  play(() => {
    (q, _) = opened_with_cy()
    seal_usual_pledges(q)
    q.close(:first)
    tab = q.bo.open_tab(q.address())
    expect figures(tab) == after_usual_pledges
    expect widths(tab, ".shares li:nth-child(2) .bar") == [125, 175, 200]
    expect tab.count(css(".bar > .used:nth-child(2)")) == 3
  })
}

test "a team that has spent all of its credit has nothing left" with test_tabs {
  play(() => {
    (q, cy) = opened_with_cy()
    seal_usual_pledges(q)
    _ = cy.send(q.pledge(:first, 4, 100))
    q.close(:first)
    expect figures(cy.open_tab(q.address()))[2..]
      == ["0 of 100 MB left", "The teams have 260 MB left in all."]
  })
}

test "a watcher's figures follow the closing of a round, and outlast a restart" with test_tabs {
  set_time_limit(2m)
  play(() => {
    (q, _) = opened_with_cy()
    tab = q.admin.open_tab(q.address())
    seal_usual_pledges(q)
    wait(2h)
    expect becomes_true(15s, () => figures(tab) == after_usual_pledges)
    kill()
    start([])
    expect figures(q.admin.open_tab(q.address())) == after_usual_pledges
  })
}

test "a sealed pledge moves no bar in either round, on anyone's screen" with test_tabs {
  play(() => {
    (q, cy) = opened_with_cy()
    tabs = [q.ann.open_tab(q.address()), cy.open_tab(q.address()), q.admin.open_tab(q.address())]
    seal_usual_pledges(q)
    wait(15s)
    for tab in tabs { expect figures(tab) == untouched }

    q.close(:first)
    _ = q.ann.send(q.pledge(:rescue, 2, 135))
    wait(15s)
    expect tabs[0].texts(css(".wallet dd")).last() == "0 MB"
    for tab in tabs { expect figures(tab) == after_usual_pledges }
  })
}

test "a team with no member counts in the total, since it can still be given one" with test_tabs {
  play(() => {
    q = prepared()
    q.open()
    expect figures(q.ann.open_tab(q.address())) == untouched
  })
}
