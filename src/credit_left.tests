// What the teams have left, in the auction that the tests of marks use too.
//
//     Lot 1  health check  900 MB      Red    500 MB of credit  Ann
//     Lot 2  cache miss    600 MB      Blue   300 MB            Bo
//     Lot 3  card declined 300 MB      Green  100 MB            Cy
//     Lot 4  webhook sent  100 MB      and 100 MB of the storage isn't given out
import test_tabs { BrowserTab, css }
import server/scenarios { TestClient, becomes_true, kill, start, wait }
import ./main { play }
import ./quarter { Quarter, prepared, prepared_with }
import ./rounds
import ./screens { widths }
import ./users { seated }

with scenarios

// Returns Cy too.
pub fn drafted(lot_1: Int = 900, lot_2: Int = 600) -> (Quarter, TestClient) {
  paste = """
    {lot_1} MB health check 1
    {lot_2} MB cache miss 2
    300 MB card 3 declined
    100 MB webhook 4 sent
    """
  q = prepared_with(paste, [500, 300, 100])
  cy = seated(q.admin, "cy", q.green)
  (q, cy)
}

// The first round closes in two hours, and the rescue round lasts for one.
pub fn in_first_round(lot_1: Int = 900, lot_2: Int = 600) -> (Quarter, TestClient) {
  (q, cy) = drafted(lot_1: lot_1, lot_2: lot_2)
  q.admin.send(q.opening(Clock.now() + 2h))
  q.confirm([copy q.ann, copy q.bo, copy cy])
  (q, cy)
}

// These keep lot 3, for which Red pays 225 MB and Blue 75 MB, and leave 240 MB standing on lot 2.
pub fn seal_usual_pledges(q: Quarter) {
  _ = (q.ann.send(q.pledge(:first, 3, 300)), q.ann.send(q.pledge(:first, 2, 140)))
  _ = (q.bo.send(q.pledge(:first, 3, 100)), q.bo.send(q.pledge(:first, 2, 100)))
}

fn figures(tab: BrowserTab) -> List<Text> { tab.texts(css(".credit, .total-left strong")) }

const untouched: List<Text> = [
  "500 of 500 MB left",
  "300 of 300 MB left",
  "100 of 100 MB left",
  "The teams have 900 MB left in all.",
]

const after_usual_pledges: List<Text> = [
  "135 of 500 MB left",
  "125 of 300 MB left",
  "100 of 100 MB left",
  "The teams have 360 MB left in all.",
]

test "the bars give just the credit until bidding opens, and then all of it is left"
    with test_tabs {
  play(() => {
    (q, _) = drafted()
    tab = q.ann.open_tab(q.address())
    expect figures(tab) == ["500 MB", "300 MB", "100 MB"]
    q.admin.send(q.opening(Clock.now() + 2h))
    expect becomes_true(15s, () => figures(tab) == untouched)
  })
}

test "charges and standing pledges are used, and an excess that has come back is left"
    with test_tabs {
  play(() => {
    (q, _) = in_first_round()
    seal_usual_pledges(q)
    q.admin.send(Server.rounds.close(q.id, :first))
    tab = q.bo.open_tab(q.address())
    expect figures(tab) == after_usual_pledges
    expect widths(tab, ".shares li:nth-child(2) .bar") == [125, 175, 200]
    expect tab.count(css(".bar > .used:nth-child(2)")) == 3
  })
}

test "a team that has spent all of its credit has nothing left" with test_tabs {
  play(() => {
    (q, cy) = in_first_round()
    seal_usual_pledges(q)
    _ = cy.send(q.pledge(:first, 4, 100))
    q.admin.send(Server.rounds.close(q.id, :first))
    expect figures(cy.open_tab(q.address()))[2..]
      == ["0 of 100 MB left", "The teams have 260 MB left in all."]
  })
}

test "a watcher's figures follow the closing of a round, and outlast a restart" with test_tabs {
  set_time_limit(2m)
  play(() => {
    (q, _) = in_first_round()
    tab = q.admin.open_tab(q.address())
    seal_usual_pledges(q)
    wait(2h)
    expect becomes_true(15s, () => figures(tab) == after_usual_pledges)
    kill()
    start([])
    expect figures(q.admin.open_tab(q.address())) == after_usual_pledges
  })
}

test "a sealed pledge moves no bar in either round, on anyone's screen" with test_tabs {
  play(() => {
    (q, cy) = in_first_round()
    tabs = [q.ann.open_tab(q.address()), cy.open_tab(q.address()), q.admin.open_tab(q.address())]
    seal_usual_pledges(q)
    wait(15s)
    for tab in tabs { expect figures(tab) == untouched }

    q.admin.send(Server.rounds.close(q.id, :first))
    _ = q.ann.send(q.pledge(:rescue, 2, 135))
    wait(15s)
    expect tabs[0].texts(css(".wallet dd")).last() == "0 MB"
    for tab in tabs { expect figures(tab) == after_usual_pledges }
  })
}

test "a team with no member counts in the total, since it can still be given one" with test_tabs {
  play(() => {
    q = prepared()
    q.admin.send(q.opening(Clock.now() + 2h))
    expect figures(q.ann.open_tab(q.address())) == untouched
  })
}
