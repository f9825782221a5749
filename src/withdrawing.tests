// Withdrawing a pledge while a colleague changes it. Ann and Al are on Red, in quarter.tests.
import test_tabs { BrowserTab, css }
import server/scenarios { TestClient, wait }
import ./main { play }
import ./quarter { Quarter, prepared }
import ./teams { seated }

with scenarios

const field = css("dialog input")

// Red has `amount` sealed on lot 1, whose dialog is open in Ann's tab. Returns Al too.
fn with_dialog_open(amount: Int) -> (Quarter, TestClient, BrowserTab) {
  q = prepared()
  al = seated(q.admin, "al", q.red)
  q.admin.send(q.opening(Clock.now() + 2h))
  q.confirm([copy q.ann, copy al])
  _ = al.send(q.pledge(:first, 1, amount))
  tab = q.ann.open_tab(q.address())
  tab.click(if amount == 0 { "Pledge, lot 1" } else { "Change, lot 1" })
  (q, al, tab)
}

test "a member who has typed is told of a colleague's new pledge before she can withdraw it"
    with test_tabs {
  play(() => {
    was = each(100, 0)
    (q, al, tab) = with_dialog_open(was)
    tab.type(field, "150")
    _ = al.send(q.pledge(:first, 1, 400, was: was))
    wait(5s)
    tab.click("Withdraw")
    expect q.wallet(al).sealed == 400
    expect tab.has_text(css("dialog"), "This changed to “400” while you were editing")

    tab.click(each("Keep mine", "Use theirs"))
    tab.click("Withdraw")
    expect q.wallet(al).free == 500 and tab.count(css("dialog")) == 0
  })
}

test "one press withdraws a pledge that nobody has changed, whatever she has typed" with test_tabs {
  play(() => {
    (q, al, tab) = with_dialog_open(100)
    tab.type(field, each("150", "", "lots"))
    tab.click("Withdraw")
    expect q.wallet(al).free == 500 and tab.is_visible("The pledge on lot 1 was withdrawn.")
  })
}

test "one press withdraws a colleague's new pledge that her field shows" with test_tabs {
  play(() => {
    (q, al, tab) = with_dialog_open(100)
    _ = al.send(q.pledge(:first, 1, 400, was: 100))
    wait(5s)
    expect tab.value(field) == "400"
    tab.click("Withdraw")
    expect q.wallet(al).free == 500
  })
}
