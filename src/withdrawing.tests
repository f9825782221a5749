// Withdrawing a pledge while a colleague changes it. Ann and Al are on Red, in quarter.tests.
import test_tabs { BrowserTab, css }
import server/scenarios { TestClient, wait }
import ./main { play }
import ./quarter { Quarter, prepared }
import ./users { seated }

with scenarios

const field = css("dialog input")

fn open_dialog(tab: BrowserTab) {
  if tab.count(field) == 0 { tab.click(css(".choose[aria-label$=', lot 1']")) }
}

// Red has `amount` sealed on lot 1, whose dialog is open in Ann's tab. Returns Al too.
fn with_dialog_open(amount: Int) -> (Quarter, TestClient, BrowserTab) {
  q = prepared()
  al = seated(q.admin, "al", q.red)
  q.open([copy q.ann, copy al])
  _ = al.send(q.pledge(:first, 1, amount))
  tab = q.ann.open_tab(q.address())
  open_dialog(tab)
  (q, al, tab)
}

fn has_typing_notice(tab: BrowserTab) -> Bool {
  wait(2s)
  tab.has_text(css("body"), "may not have been saved")
}

test "a member who has typed is told of a colleague's new pledge before she can withdraw it"
    with test_tabs {
  play(() => {
    was = each(100, 0)
    (q, al, tab) = with_dialog_open(was)
    tab.type(field, "150")
    _ = al.send(q.pledge(:first, 1, 400, was: was))
    wait(5s)
    tab.click("Withdraw")
    expect q.wallet(al).sealed == 400
    expect tab.has_text(css("dialog"), "This changed to “400” while you were editing")
    expect not has_typing_notice(tab)

    // Pressing it again isn't an answer.
    tab.click("Withdraw")
    expect q.wallet(al).sealed == 400

    tab.click(each("Keep mine", "Use theirs"))
    tab.click("Withdraw")
    expect q.wallet(al).free == 500 and tab.count(css("dialog")) == 0
  })
}

test "one press withdraws a pledge that nobody has changed, whatever she has typed" with test_tabs {
  play(() => {
    (q, al, tab) = with_dialog_open(100)
    tab.type(field, each("150", "", "lots"))
    tab.click("Withdraw")
    expect q.wallet(al).free == 500 and tab.is_visible("The pledge on lot 1 was withdrawn.")
    expect not has_typing_notice(tab)
  })
}

test "one press withdraws a colleague's new pledge that her field shows" with test_tabs {
  play(() => {
    (q, al, tab) = with_dialog_open(100)
    _ = al.send(q.pledge(:first, 1, 400, was: 100))
    wait(5s)
    expect tab.value(field) == "400"
    tab.click("Withdraw")
    expect q.wallet(al).free == 500
  })
}

test "a blank field isn't sealed as a withdrawal" with test_tabs {
  play(() => {
    (q, al, tab) = with_dialog_open(100)
    tab.type(field, "")
    tab.click("Seal pledge")
    expect q.wallet(al).sealed == 100 and tab.is_visible("This is required.")
  })
}

// ## Any order of events

table Entry | text: Str {
  amount    | "150"
  zero      | "0"
  nothing   | ""
}

table Button | label: Str {
  withdraw   | "Withdraw"
  seal       | "Seal pledge"
  share      | "A third · 200"
  keep_mine  | "Keep mine"
  use_theirs | "Use theirs"
}

// When Al changes the pledge. Ann's page can't know of one that overtakes her press.
type Timing = before_press | before_reload | overtaking_press | not_at_all

// Ann may type, and then presses a button.
type Turn { entry: Entry?, timing: Timing, button: Button }

fn shows(tab: BrowserTab, amount: Int) -> Bool {
  tab.value(field) == "{amount}" or tab.has_text(css("dialog"), "“{amount}”")
}

test "whatever a member does, a colleague's pledge goes only once her dialog has shown it" (
  turns: [Turn; 6],
) with test_tabs {
  set_time_limit(2m)
  play(() => {
    (q, al, tab) = with_dialog_open(100)
    var unseen: Int? = none
    for i, turn in turns {
      open_dialog(tab)
      if unseen is some(amount) and shows(tab, amount) { unseen = none }
      if turn.entry is some(entry) { tab.type(field, entry.text) }

      als_pledge = q.pledge(:first, 1, 400 + i, was: q.wallet(al).sealed)
      if turn.timing is :before_press | :before_reload {
        _ = al.send(als_pledge)
        if turn.timing is :before_reload { tab.reload() }
        wait(5s)
        open_dialog(tab)
        unseen = if shows(tab, 400 + i) { none } else { 400 + i }
      }

      if turn.timing is :overtaking_press { tab.set_network(:late_request(2s), optional: true) }
      if tab.is_visible(turn.button.label) { tab.click(turn.button.label) }
      if turn.timing is :overtaking_press { unseen = Int(al.send(als_pledge)) }
      wait(5s)
      tab.set_network(:ok)
      if unseen is some(amount) { expect q.wallet(al).sealed == amount }
    }
  })
}
