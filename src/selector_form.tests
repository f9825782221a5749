// Editing the selectors on the page. share/example_selectors.tests has the usual ones.
import test_tabs { BrowserTab, css }
import server/scenarios { becomes_true }
import ../share/example_selectors { paste_to_select, usual_selectors }
import ./main { play }
import ./quarter { Quarter, prepared_with, prepared_with_selectors, saving }
import ./setup
import ./users { invited }

with scenarios

fn add(tab: BrowserTab, name: Str, match_text: Str) {
  tab.click("Add a selector")
  row = tab.count(css(".selector"))
  tab.type("Name of selector {row}", name)
  tab.type("Match of selector {row}", match_text)
}

// A negative number of `steps` moves it up.
fn move(tab: BrowserTab, row: Int, steps: Int) {
  tab.press_in(css(".selector-rows li:nth-child({row}) > button"), "enter")
  for _ in 0..steps.abs() {
    tab.press(if steps < 0 { "arrowup" } else { "arrowdown" })
  }

  tab.press("enter")
}

fn preview(tab: BrowserTab) -> List<Text> {
  tab.texts(css(".preview td")).chunks(5).map(cells => cells.join(" | "))
}

fn saved_names(q: Quarter) -> List<Text> {
  q.admin.send(Server.setup.current(q.id)).source.selectors.map(it => Text(it.name))
}

test "the preview follows the selectors as they're typed, and marks one that takes no line"
    with test_tabs {
  play(() => {
    q = prepared_with(paste_to_select, [100, 100, 0])
    tab = q.admin.open_tab(q.address())
    add(tab, "", "GET *")
    expect preview(tab)[0] == "1 | Unnamed GET * | Web | 5 | 12,945"
    tab.click("Remove selector 1")
    expect not tab.is_visible("Not saved yet")

    for (name, match_text) in usual_selectors { add(tab, name, match_text) }
    expect preview(tab) == [
      "1 | GET /pay # # except 3 | Web | 1 | 12,000",
      "2 | GET /cart # # except 3 | Web | 1 | 900",
      "3 | Server errors GET * 5?? * | Web | 3 | 45",
      "4 | Cron * cron job done | Jobs | 2 | 110",
    ]
    expect tab.texts(css(".taken")) == ["Lot 3, 45 MB", "Lot 4, 110 MB", "Takes no line"]
    tab.type("Match of selector 1", "")
    expect tab.texts(css(".taken")) == ["Needs a valid match", "Lot 3, 110 MB", "Takes no line"]
    tab.type("Match of selector 1", usual_selectors[0].1)

    tab.click("Open bidding")
    expect tab.is_visible("Save your changes to the steps above first.")
    tab.click("Manage teams")
    expect tab.browser_messages() == ["Leave without saving the selectors?"]
    tab.click("Save lots")
    expect saved_names(q) == ["Server errors", "Cron", "Teapots"]
      and not tab.is_visible("Not saved yet")
  })
}

test "moving a selector changes which lines it takes" with test_tabs {
  play(() => {
    q = prepared_with_selectors()
    tab = q.admin.open_tab(q.address())
    add(tab, "Cart", "GET /cart *")
    move(tab, 4, -3)
    expect preview(tab)[1..3] == [
      "2 | Cart GET /cart * | Web | 2 | 905",
      "3 | Server errors GET * 5?? * except 2 | Web | 2 | 40",
    ]
    tab.click("Save lots")
    expect saved_names(q) == ["Cart", "Server errors", "Cron", "Teapots"]

    move(tab, 1, 3)
    expect preview(tab)[1..3] == [
      "2 | Cart GET /cart * except 3 | Web | 1 | 900",
      "3 | Server errors GET * 5?? * | Web | 3 | 45",
    ]
    tab.click("Remove selector 2")
    tab.click("Save lots")
    expect saved_names(q) == ["Server errors", "Teapots", "Cart"]
  })
}

test "a bad name or match is pointed out at its field, and nothing is saved" with test_tabs {
  play(() => {
    q = prepared_with_selectors()
    tab = q.admin.open_tab(q.address())
    bad_match = "Enter a match of up to 200 characters, with a character after each backslash."
    for (name, match_text, message) in [
      ("A", `a\`, bad_match),
      ("A", " ", bad_match),
      (" ", "a", "Enter a name of up to 60 characters."),
      (" server  ERRORS", "a", "There's already a selector with that name."),
    ] {
      add(tab, name, match_text)
      tab.click("Save lots")
      expect tab.texts(css("li:nth-child(4) .field-error")) == [message]
        and saved_names(q).size == 3
      tab.click("Remove selector 4")
    }
  })
}

test "there's no adding a 51st selector" with test_tabs {
  play(() => {
    names = List.filled_by(49, n => "S{n}")
    q = prepared_with(paste_to_select, [100, 100, 0], names.map(name => (name[..], "a")))
    tab = q.admin.open_tab(q.address())
    add(tab, "Last", "*")
    tab.click("Save lots")
    expect saved_names(q).size == 50 and tab.is_disabled("Add a selector")
  })
}

test "an organizer who is about to open bidding is stopped once by another's change"
    with test_tabs {
  play(() => {
    (q, (other, _)) = (prepared_with_selectors(), invited("olga", :organizer))
    tab = q.admin.open_tab(q.address())
    tab.click("Open bidding")
    _ = other.send(saving(other, q.id, paste_to_select, [
      usual_selectors[0],
      usual_selectors[1],
      ("Kettles", "* 418 *"),
    ]))
    if each(false, true) {
      expect becomes_true(15s, () => tab.value("Name of selector 3") == "Kettles")
    }

    tab.click("Open")
    expect q.stage() is :draft
    expect becomes_true(15s, () => tab.value("Name of selector 3") == "Kettles")
    tab.click("Open bidding")
    tab.click("Open")
    expect tab.texts(css("[aria-current=step]")) == ["Sealed round"]
  })
}

test "one organizer's selector and another's lines are both kept" with test_tabs {
  play(() => {
    (q, (other, _)) = (prepared_with_selectors(), invited("olga", :organizer))
    tab = q.admin.open_tab(q.address())
    add(tab, "Cart", "GET /cart *")
    _ = other.send(saving(other, q.id, "{paste_to_select}\n70 MB GET /cart empty", usual_selectors))
    expect becomes_true(15s, () => tab.is_visible("Lot 2, 970 MB"))
    for _ in 0..2 { tab.click("Save lots") }  // The first press only shows her the other's change.
    expect saved_names(q).size == 4 and q.board().summary.volume == 13_125
  })
}
