// Plays the auction in README.md through the page, step by step. Keep the two alike.
import test_tabs { BrowserTab, css }
import server/scenarios { becomes_true }
import ./main { play }
import ./screens { pledge }
import ./users { joined, signed_in }

with scenarios

const lines = """
  600 MB GET /health 200 3ms
  300 MB cache miss for key 81f2
  150 MB card 4417 declined
  50 MB card 9023 declined
  """

fn make_teams(tab: BrowserTab) {
  tab.visit("/teams")
  for (team, member) in [("Red", "admin@example.com · Admin"), ("Blue", "bo@example.com · bo")] {
    tab.type("New team", team)
    tab.click("Add team")
    tab.type("New member of {team}", member)
    tab.click("Add to {team}")
  }
}

fn prepare_and_open(tab: BrowserTab) {
  tab.visit("/")
  tab.type("Title", "Q1")
  tab.click("New auction")
  tab.type("Sample lines", lines)
  tab.click("Save lots")
  for (field, amount) in [("Storage, in MB a day", "600"), ("Red", "400"), ("Blue", "200")] {
    tab.type(field, amount)
  }

  for button in ["Save credit", "Open bidding", "Open"] { tab.click(button) }
}

fn close_round(tab: BrowserTab) {
  tab.click("Close round")
  tab.click("Close it")
}

test "the README's auction runs as it's shown" with test_tabs {
  set_time_limit(2m)
  play(() => {
    (bo, red) = (joined("bo"), signed_in("admin").open_tab("/"))
    make_teams(red)
    prepare_and_open(red)

    blue = bo.open_tab(red.address())
    for tab in [red, blue] { tab.click("Confirm this list") }
    pledge(red, "Pledge, lot 1", "100")
    pledge(red, "Pledge, lot 2", "300")
    pledge(blue, "Pledge, lot 2", "100")
    pledge(blue, "Pledge, lot 3", "100")
    close_round(red)

    expect becomes_true(15s, () => blue.texts(css(".shortfall")) == ["100", "500"])
    expect blue.texts(css(".credit")) == ["75 of 400 MB left", "25 of 200 MB left"]
    expect blue.texts(css("tr:has(.out-of-reach) .lot-number")) == ["1"]
    pledge(red, "Pledge, lot 3", "75")
    pledge(blue, "Pledge, lot 3", "25")
    for tab in [red, blue] { tab.click("Tell everyone that we've finished") }
    close_round(red)

    expect red.texts(css(".stamp")).map(it => it.lower_ascii()) == ["remove", "keep", "keep"]
    expect red.texts(css(".parts .pattern"))
      == ["GET /health # #", "cache miss for key #", "card # declined"]
    expect red.texts(css(".payments div:not(.muted)")) == [
      "Red gets back 100",
      "Red pays 225, gets back 75", "Blue pays 75, gets back 25",
      "Blue pays 125", "Red pays 75",
    ]
    expect red.texts(css(".accounts :is(td:first-child, td:last-child)"))
      == ["Red", "300", "Blue", "200"]
    expect red.has_text(css(".total-charged"), "The charges come to 500 MB")
  })
}
