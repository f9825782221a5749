import test_tabs { css }
import server/scenarios
import ./account { joined, signed_in }
import ./main { play }

with scenarios

test "an organizer adds teams, but not the same one twice" with test_tabs {
  play(() => {
    tab = signed_in("admin").open_tab("/")
    for name in ["Payments", "Search", " payments"] {
      tab.type("New team", name)
      tab.click("Add team")
    }

    expect tab.is_visible("There's already a team with that name.")
    expect tab.texts(css(".team h2")) == ["Payments", "Search"]
  })
}

test "a member can't add a team" with test_tabs {
  play(() => {
    ann = joined("ann")
    expect not ann.open_tab("/").is_visible("Add team")
    expect ann.send(Server.teams.add("Mine")) fails e and e.kind is :forbidden
  })
}
