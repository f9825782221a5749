import test_tabs { css }
import server/scenarios
import ./main { play }
import ./users { invited, joined, seated, signed_in }

with scenarios

test "an organizer adds teams, but not the same one twice" with test_tabs {
  play(() => {
    tab = signed_in("admin").open_tab("/teams")
    for name in ["Payments", "Search", " payments"] {
      tab.type("New team", name)
      tab.click("Add team")
    }

    expect tab.is_visible("There's already a team with that name.")
    expect tab.texts(css(".team h2")) == ["Payments", "Search"]
  })
}

test "a team can't take another's name with a space that doesn't show" {
  play(() => {
    admin = signed_in("admin")
    _ = admin.send(Server.teams.add("Red Team"))
    expect admin.send(Server.teams.add("Red  Team")) fails e and e.kind is :invalid
  })
}

test "a member can't add a team" with test_tabs {
  play(() => {
    ann = joined("ann")
    expect not ann.open_tab("/teams").is_visible("Add team")
    expect ann.send(Server.teams.add("Mine")) fails e and e.kind is :forbidden
  })
}

test "an organizer fills, renames, empties and removes a team" with test_tabs {
  play(() => {
    (admin, _, _) = (signed_in("admin"), invited("bo"), invited("ann"))
    _ = admin.send(Server.teams.add("Red"))
    tab = admin.open_tab("/teams")
    for name in ["bo", "ann"] {
      tab.type("New member of Red", "{name}@example.com · {name}")
      tab.click("Add to Red")
    }

    expect tab.texts(css(".team .name")) == ["ann", "bo"]
      and tab.is_visible("Not on a team: Admin.")
    tab.click("Change Red")
    tab.click("Rename")
    tab.type("Team name", "Rust")
    tab.click("Save")
    tab.click("Change Rust")
    tab.click("Remove")
    expect tab.has_text(css("body"), "That team still has members.")

    tab.click("Take ann off Rust")
    tab.click("Take bo off Rust")
    tab.click("Change Rust")
    tab.click("Remove")
    expect tab.is_visible("There are no teams yet.")
  })
}

test "a member can add a colleague to their own team, and to no other" {
  play(() => {
    admin = signed_in("admin")
    (red, blue) = (admin.send(Server.teams.add("Red")), admin.send(Server.teams.add("Blue")))
    (ann, (bo, bo_id)) = (seated(admin, "ann", red), invited("bo"))
    expect ann.send(Server.teams.roster()).teams.map(team => team.may_add) == [true, false]
    expect ann.send(Server.teams.seat(blue, bo_id)) fails e and e.kind is :forbidden
    expect bo.send(Server.teams.seat(red, bo_id)) fails e and e.kind is :forbidden
    ann.send(Server.teams.seat(red, bo_id))
    expect ann.send(Server.teams.unseat(blue, bo_id)) fails e and e.kind is :forbidden
    expect admin.send(Server.teams.seat(blue, bo_id)) fails e
      and e.message == "That person is already on a team."
    expect admin.send(Server.teams.unseat(blue, bo_id)) fails e
      and e.message == "That person has already left the team."
  })
}
