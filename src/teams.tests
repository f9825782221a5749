import test_tabs { css }
import server/scenarios
import ./main { play }
import ./people
import ./quarter { opened, settled }
import ./users { id_of, invited, joined, seated, signed_in }

with scenarios

test "an organizer adds teams, but not the same one twice" with test_tabs {
  play(() => {
    tab = signed_in("admin").open_tab("/teams")
    for name in ["Payments", "Search", " payments"] {
      tab.type("New team", name)
      tab.click("Add team")
    }

    expect tab.is_visible("There's already a team with that name.")
    expect tab.texts(css(".team h2")) == ["Payments", "Search"]
  })
}

test "a team can't take another's name with a space that doesn't show" {
  play(() => {
    admin = signed_in("admin")
    _ = admin.send(Server.teams.add("Red Team"))
    expect admin.send(Server.teams.add("Red  Team")) fails e and e.kind is :invalid
  })
}

test "a member can't add a team" with test_tabs {
  play(() => {
    ann = joined("ann")
    expect not ann.open_tab("/teams").is_visible("Add team")
    expect ann.send(Server.teams.add("Mine")) fails e and e.kind is :forbidden
  })
}

test "an organizer fills, renames, empties and removes a team" with test_tabs {
  play(() => {
    (admin, _, _) = (signed_in("admin"), invited("bo"), invited("ann"))
    _ = admin.send(Server.teams.add("Red"))
    tab = admin.open_tab("/teams")
    for name in ["bo", "ann"] {
      tab.type("New member of Red", "{name}@example.com · {name}")
      tab.click("Add to Red")
    }

    expect tab.texts(css(".team .name")) == ["ann", "bo"]
      and tab.is_visible("Not on a team: Admin.")
    tab.click("Change Red")
    tab.click("Rename")
    tab.type("Team name", "Rust")
    tab.click("Save")
    tab.click("Change Rust")
    tab.click("Remove")
    expect tab.has_text(css("body"), "That team still has members.")

    tab.click("Take ann off Rust")
    tab.click("Take bo off Rust")
    tab.click("Change Rust")
    tab.click("Remove")
    expect tab.is_visible("There are no teams yet.")
  })
}

test "a member can add a colleague to their own team, and to no other" {
  play(() => {
    admin = signed_in("admin")
    (red, blue) = (admin.send(Server.teams.add("Red")), admin.send(Server.teams.add("Blue")))
    (ann, (bo, bo_id)) = (seated(admin, "ann", red), invited("bo"))
    expect ann.send(Server.teams.roster()).teams.map(team => team.may_add) == [true, false]
    expect ann.send(Server.teams.seat(blue, bo_id)) fails e and e.kind is :forbidden
    expect bo.send(Server.teams.seat(red, bo_id)) fails e and e.kind is :forbidden
    ann.send(Server.teams.seat(red, bo_id))
    expect ann.send(Server.teams.unseat(blue, bo_id)) fails e and e.kind is :forbidden
    expect admin.send(Server.teams.seat(blue, bo_id)) fails e
      and e.message == "That person is already on a team."
    expect admin.send(Server.teams.unseat(blue, bo_id)) fails e
      and e.message == "That person has already left the team."
  })
}

// ## While a round is open

test "during a round, an organizer can't get anyone into a team that has members" with test_tabs {
  play(() => {
    (q, (_, cy_id), (_, di_id)) = (opened(), invited("cy"), invited("di"))
    tab = q.admin.open_tab("/teams")
    expect tab.is_visible("Add to Green") and not tab.is_visible("Add to Red")
    expect not tab.is_visible("Take ann off Red")

    ann_id = id_of(q.admin, "ann")
    expect q.admin.send(Server.teams.seat(q.red, cy_id)) fails e and e.kind is :forbidden
    expect q.admin.send(Server.teams.unseat(q.red, ann_id)) fails e
      and e.message == "While a round is open, only the team's own members can take someone off it."
    q.ann.send(Server.teams.seat(q.red, cy_id))
    q.admin.send(Server.teams.seat(q.green, di_id))
  })
}

test "withdrawing an invitation during a round frees its seat" {
  play(() => {
    q = opened()
    q.admin.send(Server.people.invite("cy", "cy@example.com", :member))
    invitee =
      q.admin.send(Server.people.list()).first_where(it => it.is_invited) else panic("cy is")
    q.admin.send(Server.teams.seat(q.green, invitee.id))
    q.admin.send(Server.people.withdraw(invitee.id))
    green = copy q.admin.send(Server.teams.roster()).teams[2]
    expect green.members.is_empty() and green.may_add
  })
}

test "an organizer can't empty a team by withdrawing, disabling or inviting its member again" {
  play(() => {
    (q, (_, cy_id)) = (opened(), invited("cy"))
    _ = q.ann.send(q.pledge(:first, 1, 400))
    ann_id = id_of(q.admin, "ann")
    if each(false, true) { q.admin.send(Server.people.set_disabled(ann_id, true)) }
    expect q.admin.post_call(Server.people.invite("ann", "ann@example.com", :member)).status()
      == 409
    expect q.admin.send(Server.people.withdraw(ann_id)) fails e and e.code == "in_use"
    expect q.admin.send(Server.teams.seat(q.red, cy_id)) fails e and e.kind is :forbidden
  })
}

test "teams can change again once the auction is settled" {
  play(() => {
    q = settled()
    ann_id = id_of(q.admin, "ann")
    q.admin.send(Server.teams.unseat(q.red, ann_id))
    q.admin.send(Server.teams.seat(q.blue, ann_id))
  })
}
