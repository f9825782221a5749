// Whose email addresses a member is shown, so that she can judge who reads her pledges.
import test_tabs { css }
import server/scenarios
import ./board
import ./main { play }
import ./people
import ./pledges
import ./quarter { opened_with_sam }
import ./teams
import ./users { invited, not_yet_joined, signed_in }

with scenarios

test "Ann is shown her teammate's address and that of someone she might add, but not a rival's" {
  play(() => {
    (q, _) = opened_with_sam()
    roster = q.ann.post_call(Server.teams.roster())
    expect roster.contains("sam@elsewhere.example") and roster.contains("cy@example.com")
    for reply in [
      roster,
      q.ann.post_call(Server.board.of(q.id)),
      q.ann.post_call(Server.pledges.wallet(q.id)),
      q.ann.post_call(Server.people.list()),
    ] {
      expect not reply.contains("bo@")
    }
  })
}

test "a team's member is shown every address but other teams', whether or not it can sign in" {
  play(() => {
    admin = signed_in("admin")
    teams = ["Red", "Blue"].map(name => admin.send(Server.teams.add(name)))
    ((ann, ann_id), (_, cy_id), di_id) =
      (invited("ann"), invited("cy"), not_yet_joined(admin, "di"))
    admin.send(Server.people.set_disabled(cy_id, true))

    // Each is on Red, on Blue or on no team.
    places = (each(0..3), each(0..3), each(0..3))
    for (id, place) in [(ann_id, places.0), (cy_id, places.1), (di_id, places.2)] {
      if teams.get(place) is some(team_id) { admin.send(Server.teams.seat(team_id, id)) }
    }

    roster = ann.post_call(Server.teams.roster())
    for (address, place) in [("cy@example.com", places.1), ("di@example.com", places.2)] {
      expect roster.contains(address) == (places.0 != 2 and (place == places.0 or place == 2))
    }
  })
}

test "the Teams screen shows a member those addresses, and marks a look-alike" with test_tabs {
  play(() => {
    (q, _) = opened_with_sam()
    q.admin.send(Server.people.invite("Dee", "dee@ex\u{430}mple.com", :member))
    tab = q.ann.open_tab("/teams")
    expect tab.texts(css(".team .name")) == ["ann", "sam", "bo"]
    expect tab.texts(css(".team .email")) == ["ann@example.com", "sam@elsewhere.example"]

    dee = "Possible look-alike: dee@ex\u{430}mple.com · Dee"
    expect tab.texts(css("option"))[1..]
      == ["admin@example.com · Admin", "cy@example.com · cy", dee]
    tab.type("New member of Red", dee)
    tab.click("Add to Red")
    expect tab.texts(css(".who:has(.lookalike) .name")) == ["Dee"]
  })
}
