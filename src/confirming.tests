// Each member confirms her team's list before she pledges, since those people see her pledges.
import test_tabs { css }
import server/scenarios { becomes_true, kill, start, wait }
import ./main { play }
import ./people
import ./quarter { opened_with_sam, prepared, settled }
import ./teams
import ./users { confirming, id_of, not_yet_joined }

with scenarios

const unconfirmed = "Confirm your team's list before you pledge."

test "Ann can't pledge until she has confirmed who will see it" {
  play(() => {
    (q, others) = opened_with_sam()
    expect q.ann.send(q.pledge(:first, 2, 77)) fails e and e.message == unconfirmed
    q.confirm([copy others.sam])
    expect q.ann.send(q.pledge(:first, 2, 77)) fails e and e.message == unconfirmed
    q.confirm([copy q.ann])
    _ = q.ann.send(q.pledge(:first, 2, 77))
    expect q.wallet(q.ann).free == 73
  })
}

test "until then she sees a teammate's pledge, but can't change or withdraw it" {
  play(() => {
    (q, others) = opened_with_sam()
    q.confirm([copy others.sam])
    _ = others.sam.send(q.pledge(:first, 1, 40))
    expect q.ann.send(q.pledge(:first, 1, each(0, 50), was: 40)) fails e
      and e.message == unconfirmed
    expect q.wallet(q.ann).sealed == 40
  })
}

test "a list that has changed isn't confirmed, and one that is lasts for just that auction" {
  play(() => {
    (q, others) = opened_with_sam()
    of_the_two = confirming(q.ann, q.id)
    others.sam.send(Server.teams.seat(q.red, others.cy_id))
    expect q.ann.send(of_the_two) fails e and e.code == "changed_elsewhere"
    expect not q.wallet(q.ann).has_confirmed

    q.confirm([copy q.ann])
    _ = q.ann.send(q.pledge(:first, 1, 10))
    others.sam.send(Server.teams.seat(q.red, not_yet_joined(q.admin, "di")))
    q.close(:first)
    kill()
    start([])
    _ = q.ann.send(q.pledge(:rescue, 1, 10))

    wait(25h)
    next = q.repeated()
    next.open()
    expect q.ann.send(next.pledge(:first, 1, 10)) fails e and e.message == unconfirmed
  })
}

test "a list isn't confirmed if someone has been swapped for another of the same name" {
  play(() => {
    (q, others) = opened_with_sam()
    di_id = not_yet_joined(q.admin, "di")
    others.sam.send(Server.teams.seat(q.red, di_id))
    with_the_first_di = confirming(q.ann, q.id)
    q.admin.send(Server.people.withdraw(di_id))
    q.admin.send(Server.people.invite("di", "di@elsewhere.example", :member))
    others.sam.send(Server.teams.seat(q.red, id_of(q.admin, "di")))
    expect q.ann.send(with_the_first_di) fails e and e.code == "changed_elsewhere"
  })
}

test "only a team's member confirms, and only while a round is open" {
  play(() => {
    q = if each(false, true) { prepared() } else { settled() }
    expect q.ann.send(confirming(q.ann, q.id)) fails e
      and e.message == "No round of this auction is open."
    expect q.admin.send(confirming(q.ann, q.id)) fails e and e.kind is :forbidden
  })
}

test "the bidding screen asks Ann once, and she can take Sam off there" with test_tabs {
  play(() => {
    (q, _) = opened_with_sam()
    tab = q.ann.open_tab(q.address())
    expect tab.is_visible("These people will see your pledges,")
    expect tab.texts(css(".to-confirm :is(.name, .email)"))
      == ["ann", "ann@example.com", "sam", "sam@elsewhere.example"]
    tab.click("Pledge, lot 2")
    expect tab.has_text(css("dialog"), "confirm your team's list")
      and not tab.is_visible("Seal pledge")
    tab.click("Close")

    (person, button) =
      (tab.bounding_box(css(".who", showing: "sam")), tab.bounding_box("Take sam off Red"))
    expect tab.texts("Take sam off Red") == ["Take off"]
      and 0.0 <= button.x - person.x - person.width < 24.0
    tab.click("Take sam off Red")
    tab.click("Confirm this list")
    tab.click("Pledge, lot 2")
    tab.type(css("dialog input"), "77")
    tab.click("Seal pledge")
    expect tab.texts(css(".wallet dd")) == ["77 MB", "73 MB"]

    q.close(:first)
    tab.reload()
    expect tab.is_visible("Lots that fell short") and tab.count(css(".to-confirm")) == 0
    expect q.admin.open_tab(q.address()).count(css(".to-confirm")) == 0
  })
}

test "a press just after the list has grown doesn't confirm it" with test_tabs {
  play(() => {
    (q, others) = opened_with_sam()
    tab = q.ann.open_tab(q.address())
    others.sam.send(Server.teams.seat(q.red, others.cy_id))
    if each(false, true) {
      expect becomes_true(15s, () => tab.is_visible("cy@example.com"))
    }

    tab.click("Confirm this list")
    expect not q.wallet(q.ann).has_confirmed
    expect becomes_true(15s, () => tab.texts(css(".to-confirm .name")) == ["ann", "cy", "sam"])
  })
}

test "Sam's list has someone who is only invited, with her mark, and someone who is disabled"
    with test_tabs {
  play(() => {
    (q, others) = opened_with_sam()
    office = q.admin.open_tab("/people")
    office.type("Their name", "dee")
    office.type("Their email", "dee@ex\u{430}mple.com")
    office.click("Invite")
    q.ann.send(Server.teams.seat(q.red, id_of(q.admin, "dee")))
    q.admin.send(Server.people.set_disabled(others.ann_id, true))

    tab = others.sam.open_tab(q.address())
    expect tab.texts(css(".to-confirm .name")) == ["ann", "dee", "sam"]
    expect tab.texts(css(".who:has(.lookalike) :is(.name, .lookalike)"))
      == ["dee", "Possible look-alike"]
  })
}
