import test_tabs
import server/scenarios { anonymous, checkpoint, kill, start }
import ./main { play }
import ./people
import ./reset
import ./users { id_of, invited, mailed_code, not_yet_joined, signed_in }

test "an admin invites an organizer, demotes them, and disables them" with scenarios, test_tabs {
  play(() => {
    (office, since) = (signed_in("admin").open_tab("/account"), checkpoint())
    office.click("People")
    office.type("Their name", "ann")
    office.type("Their email", "ann@example.com")
    office.type("Their role", "organizer")
    office.click("Invite")
    anonymous().send(Server.reset.set_password(mailed_code("ann", since), "a-password"))

    ann = signed_in("ann")
    expect ann.send(Server.people.list()).size == 2
    office.click("Make ann@example.com member")
    expect ann.send(Server.people.list()) fails e and e.kind is :forbidden
    office.click("Disable ann@example.com")
    expect ann.send(Server.people.list()) fails e and e.kind is :signed_out
  })
}

test "an organizer can't give a role, or change their equals or an admin" with scenarios {
  play(() => {
    ((ann, _), _) = (invited("ann", :organizer), invited("bo", :organizer))
    inviting = Server.people.invite("cy", "cy@example.com", :organizer)
    expect ann.send(inviting) fails e and e.kind is :forbidden
    for person in ann.send(Server.people.list()) {
      expect ann.send(Server.people.set_disabled(person.id, true)) fails e and e.kind is :forbidden
    }
  })
}

test "an admin can disable another, even the first, but not themselves" with scenarios {
  play(() => {
    ((ann, ann_id), first) = (invited("ann", :admin), signed_in("admin"))
    ann.send(Server.people.set_disabled(id_of(ann, "admin"), true))
    expect first.send(Server.people.list()) fails e and e.kind is :signed_out
    expect ann.send(Server.people.set_disabled(ann_id, true)) fails e and e.kind is :forbidden
  })
}

test "an organizer can't pass for a colleague, whom a team is about to add" with scenarios {
  play(() => {
    ((olga, _), _) = (invited("olga", :organizer), invited("cy"))
    posing = Server.people.invite(each("cy", " Cy", "c\u{200b}y"), "olga2@example.com", :member)
    expect olga.send(posing) fails e and e.message.starts_with("Someone already has that name.")
  })
}

test "inviting someone again can change their name, but not to someone else's" with scenarios {
  play(() => {
    admin = signed_in("admin")
    _ = (not_yet_joined(admin, "cy"), not_yet_joined(admin, "di"))
    for name in ["di", "Di Lee"] {
      admin.send(Server.people.invite(name, "di@example.com", :member))
    }

    expect admin.send(Server.people.invite("cy", "di@example.com", :member)) fails e
      and e.kind is :invalid
    expect admin.send(Server.people.list()).map(it => copy it.name) == ["Admin", "cy", "Di Lee"]
  })
}

test "each admin that the settings add has a name of their own" with scenarios {
  play(() => {
    for email in ["second@example.com", "third@example.com"] {
      kill()
      start(["ADMIN_EMAIL={email}"])
    }

    expect signed_in("third").send(Server.people.list()).map(it => copy it.name)
      == ["Admin", "Admin 2", "Admin 3"]
  })
}
