import calls { Edit, Seen }
import server/access_test { Customer }
import server/request_search
import server/scenarios { Reply, TestClient, anonymous }
import server/two_worlds
import ../share/stages { Round }
import ./auctions
import ./board
import ./ledger { Credit }
import ./main { play }
import ./people
import ./pledges
import ./quarter { Quarter, prepared, saving }
import ./rounds
import ./setup { Division }
import ./teams
import ./users { confirming, id_of, invited, joined, not_yet_joined, seated, signed_in }

// This fails if a user can see or change what's another's, or use what's only for organizers. It
// finds each export by itself. What's meant for everyone is listed as `:shared`.
test "each route keeps users apart" with scenarios {
  set_time_limit(5m)
  access_test.run(play_with_auction, set_up_users, [
    :shared("/_calls/account/join"),
    :shared("/_calls/reset/*"),
    :shared("/_calls/auctions/list"),
    :shared("/_calls/board/of"),
    :shared("/auctions/:id/parts.csv"),
    :shared("/_calls/teams/roster"),
    :shared("/_calls/teams/seat"),
  ])
}

// The test above lets a `:shared` route send anything. This one plays a scene twice, changing only
// a secret, and fails if any route then sends an outsider something different.
test "nobody but an organizer can tell the email address of someone they couldn't add"
    with scenarios {
  set_time_limit(5m)

  is_on_red = each(false, true)
  two_worlds.run(play, worlds => {
    ((q, invitee_id), teamless) = (opened_with_invitee(), joined("ed"))
    outsiders: List<TestClient> = [if is_on_red { copy q.bo } else { copy teamless }, anonymous()]
    _ = worlds.secretly_either(
      owner: q.admin,
      outsiders: outsiders,
      () => invite_di(q, "di@example.com", is_on_red),
      () => invite_di(q, "di@ex\u{430}mple.com", is_on_red),
    )

    try_to_organize(outsiders, q, :first, invitee_id)
  })
}

fn invite_di(q: Quarter, email: Str, is_on_red: Bool) -> Reply {
  reply = q.admin.post_call(Server.people.invite("di", email, :member))
  if is_on_red { q.ann.send(Server.teams.seat(q.red, id_of(q.admin, "di"))) }
  reply
}

test "nobody outside a team can tell what it has pledged, or whether it has" with scenarios {
  set_time_limit(5m)

  round = each(Round.first, :rescue)

  // Closing the round is meant to reveal the pledges.
  two_worlds.run(play, except: ["POST /_calls/rounds/close"], worlds => {
    (q, invitee_id) = opened_with_invitee()
    if round is :rescue { q.close(:first) }
    _ = q.bo.send(q.pledge(round, 2, 100))
    outsiders = [copy q.admin, copy q.bo, anonymous()]
    _ = worlds.secretly(
      owner: q.ann,
      outsiders: outsiders,
      () => q.ann.post_call(q.pledge(round, 2, 250)),
    )

    // Lot 2 is now covered in one world, and not in the other.
    _ = q.bo.send(q.pledge(round, 2, 120, was: 100))
    q.bo.send(Server.pledges.set_finished(q.id, round, true))
    try_to_organize([copy q.bo, anonymous()], q, round, invitee_id)
    organize_around_red(q, round, invitee_id)
  })
}

// Also returns the id of someone on Red who hasn't accepted their invitation.
fn opened_with_invitee() -> (Quarter, Text) {
  q = prepared()
  invitee_id = not_yet_joined(q.admin, "cy")
  q.admin.send(Server.teams.seat(q.blue, invitee_id))
  q.admin.send(Server.teams.unseat(q.blue, invitee_id))
  q.admin.send(Server.teams.seat(q.red, invitee_id))
  q.open([copy q.ann, copy q.bo])
  (q, invitee_id)
}

fn try_to_organize(outsiders: [TestClient], q: Quarter, round: Round, invitee_id: Str) {
  :bidding(_, was) = q.stage() else panic("it has opened")
  for outsider in outsiders {
    for reply in [
      outsider.post_call(Server.rounds.move_deadline(q.id, round, Edit.of(was, was + 1h))),
      outsider.post_call(Server.rounds.close(q.id, round)),
      outsider.post_call(Server.teams.unseat(q.red, invitee_id)),
      outsider.post_call(Server.people.withdraw(invitee_id)),
    ] {
      expect reply.status() is 401 | 403
    }
  }
}

// These calls are about the team that has the secret, and two_worlds can't make up their arguments.
fn organize_around_red(q: Quarter, round: Round, invitee_id: Str) {
  :bidding(_, was) = q.admin.send(Server.board.of(q.id)).summary.stage else panic("it has opened")
  expect q.admin.send(Server.rounds.move_deadline(q.id, round, Edit.of(was, was - 3h))) fails e
    and e.kind is :invalid
  _ = q.admin.send(Server.rounds.move_deadline(q.id, round, Edit.of(was, was + 1h)))

  ann_id = id_of(q.admin, "ann")
  expect q.admin.send(Server.teams.unseat(q.red, ann_id)) fails e and e.kind is :forbidden
  expect q.admin.send(Server.people.withdraw(ann_id)) fails e and e.code == "in_use"
  q.admin.send(Server.people.withdraw(invitee_id))
}

// This sends generated requests as each kind of person, moves the clock and restarts the server.
test "no request breaks a rule or panics" (seed: request_search.Seed) with scenarios {
  set_time_limit(5m)
  request_search.run(play_with_auction, seed, set_up_for_search)
}

const only_for_organizers: List<Text> = [
  "/_calls/people/*", "/_calls/head_starts/*", "/_calls/rounds/*", "/_calls/setup/*",
  "/_calls/auctions/create", "/_calls/auctions/delete", "/_calls/teams/add", "/_calls/teams/rename",
  "/_calls/teams/remove",
]

// List what a lower role may use after `except`, so that a route that's added later is refused too.
const only_for_admins = """
  /_calls/people/* except /_calls/people/list /_calls/people/invite /_calls/people/withdraw
  /_calls/people/set_disabled
  """

// This is called for each of two users, on one server. If the test can't make an export work, it
// prints a line to add here, and a release waits for that.
fn set_up_users(name: Str) -> Customer {
  (signed_out, admin) = (joined("old-{name}"), signed_in("admin"))
  user = pledging_member(admin, name)
  draft_id = admin.send(Server.auctions.create("Draft"))
  _ = admin.send(saving(admin, draft_id, "5 MB ping", [("Pings", "p*"), ("Others", "*")]))
  expect signed_out.post("/_calls/sign_out", "").status() == 204
  ((clerk, _), (leaver, leaver_id)) =
    (invited("clerk-{name}", :organizer), invited("left-{name}", :organizer))
  Customer {
    people: [user],
    staff: [copy admin, copy clerk],  // They may see every user's data.
    staff_only: only_for_organizers,
    refused: [(signed_out, "/_calls/account/my_name"), (clerk, only_for_admins)],
    leavers: [(leaver, admin.new_call(Server.people.set_disabled(leaver_id, true)))],
  }
}

// Starts a server with an auction that's open, and a team in it for each of the two users.
fn play_with_auction(scene: fn()) {
  play(() => {
    admin = signed_in("admin")
    credits = access_test.names.map(name => Credit {
      team_id: admin.send(Server.teams.add(name)),
      amount: 4,
    })

    id = admin.send(Server.auctions.create("Q1"))
    _ = admin.send(saving(admin, id, "5 MB ping"))
    undivided = admin.send(Server.setup.current(id)).division
    _ = admin.send(Server.setup.save_division(id, Edit.of(undivided, Division {
      storage: 8,
      credits,
    })))

    seen = Seen.of(admin.send(Server.setup.current(id)))
    admin.send(Server.rounds.open(id, seen, Clock.now() + 168h, :day))
    scene()
  })
}

// The search copies these requests, which it seldom gets to work by itself.
fn set_up_for_search(name: Str) -> Customer {
  (customer, admin) = (set_up_users(name), signed_in("admin"))
  invitee_id = not_yet_joined(admin, "invitee-{name}")
  admin.send(Server.people.set_role(invitee_id, :organizer))
  admin.send(Server.people.withdraw(invitee_id))

  oldest = admin.send(Server.auctions.list()).last() else panic("one was opened")
  :bidding(round, was) = oldest.stage else panic("it's still open")
  _ = admin.send(Server.rounds.move_deadline(oldest.id, round, Edit.of(was, was + 1h)))
  customer
}

// Returns a member of the team with that name, who has made a pledge and changed her teammates.
fn pledging_member(admin: TestClient, name: Str) -> TestClient {
  roster = admin.send(Server.teams.roster())
  team = roster.teams.first_where(it => it.name == name) else panic("each user has a team")
  member = seated(admin, name, team.id)
  oldest = member.send(Server.auctions.list()).last() else panic("one was opened")
  member.send(confirming(member, oldest.id))
  _ = member.send(Server.pledges.set(oldest.id, :first, 1, Edit.of(0, 3)))

  teammate_id = not_yet_joined(admin, "teammate-{name}")
  member.send(Server.teams.seat(team.id, teammate_id))
  member.send(Server.teams.unseat(team.id, teammate_id))
  member.send(Server.teams.seat(team.id, teammate_id))
  member
}
