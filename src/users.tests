// Scenes get their users from these helpers.
//
// `Server.FILE.NAME(…)` makes the call that the page would. A client's `send` sends it and returns
// the result, or fails as it would on the page. `post_call` returns the whole reply.
import calls { ExportCall, Seen }
import server/scenarios {
  Checkpoint, TestClient, anonymous, as_user, becomes_true, checkpoint, last_as_reply,
}
import ./account
import ./people
import ./reset
import ./roles { Role }
import ./teams

// The settings in `play` add an admin, who is `signed_in("admin")`.
pub fn signed_in(name: Str, domain: Str = "example.com") -> TestClient {
  signing_in = Server.account.sign_in("{name}@{domain}", "a-password")
  as_user(name).with_login(anonymous().post_call(signing_in))
}

// Returns someone whom the admin has invited, and their account's id.
pub fn invited(name: Str, role: Role = :member, domain: Str = "example.com") -> (TestClient, Text) {
  (admin, since) = (signed_in("admin"), checkpoint())
  admin.send(Server.people.invite(name, "{name}@{domain}", role))
  anonymous().send(Server.reset.set_password(mailed_code(name, since), "a-password"))
  (signed_in(name, domain: domain), id_of(admin, name))
}

pub fn joined(name: Str) -> TestClient { invited(name).0 }

// Returns the id of someone who has been invited, and hasn't used their link.
pub fn not_yet_joined(staff: TestClient, name: Str) -> Text {
  staff.send(Server.people.invite(name, "{name}@example.com", :member))
  id_of(staff, name)
}

pub fn id_of(staff: TestClient, name: Str) -> Text {
  everyone = staff.send(Server.people.list())
  copy (everyone.first_where(it => it.email.starts_with("{name}@")) else panic("not listed")).id
}

// Returns the code in the newest mail to them, which starts with a link that ends in it.
pub fn mailed_code(name: Str, since: Checkpoint) -> Text {
  to_them: Text = "MAIL {name.lower_ascii()}@"
  expect becomes_true(20s, () => not since.outgoing_calls(to_them).is_empty())
  line = copy last_as_reply(since.outgoing_calls(to_them)).body.lines()[0]
  Text(line.cut('#').1 else panic("it has a link"))
}

// Invites someone, and puts them on a team.
pub fn seated(organizer: TestClient, name: Str, team_id: Str) -> TestClient {
  (member, id) = invited(name)
  organizer.send(Server.teams.seat(team_id, id))
  member
}

// The call that confirms a member's team's list, as she sees it now.
pub fn confirming(member: TestClient, auction_id: Str) -> ExportCall<()> {
  teams = member.send(Server.teams.roster()).teams
  Server.teams.confirm(auction_id, Seen.of(teams.first_where(it => it.is_mine)?.members else []))
}
