// Whose email addresses a member is shown, so that she can judge who reads her pledges.
import server/scenarios
import ./board
import ./main { play }
import ./pledges
import ./two_lots { just_opened }
import ./teams
import ./people

with scenarios

test "Ann is shown her teammate's address and that of someone she might add, but not a rival's" {
  play(() => {
    (q, _) = just_opened()
    roster = q.ann.post_call(Server.teams.roster())
    expect roster.contains("sam@elsewhere.example") and roster.contains("cy@example.com")
    for reply in [
      roster,
      q.ann.post_call(Server.board.of(q.id)),
      q.ann.post_call(Server.pledges.wallet(q.id)),
      q.ann.post_call(Server.people.list()),
    ] {
      expect not reply.contains("bo@")
    }
  })
}
