// A rescue round's first hour, in which teams have time to answer the shortfalls.
import calls { Edit, ExportCall }
import server/scenarios { TestClient, kill, start, wait }
import ./board
import ./main { play }
import ./pledges
import ./quarter { Quarter }
import ./rounds
import ./state { Stage }
import ./two_lots { just_opened, today_at }

with scenarios

fn wait_until(moment: Moment) { wait(moment - Clock.now()) }
fn stage(q: Quarter) -> Stage { q.bo.send(Server.board.of(q.id)).summary.stage }

fn finish(q: Quarter, member: TestClient) {
  member.send(Server.pledges.set_finished(q.id, :rescue, true))
}

fn moving_to(q: Quarter, closes_at: Moment) -> ExportCall<Moment> {
  :bidding(round, was) = stage(q) else panic("a round is open")
  Server.rounds.move_deadline(q.id, round, Edit.of(was, closes_at))
}

// The first round closed at 10:00 with no pledges. It's 10:20, and Red has finished.
fn waiting_for_blue() -> Quarter {
  (q, _) = just_opened()
  wait_until(today_at("10:20"))
  finish(q, q.ann)
  q
}

test "the rescue round can't be closed in the second that it opens" {
  play(() => {
    (q, _) = just_opened()
    q.admin.send(Server.rounds.close(q.id, :first))
    expect q.admin.send(Server.rounds.close(q.id, :rescue)) fails e
      and e.message.starts_with("Not finished yet: Red, Blue.")
  })
}

test "in its first hour, the rescue round closes once the last team has finished" {
  play(() => {
    q = waiting_for_blue()
    closing = Server.rounds.close(q.id, :rescue)
    expect q.admin.send(closing) fails e
      and e.message
        == "Not finished yet: Blue. You can close the rescue round anyway in 40 minutes, from 11:00:00 UTC."

    wait_until(today_at("10:30"))
    finish(q, q.bo)
    q.admin.send(closing)
    expect stage(q) is :settled(_)
  })
}

test "if a team never finishes, the rescue round can be closed after an hour" {
  play(() => {
    q = waiting_for_blue()
    kill()
    start([])
    wait_until(today_at("11:00") - 1s)
    expect q.admin.send(Server.rounds.close(q.id, :rescue)) fails e
      and e.message.contains("in 1 minute,")
    wait_until(today_at("11:00"))
    q.admin.send(Server.rounds.close(q.id, :rescue))
  })
}

test "the rescue round's deadline can't be moved into its first hour, even if all have finished" {
  play(() => {
    q = waiting_for_blue()
    if each(false, true) { finish(q, q.bo) }
    expect q.admin.send(moving_to(q, each(today_at("10:45"), today_at("11:00") - 1ms))) fails e
      and e.message
        == "A rescue round lasts at least an hour. This one's first hour ends in 40 minutes, at 11:00:00 UTC."
    _ = q.admin.send(moving_to(q, today_at("11:00")))
  })
}
