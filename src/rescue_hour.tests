// A rescue round's first hour, in which teams have time to answer the shortfalls.
import calls { Edit, ExportCall }
import tasks
import test_tabs { css }
import server/scenarios { kill, start, wait }
import ./main { play }
import ./people
import ./pledges
import ./quarter { Lag, Quarter, opened, opened_with_sam, today_at }
import ./rounds
import ./teams
import ./users { id_of, not_yet_joined }

with scenarios

fn wait_until(moment: Moment) { wait(moment - Clock.now()) }

fn moving_to(q: Quarter, closes_at: Moment) -> ExportCall<Moment> {
  :bidding(round, was) = q.stage() else panic("a round is open")
  Server.rounds.move_deadline(q.id, round, Edit.of(was, closes_at))
}

// The first round closed at 10:00 with no pledges. It's 10:20, and Red has finished. A round closes
// some milliseconds after its deadline, so this also returns just when the hour is up.
fn waiting_for_blue() -> (Quarter, Moment) {
  (q, _) = opened_with_sam()
  wait_until(today_at("10:20") + 1s)
  q.finish_rescue([copy q.ann])
  :bidding(:rescue, a_day_on) = q.stage() else panic("both lots are short")
  (q, a_day_on - 23h)
}

test "the rescue round can't be closed in the second that it opens" {
  play(() => {
    (q, _) = opened_with_sam()
    q.close(:first)
    expect q.admin.send(Server.rounds.close(q.id, :rescue)) fails e
      and e.message.starts_with("Not finished yet: Red, Blue.")
  })
}

test "in its first hour, the rescue round closes once the last team has finished" {
  play(() => {
    (q, _) = waiting_for_blue()
    closing = Server.rounds.close(q.id, :rescue)
    expect q.admin.send(closing) fails e
      and e.message
        == "Not finished yet: Blue. You can close the rescue round anyway in 40 minutes, at 11:00:01 UTC."

    wait_until(today_at("10:30"))
    q.finish_rescue([copy q.bo])
    q.admin.send(closing)
    expect q.stage() is :settled(_)
  })
}

test "if a team never finishes, the rescue round can be closed after an hour" {
  play(() => {
    (q, eleven) = waiting_for_blue()
    kill()
    start([])
    wait_until(eleven - 1s)
    expect q.admin.send(Server.rounds.close(q.id, :rescue)) fails e
      and e.message.contains("in 1 minute,")
    wait_until(eleven)
    q.close(:rescue)
  })
}

test "the rescue round's deadline can't be moved into its first hour, even if all have finished" {
  play(() => {
    (q, eleven) = waiting_for_blue()
    if each(false, true) { q.finish_rescue([copy q.bo]) }
    expect q.admin.send(moving_to(q, each(today_at("10:45"), eleven - 1ms))) fails e
      and e.message
        == "A rescue round lasts at least an hour. This one's first hour ends in 40 minutes, at 11:00:01 UTC."
    _ = q.admin.send(moving_to(q, eleven))
  })
}

test "a team that has credit is waited for if it has any member, even an invited or a disabled one" {
  play(() => {
    q = opened()
    q.close(:first)
    q.finish_rescue([copy q.ann])
    q.admin.send(Server.people.set_disabled(id_of(q.admin, "bo"), true))
    is_green_staffed = each(false, true)
    if is_green_staffed {
      q.admin.send(Server.teams.seat(q.green, not_yet_joined(q.admin, "cy")))
    }

    expect q.admin.send(Server.rounds.close(q.id, :rescue)) fails e
      and e.message.cut('.').0
        == if is_green_staffed { "Not finished yet: Blue, Green" } else { "Not finished yet: Blue" }
  })
}

test "a team that has no credit isn't waited for" {
  play(() => {
    (q, others) = opened_with_sam()
    q.admin.send(Server.teams.seat(q.green, others.cy_id))
    q.close(:first)
    q.finish_rescue([copy q.ann, copy q.bo])
    q.close(:rescue)
  })
}

test "of closing the rescue round and a team's taking back its word, just one succeeds" (
  lags: [Lag; 2],
) {
  play(() => {
    q = opened()
    q.close(:first)
    q.finish_rescue([copy q.ann, copy q.bo])
    simulate(only: [], () => {
      are_done = tasks.map_index(2, i => {
        wait(1ms * lags[i])
        reply = if i == 0 {
          q.admin.post_call(Server.rounds.close(q.id, :rescue))
        } else {
          q.bo.post_call(Server.pledges.set_finished(q.id, :rescue, false))
        }

        reply.status() < 300
      })

      expect are_done[0] != are_done[1] and (q.stage() is :settled(_)) == are_done[0]
    })
  })
}

test "the organizer's screen says why the rescue round can't end yet" with test_tabs {
  play(() => {
    (q, _) = waiting_for_blue()
    tab = q.admin.open_tab(q.address())
    tab.click("Close round")
    tab.click("Close it")
    expect tab.has_text(css("body"), "Blue. You can close the rescue round anyway in 40 minutes")
    tab.click("Move deadline")
    tab.type("This round closes", "2027-03-01T10:45")
    tab.click("Save")
    expect tab.has_text(css("dialog"), "A rescue round lasts at least an hour.")
  })
}
