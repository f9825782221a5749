// The rules about sealed pledges, and what else a team says in a round. rules.stet says how to read
// them.
part of state

fn pledge_rules(before: State, after: State, edit tx: saved_state.Tx) {
  (user_id, now) = (copy tx.user_id, tx.now)

  // ## Proved

  kept_members = tx.keeps_rule(
    "only a team's members change its pledges",
    pledges_are_own(before, after, user_id),
  )
  proved require kept_members

  kept_consent = tx.keeps_rule(
    "a member pledges only once she has confirmed her team's list",
    pledges_are_confirmed(before, after, user_id),
  )
  proved require kept_consent

  kept_confirmations = tx.keeps_rule(
    "a member confirms only for herself, once bidding has opened, and that lasts",
    confirmations_are_own(before, after, user_id),
  )
  proved require kept_confirmations

  kept_deadline = tx.keeps_rule(
    "pledges are only made before the deadline",
    pledges_are_in_time(before, after, now),
  )
  proved require kept_deadline

  kept_credit =
    tx.keeps_rule("a team never commits more than it holds", pledges_are_affordable(before, after))
  proved require kept_credit

  kept_short = tx.keeps_rule(
    "a lot that's kept takes no more pledges",
    pledges_are_on_short_lots(before, after),
  )
  proved require kept_short

  kept_secret = tx.keeps_rule(
    "a pledge changes nothing that others can see",
    pledges_leave_no_trace(before, after),
  )
  proved require kept_secret

  kept_voice = tx.keeps_rule(
    "only a team's members say that it has finished",
    finishing_is_own(before, after, user_id),
  )
  proved require kept_voice
}

// A sheet is only removed by the change that reveals it.
fn pledges_are_own(before: State, after: State, user_id: Str) -> Bool {
  after.sheets.all_changes(before.sheets, ((id, team_id), _, new_sheet) => {
    stored = new_sheet else return has_closed(before, after, id)
    stored.owner == team_id and before.seats.get(user_id)?.team_id == team_id
  })
}

fn pledges_are_confirmed(before: State, after: State, user_id: Str) -> Bool {
  after.sheets.all_changes(before.sheets, ((id, team_id), _, new_sheet) => {
    new_sheet is none or before.confirmed.get((id, user_id)) == team_id
  })
}

// Before bidding opens, an organizer could still change the list.
fn confirmations_are_own(before: State, after: State, user_id: Str) -> Bool {
  after.confirmed.all_changes(before.confirmed, ((id, confirmer_id), _, new_team) => {
    team_id = new_team else return false
    confirmer_id == user_id and before.team_of(user_id) == team_id and is_open(before, id)
  })
}

fn pledges_are_in_time(before: State, after: State, now: Moment) -> Bool {
  after.sheets.all_changes(before.sheets, ((id, _), _, new_sheet) => {
    new_sheet is none
      or (after.auctions.get(id)?.stage is some(:bidding(_, closes_at)) and now < closes_at)
  })
}

fn pledges_are_affordable(before: State, after: State) -> Bool {
  after.sheets.all_changes(before.sheets, ((id, team_id), _, new_sheet) => {
    stored = new_sheet else return true
    sheet = stored.read(private_rows.read_as(team_id)) else return false
    book = after.auctions.get(id)?.ledger else return false
    book.place_of(team_id) is some(place) and book.total(sheet.pledges) <= book.spendable(place)
  })
}

// Otherwise a kept lot's excess wouldn't return in proportion to its pledges. A pledge that's left
// as it was needs no test, since a lot is only kept by the change that reveals every sheet.
fn pledges_are_on_short_lots(before: State, after: State) -> Bool {
  after.sheets.all_changes(before.sheets, ((id, team_id), old_sheet, new_sheet) => {
    stored = new_sheet else return true
    sheet = stored.read(private_rows.read_as(team_id)) else return false
    book = after.auctions.get(id)?.ledger else return false
    sheet.pledges.all((number, amount) => {
      is_as_it_was = old_sheet is some(was)
        and was.read(private_rows.read_as(team_id))?.pledges.get(number) == amount
      is_as_it_was
        or (book.lots.first_where(it => it.number == number) is some(lot) and book.is_short(lot))
    })
  })
}

fn pledges_leave_no_trace(before: State, after: State) -> Bool {
  State { names, teams, seats, taken_off, auctions, pastes, confirmed, finished, sheets } = after
  sheets.all_changes(before.sheets, (_, _, new_sheet) => new_sheet is none)
    or (names.all_changes(before.names, (_, _, _) => false)
      and teams.all_changes(before.teams, (_, _, _) => false)
      and seats.all_changes(before.seats, (_, _, _) => false)
      and taken_off.all_changes(before.taken_off, (_, _, _) => false)
      and auctions.all_changes(before.auctions, (_, _, _) => false)
      and pastes.all_changes(before.pastes, (_, _, _) => false)
      and confirmed.all_changes(before.confirmed, (_, _, _) => false)
      and finished.all_changes(before.finished, (_, _, _) => false))
}

fn finishing_is_own(before: State, after: State, user_id: Str) -> Bool {
  after.finished.all_changes(before.finished, ((_, team_id), _, _) => {
    before.seats.get(user_id)?.team_id == team_id
  })
}
