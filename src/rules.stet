// The rules that every change to the saved data has to follow, whichever mutation or job makes it.
// If one is broken, nothing is saved. Each `proved require` shows that no change could break one.
part of state

pub State is saved_state.Stored {
  keeps_members = true
  keeps_jobs = true
  staff_role = Role.organizer.rank()  // The lowest rank for an export that takes `Staff`.

  fn rules(before: State, after: State, edit tx: saved_state.Tx) {
    // A new table won't compile until it's listed here.
    State { names, teams, seats, auctions, pastes } = after
    is_organizer = tx.role >= Role.organizer.rank()

    only_own_name = names.all_changes(before.names, (user_id, _, _) => user_id == tx.user_id)
    tx.guard_rule("only an organizer can set someone else's name", is_organizer or only_own_name)

    same_teams = teams.all_changes(before.teams, (_, _, _) => false)
    kept_teams = tx.keeps_rule("only an organizer can change the teams", is_organizer or same_teams)
    proved require kept_teams

    seats_are_fair = seats.all_changes(before.seats, (_, old_seat, new_seat) => {
      is_organizer or (old_seat is none and new_seat?.team_id == before.team_of(tx.user_id))
    })

    tx.guard_rule("only an organizer or a teammate can put someone on a team", seats_are_fair)

    same_auctions = auctions.all_changes(before.auctions, (_, _, _) => false)
      and pastes.all_changes(before.pastes, (_, _, _) => false)
    tx.guard_rule("only an organizer can change an auction", is_organizer or same_auctions)
  }
}
