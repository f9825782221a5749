// The rules about people, teams, and who is on each. rules.stet says how to read them.
part of state

fn name_and_team_rules(before: State, after: State, edit tx: saved_state.Tx) {
  (user_id, is_organizer) = (copy tx.user_id, is_by_organizer(tx))

  // ## Proved

  kept_teams = tx.keeps_rule(
    "only an organizer can change the teams",
    is_organizer or teams_are_unchanged(before, after),
  )
  proved require kept_teams

  // ## Only checked on each save

  tx.guard_rule(
    "only an organizer can set someone else's name",
    is_organizer or only_sets_own_name(before, after, user_id),
  )

  tx.guard_rule("no two people or teams have the same name", new_names_are_free(before, after))
}

fn teams_are_unchanged(before: State, after: State) -> Bool {
  after.teams.all_changes(before.teams, (_, _, _) => false)
}

fn only_sets_own_name(before: State, after: State, user_id: Str) -> Bool {
  after.names.all_changes(before.names, (id, _, _) => id == user_id)
}

// Most screens show people and teams by name alone. Two that an earlier release saved may stay.
fn new_names_are_free(before: State, after: State) -> Bool {
  after.names.all_new_values(
    before.names,
    name => copy name,
    name => after.names.all().values().count(other => read_alike(other, name)) == 1,
  )
    and after.teams.all_new_values(
      before.teams,
      team => copy team.name,
      name => after.teams.all().values().count(other => read_alike(other.name, name)) == 1,
    )
}

// Whoever is on a team can read its sealed pledges. The first rule here says who may give or take a
// seat, and each of the others closes a gap that it leaves.
fn seat_rules(before: State, after: State, edit tx: saved_state.Tx) {
  (user_id, is_organizer) = (copy tx.user_id, is_by_organizer(tx))

  // ## Proved

  // During a round, an organizer has just two exceptions. She may give an empty team its first
  // member, and take the seat of someone whose name goes too, as when an invitation is withdrawn.
  kept_seats = tx.keeps_rule(
    "only a team decides who is on it during a round",
    seats_are_fair(before, after, user_id, is_organizer),
  )
  proved require kept_seats

  // The first rule judges each move alone, so someone could be taken off one team and then added to
  // another, and carry over what they know.
  kept_sides = tx.keeps_rule("nobody is on two teams in one round", nobody_crosses(before, after))
  proved require kept_sides

  // ## Proved, starting from valid rows

  // This keeps the exception for an empty team from giving pledges away. The proof also rests on
  // such a team's having a member, which `State.invariants` checks.
  by_consent = joins_are_by_consent(before, after, user_id)
  tx.guard_rule("only its members add someone to a team that has sealed pledges", by_consent)
  if not tx.skips_proof {
    proved require if before.is_valid() and before.has_no_orphan_sheet() { by_consent }
  }

  // ## Only checked on each save

  // This does the same for a team that has yet to pledge, but whose list a member has agreed to.
  tx.guard_rule(
    "only its members add someone to a team whose list has been confirmed",
    confirmed_lists_are_kept(before, after, user_id),
  )

  // This narrows the exception for a name that goes, since the account has to go too. Only
  // withdrawing an invitation removes one (main.stet), so its holder has never signed in.
  tx.guard_rule(
    "during a round, a seat only goes by a teammate or with its account",
    no_account_is_unseated(before, after, tx),
  )
}

// Otherwise an organizer could read a team's pledges by joining it, or by adding a friend.
fn seats_are_fair(before: State, after: State, user_id: Str, is_organizer: Bool) -> Bool {
  after.seats.all_changes(before.seats, (seated_id, old_seat, new_seat) => {
    if is_organizer and not before.is_bidding() { return true }
    if old_seat is some(was) and new_seat is none {
      return stays_on(before, after, user_id, was.team_id)
        or (is_organizer and not after.names.has(seated_id))
    }

    seat = new_seat else return true
    is_by_teammate = before.team_of(user_id) == seat.team_id
    is_first_member = is_organizer and before.team_size(seat.team_id) == 0
    old_seat is none and (is_by_teammate or is_first_member)
  })
}

// Whoever takes a teammate off has to stay, so it isn't herself, and the team keeps a member.
fn stays_on(before: State, after: State, user_id: Str, team_id: Str) -> Bool {
  before.team_of(user_id) == team_id and after.team_of(user_id) == team_id
}

fn nobody_crosses(before: State, after: State) -> Bool {
  if not (before.is_bidding() and after.is_bidding()) { return true }
  after.seats.all_changes(before.seats, (id, _, _) => keeps_their_side(before, after, id))
    and after.taken_off.all_changes(
      before.taken_off,
      (id, _, _) => keeps_their_side(before, after, id),
    )
}

fn keeps_their_side(before: State, after: State, user_id: Str) -> Bool {
  was = before.team_of(user_id) else before.taken_off.get(user_id) else return true
  side = after.team_of(user_id)
    else after.taken_off.get(user_id)
    else return not after.names.has(user_id)
  side == was
}

fn joins_are_by_consent(before: State, after: State, user_id: Str) -> Bool {
  after.seats.all_changes(before.seats, (_, _, new_seat) => {
    seat = new_seat else return true
    before.team_of(user_id) == seat.team_id or before.sheet_keys().all(key => key.1 != seat.team_id)
  })
}

// So a member's pledges are seen only by those she confirmed, or whom her team added afterwards.
fn confirmed_lists_are_kept(before: State, after: State, user_id: Str) -> Bool {
  after.seats.all_changes(before.seats, (_, _, new_seat) => {
    seat = new_seat else return true
    before.team_of(user_id) == seat.team_id or before.confirmed.all().keys().all(key => {
      before.confirmed.get(key) != seat.team_id or not is_open(before, key.0)
    })
  })
}

fn no_account_is_unseated(before: State, after: State, tx: saved_state.Tx) -> Bool {
  after.seats.all_changes(before.seats, (id, old_seat, _) => {
    seat = old_seat else return true
    not before.is_bidding()
      or stays_on(before, after, tx.user_id, seat.team_id)
      or tx.members.get(id) is none
  })
}
