// The teams that share the log store, and who is on each.
import calls { Edit, Seen }
import unicode
import server/backend { Staff, Tx, User }
import server/members { Members }
import ./access
import ./account
import ./lookalikes { is_outside_ascii, read_alike }
import ./state { Seat, State, Team, database }

pub type TeamName = state.TeamName

pub data Email { text: Text, may_be_lookalike: Bool }

// `email` is none if the user may not see it.
pub data Colleague { key id: Text, name: Text, email: Email? }

pub data ListedTeam {
  key id: Text,
  name: TeamName,
  members: List<Colleague>,
  is_mine: Bool,
  may_add: Bool,
  removable_ids: List<Text>,
}

pub data Roster {
  teams: List<ListedTeam>,
  unseated: List<Colleague>,
  may_manage: Bool,
  is_bidding: Bool,
}

// A query that reads the accounts can't take the State as a parameter.
export query roster(user: User) -> Roster { Roster(database.state(), database.members(), user) }

pub fn Roster.new(db: State, accounts: Members, user: User) -> Roster {
  // Other teams' addresses stay hidden from members.
  claim access.is_organizer(user) or every team in result.teams {
    db.seats.row(user.id)?.team_id == team.id
      or every member in team.members { member.email is none }
  }

  teams = db.teams.all().map(row => ListedTeam {
    id: row.key(),
    name: row.value().name,
    members: members_of(db, accounts, user, row.key()),
    is_mine: db.team_of(user.id) == row.key(),
    may_add: access.seating_refusal(db, user, row.key()) is none,
    removable_ids: db.seat_holders(row.key())
      .filter(id => access.unseating_refusal(db, user, row.key(), id) is none),
  })

  unseated =
    colleagues(db, accounts, user, db.names.all().keys().filter(id => not db.seats.has(id)))
  Roster { teams, unseated, may_manage: access.is_organizer(user), is_bidding: db.is_bidding() }
}

fn members_of(db: State, accounts: Members, user: User, team_id: Str) -> List<Colleague> {
  claim access.is_organizer(user)
    or db.seats.row(user.id)?.team_id == team_id
    or every member in result { member.email is none }

  colleagues(db, accounts, user, db.seat_holders(team_id))
}

fn colleagues(db: State, accounts: Members, user: User, user_ids: [Text]) -> List<Colleague> {
  claim every person in result {
    user_ids.has(person.id) and (person.email is none or access.may_see_email(db, user, person.id))
  }

  named = user_ids.map(id => Colleague {
    id,
    name: account.name_of(db, id),
    email: if access.may_see_email(db, user, id) { email_of(accounts, id) } else { none },
  })

  named.sorted_by(colleague => unicode.name_key(colleague.name))
}

fn email_of(accounts: Members, id: Str) -> Email? {
  text = (try accounts.get(id)).name
  Email { text, may_be_lookalike: is_outside_ascii(text) }
}

export mutation add(_: Staff, edit db: State, edit tx: Tx, name: TeamName) -> Text {
  id = tx.new_id()
  check_name_is_free(db, id, name)
  db.teams.insert(id, Team { name })
  id
}

export mutation rename(_: Staff, edit db: State, id: Text, name: Edit<TeamName>) -> TeamName {
  new_name = name.over(find(db, id).name)
  check_name_is_free(db, id, new_name)
  db.teams.put(id, Team { name: new_name })
  new_name
}

export mutation remove(_: Staff, edit db: State, id: Text) {
  if db.team_size(id) > 0 { fail calls.invalid("That team still has members.") }
  for auction in db.auctions.all().values() {
    if auction.ledger.place_of(id) is not none {
      fail calls.invalid("That team has credit in {auction.title}, so it has to stay.")
    }
  }

  db.teams.remove(id)
}

export mutation seat(user: User, edit db: State, team_id: Text, user_id: Text) {
  access.check_may_seat(db, user, team_id)
  _ = find(db, team_id)
  if not db.names.has(user_id) {
    fail calls.not_found("That person no longer has an account.")
  }

  if db.seats.has(user_id) { fail calls.invalid("That person is already on a team.") }
  if db.taken_off.get(user_id) is some(last_team) and last_team != team_id {
    fail calls.invalid(
      "That person was taken off {db.team_name(last_team)} during a round, so they can't join another team until no round is open."
    )
  }

  db.seats.insert(user_id, Seat { team_id })
}

// Naming the team keeps a screen that's out of date from taking someone off their new one.
export mutation unseat(user: User, edit db: State, team_id: Text, user_id: Text) {
  access.check_may_unseat(db, user, team_id, user_id)
  if db.team_of(user_id) != team_id { fail calls.invalid("That person has already left the team.") }
  db.seats.remove(user_id)
  if db.is_bidding() { db.taken_off.put(user_id, team_id) }
}

// The user agrees that her team's members, as the roster showed them, will see her pledges.
export mutation confirm(
  user: User,
  edit db: State,
  edit tx: Tx,
  auction_id: Text,
  seen: Seen<List<Colleague>>,
) {
  // Nobody is on her team whom she wasn't shown.
  claim if succeeds {
    every id: Text {
      if db.seats.row(id) == db.seats.row(user.id) { seen.value.any(shown => shown.id == id) }
    }
  }

  auction = access.auction(db, auction_id)
  (team_id, _) = access.bidder(db, user, auction)
  if auction.stage is not :bidding(_, _) { fail calls.invalid("No round of this auction is open.") }
  seen.check_unchanged(
    members_of(db, tx.members, user, team_id),
    message: "Your team's list has changed since you saw it. Check it again before you confirm.",
  )

  db.confirmed.put((auction_id, user.id), team_id)
}

fn find(db: State, id: Str) -> Team {
  db.teams.get(id) else fail calls.not_found("That team has been removed.")
}

fn check_name_is_free(db: State, id: Str, name: Str) {
  if id_by_name(db, name) is some(holder) and holder != id {
    fail calls.invalid("There's already a team with that name.", field: "name")
  }
}

pub fn id_by_name(db: State, name: Str) -> Text? {
  for row in db.teams.all() {
    if read_alike(row.value().name, name) { return row.key() }
  }

  none
}
