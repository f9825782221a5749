// The teams that share the log store.
import calls
import unicode
import server/backend { Staff, Tx, User }
import ./access
import ./state { State, Team }

pub type TeamName = state.TeamName

pub data ListedTeam { key id: Text, name: TeamName }
pub data Roster { teams: List<ListedTeam>, may_manage: Bool }

export query roster(user: User, db: State) -> Roster {
  teams = db.teams.all().map(row => ListedTeam { id: row.key(), name: row.value().name })
  Roster { teams, may_manage: access.is_organizer(user) }
}

export mutation add(_: Staff, edit db: State, edit tx: Tx, name: TeamName) -> Text {
  if id_by_name(db, name) is not none {
    fail calls.invalid("There's already a team with that name.", field: "name")
  }

  id = tx.new_id()
  db.teams.insert(id, Team { name })
  id
}

pub fn id_by_name(db: State, name: Str) -> Text? {
  for row in db.teams.all() {
    if unicode.name_key(row.value().name) == unicode.name_key(name) { return row.key() }
  }

  none
}
