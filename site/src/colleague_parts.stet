// How a person is shown to a team. An organizer chooses their name, so it's the address that
// counts.
import avatar { Avatar }
import ../../src/teams { Colleague, ListedTeam }

const mark = "Possible look-alike"

pub view Members(team: ListedTeam) {
  if team.members.is_empty() { <p class="muted">"Nobody can bid for this team yet."</p> }
  <ul class="members">
    for member in team.members {
      <li class="row">
        <ColleagueLabel person={member}/>
        if team.removable_ids.has(member.id) {
          <button
            class="small take-off"
            aria-label="Take {member.name} off {team.name}"
            on.click={await Server.teams.unseat(team.id, member.id)}
          >
            "Take off"
          </button>
        }
      </li>
    }
  </ul>
}

view ColleagueLabel(person: Colleague) {
  <Avatar name={person.name}/>
  <div class="who">
    <div class="name">{person.name}</div>
    if person.email is some(email) {
      <div class="email">{email.text}</div>
      if email.may_be_lookalike { <span class="badge warning lookalike">{mark}</span> }
    }
  </div>
}

// The name comes last, so that it can't pose as an address or push the real one out of sight.
pub fn option_text(person: Colleague) -> Text {
  email = person.email else return person.name
  if email.may_be_lookalike {
    "{mark}: {email.text} · {person.name}"
  } else {
    "{email.text} · {person.name}"
  }
}
