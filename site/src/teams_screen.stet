// The teams, and who is on each.
import editing { Draft }
import icons { Icon }
import locale
import widgets/menus
import ../../src/teams { ListedTeam, Roster }
import ./colleague_parts { Members, option_text }
import ./layout { Shell }

view TeamsScreen() at "/teams" in Shell {
  live roster = await Server.teams.roster()

  <title>"Teams"</title>
  <header>
    <hgroup>
      <h1>"Teams"</h1>
      <p>"Any member can pledge their team's credit, and see its sealed pledges."</p>
    </hgroup>
    if @roster.may_manage { <NewTeamForm/> }
  </header>
  if @roster.is_bidding {
    <p class="alert">
      "A round is open. To keep pledges sealed, only a team's own members can add someone to it or take them off. Whoever is taken off can join no other team until no round is open."
    </p>
  }
  if @roster.teams.is_empty() { <p class="empty">"There are no teams yet."</p> }
  <div class="teams">
    for team in @roster.teams { <TeamCard team={team} roster={@roster}/> }
  </div>
  <p class="muted">
    if not @roster.unseated.is_empty() {
      <span>"Not on a team: {locale.list(@roster.unseated.map(person => copy person.name))}."</span>
    }
    if @roster.may_manage { " " <a href="/people">"Invite more people"</a> }
  </p>
}

view NewTeamForm() {
  <form
    class="row"
    on.submit={
      _ = await Server.teams.add(form)
      form.reset()
    }
  >
    <div><input name="name" aria-label="New team" placeholder="New team" required/></div>
    <button class="primary">"Add team"</button>
  </form>
}

view TeamCard(team: ListedTeam, roster: Roster) {
  var is_renaming = false

  <article class="card stack team" aria-label={team.name}>
    if @is_renaming {
      <RenameForm team={team} on.close={@is_renaming = false}/>
    } else {
      <div class="row">
        <h2>{team.name}</h2>
        if team.is_mine { <span class="badge primary">"Your team"</span> }
        if roster.may_manage {
          <menus.Menu class="ghost icon small end" aria-label="Change {team.name}">
            view label() { <Icon name={icons.ellipsis}/> }
            <menus.MenuItem on.click={@is_renaming = true}>"Rename"</menus.MenuItem>
            <menus.MenuItem on.click={await Server.teams.remove(team.id)}>"Remove"</menus.MenuItem>
          </menus.Menu>
        }
      </div>
    }
    <Members team={team}/>
    if team.may_add and not roster.unseated.is_empty() { <SeatForm team={team} roster={roster}/> }
  </article>
}

view SeatForm(team: ListedTeam, roster: Roster) {
  <form
    class="row"
    on.submit={
      await Server.teams.seat(team.id, form)
      form.reset()
    }
  >
    <select name="user_id" aria-label="New member of {team.name}" required>
      <option value="">"Choose someone…"</option>
      for person in roster.unseated { <option value={person.id}>{option_text(person)}</option> }
    </select>
    <button aria-label="Add to {team.name}">"Add"</button>
  </form>
}

view RenameForm(team: ListedTeam, on.close) {
  var draft = Draft.of(team.name)

  <form
    edits={edit @draft}
    key={team.id}
    on.submit={
      await Server.teams.rename(team.id, form)
      on.close()
    }
  >
    <div><input aria-label="Team name" value={edit @draft} required autofocus/></div>
    <footer>
      <button class="primary">"Save"</button>
      <button type="button" on.click={on.close()}>"Cancel"</button>
    </footer>
  </form>
}
