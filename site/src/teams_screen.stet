// The teams.
import ../../src/teams
import ./layout { Shell }

view TeamsScreen() at "/" in Shell {
  live roster = await Server.teams.roster()

  <title>"Teams"</title>
  <header>
    <hgroup>
      <h1>"Teams"</h1>
      <p>"Any member can pledge their team's credit, and see its sealed pledges."</p>
    </hgroup>
    if @roster.may_manage { <NewTeamForm/> }
  </header>
  if @roster.teams.is_empty() { <p class="empty">"There are no teams yet."</p> }
  <div class="teams">
    for team in @roster.teams {
      <article class="card stack team"><h2>{team.name}</h2></article>
    }
  </div>
}

view NewTeamForm() {
  <form
    class="row"
    on.submit={
      _ = await Server.teams.add(form)
      form.reset()
    }
  >
    <div><input name="name" aria-label="New team" placeholder="New team" required/></div>
    <button class="primary">"Add team"</button>
  </form>
}
