// Asks a member to confirm her team's list, before her first pledge in an auction.
import calls
import ../../src/teams { ListedTeam }
import ./colleague_parts { Members }

pub view ConfirmCard(auction_id: Text) {
  live roster = Server.teams.roster()

  if @roster?.teams.first_where(it => it.is_mine) is some(team) {
    <TeamToConfirm auction_id={auction_id} team={team}/>
  }
}

view TeamToConfirm(auction_id: Text, team: ListedTeam) {
  live decision = calls.deciding_on(team.members)

  <article class="card stack to-confirm">
    <h2>"Confirm who is on {team.name}"</h2>
    <p>
      <strong>"These people will see your pledges,"</strong>
      " and so will anyone whom your team adds later. An organizer chose their names, so go by their addresses, and take off anyone you don't know."
    </p>
    <Members team={team}/>
    <div>
      <button class="primary" on.click={await Server.teams.confirm(auction_id, @decision.seen)}>
        "Confirm this list"
      </button>
    </div>
  </article>
}
