// Where an organizer divides the storage among the teams.
import editing { Draft }
import ../../share/volumes
import ../../src/setup { Setup }
import ./layout { Field }

pub view CreditForm(id: Text, saved: Setup, on.unsaved: Bool) {
  var draft = Draft.of(saved.division)
  live storage = @draft.storage.value() else 0
  live left = @storage - @draft.credits.sum(credit => Int(credit.amount.value() else 0))
  live is_changed = @draft.value() != saved.division

  task report_changes {
    restart on @is_changed

    on.unsaved(@is_changed)
  }

  // What doesn't divide evenly goes to the first teams, a megabyte each.
  fn split_evenly() {
    count = @draft.credits.size
    for i in 0..count {
      extra = if i < @storage % count { 1 } else { 0 }
      @draft.credits[i].amount.set(@storage / count + extra)
    }
  }

  <p class="muted">
    "1 MB of credit keeps 1 MB of logs a day. A team with no credit sits this auction out. "
    <a href="/teams">"Manage teams"</a>
  </p>
  <form
    class="full"
    edits={edit @draft}
    key={id}
    on.submit={await Server.setup.save_division(id, form)}
  >
    <div class="credit-fields storage">
      <Field label="Storage, in MB a day" inputmode="numeric" value={edit @draft.storage}/>
    </div>
    if @draft.credits.is_empty() {
      <p class="empty">"There are no teams to give credit to yet."</p>
    }
    <div class="credit-fields">
      for i, credit in @draft.credits {
        team = saved.teams.first_where(it => credit.team_id.value() == it.id) else continue
        <Field label={team.name} inputmode="numeric" value={edit @draft.credits[i].amount}/>
      }
    </div>
    <div class="row">
      <button class.primary={@is_changed}>"Save credit"</button>
      <button type="button" on.click={split_evenly()}>"Split evenly"</button>
      <span class={if @left < 0 { "danger" } else { "muted" }} role="status">
        {balance(@left)}
      </span>
      if @is_changed { <span class="badge warning">"Not saved yet"</span> }
    </div>
  </form>
}

fn balance(left: Int) -> Text {
  if left < 0 {
    "{volumes.show(-left)} more than the storage"
  } else {
    "{volumes.show(left)} left to give out"
  }
}
