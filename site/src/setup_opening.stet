// Where an organizer sets the deadline and opens the sealed round.
import calls
import locale
import widgets/dialog
import ../../share/rescue_lengths { RescueLength }
import ../../src/people { Person }
import ../../src/rounds
import ../../src/setup { Setup }
import ../../src/teams { ListedTeam }
import ./layout { Field }

pub view OpeningForm(id: Text, saved: Setup, has_unsaved: Bool) {
  var suggested = three_days_from(Clock.now())
  live decision = calls.deciding_on(saved)
  live unstaffed = saved.teams.filter(team => team.member_count == 0 and has_credit(saved, team.id))
  live roster = Server.teams.roster()
  live everyone = Server.people.list()
  live bidders = (@roster?.teams else []).filter(team => has_credit(saved, team.id))
  live locked_out = @bidders.filter(team => is_locked_out(team, @everyone else []))

  action open(closes_at: Moment, rescue_length: RescueLength) {
    skip if running

    if has_unsaved {
      fail calls.invalid("Save your changes to the steps above first.")
    }

    detail = "The selectors, the lots and the credit can't be changed after this. The sealed round closes {locale.date_time(closes_at)}."
    if await dialog.confirm("Open bidding?", detail: detail, accept: "Open") {
      await Server.rounds.open(id, @decision.seen, closes_at, rescue_length)
    }
  }

  <p class="muted">
    "Each round closes by itself at its deadline, or earlier if you say so. A rescue round lasts at least an hour, unless every team has finished. While a round is open, only a team's own members can change who is on it."
  </p>
  if not @unstaffed.is_empty() {
    <p class="alert warning">
      "Nobody is on {locale.list(@unstaffed.map(team => copy team.name))} yet, so nobody can pledge that credit."
    </p>
  }
  if not @locked_out.is_empty() {
    <p class="alert warning">
      "Everyone on {locale.list(@locked_out.map(team => copy team.name))} is disabled, so nobody can pledge that credit. Nobody can be added once bidding opens."
    </p>
  }
  <form class="full" on.submit={open(form)}>
    <div class="row schedule">
      <Field
        label="Sealed round closes"
        name="closes_at"
        type="datetime-local"
        value={@suggested}
        required
      />
      <label>
        "Rescue round lasts"
        <select name="rescue_length" value="day">
          for length in RescueLength.all { <option value={length.name}>{length.label}</option> }
        </select>
      </label>
    </div>
    <div><button class.primary={not has_unsaved}>"Open bidding"</button></div>
  </form>
}

fn three_days_from(now: Moment) -> Moment {
  on_the_hour =
    Moment.checked_from_ms(now.ms() - now.ms() % 1h.ms()) else panic("that's just before now")
  on_the_hour + 72h
}

fn has_credit(saved: Setup, team_id: Str) -> Bool {
  saved.division.credits.any(credit => credit.team_id == team_id and credit.amount > 0)
}

// Someone who has left keeps their seat, so their team doesn't count as empty.
fn is_locked_out(team: ListedTeam, everyone: [Person]) -> Bool {
  not team.members.is_empty()
    and team.members.all(member => everyone.any(it => it.id == member.id and it.is_disabled))
}
