// The round that's open: its deadline, which teams have finished, and the organizer's controls.
import editing { Draft }
import icons { Icon }
import locale
import widgets/dialog
import ../../share/stages { Round }
import ../../src/board { Board }
import ../../src/pledges { Wallet }
import ../../src/rounds
import ./layout { Field }
import ./time_left { TimeLeft }

pub view RoundCard(board: Board, round: Round, closes_at: Moment, wallet: Wallet?) {
  live id = board.summary.id

  <article class="card stack round">
    <div>
      <h2>"Closes " <TimeLeft until={closes_at}/></h2>
      <small class="muted">{locale.date_time(closes_at)}</small>
    </div>
    <p class="tally">
      "{board.accounts.count(it => it.has_finished)} of {board.accounts.size.with_noun("team", "teams")} finished"
    </p>
    <ul class="finished" aria-label="Teams">
      for account in board.accounts {
        <li class="badge" class.success={account.has_finished}>
          if account.has_finished {
            <Icon name={icons.check}/> "{account.team} has finished"
          } else {
            {account.team}
          }
        </li>
      }
    </ul>
    if wallet is some(own) {
      <label>
        <input
          type="checkbox"
          checked={Server.pledges.set_finished.pending_for(@id)?.has_finished else own.has_finished}
          on.change={Server.pledges.set_finished(@id, round, checked)}
        />
        "Tell everyone that we've finished"
      </label>
    }
    if board.may_manage {
      <Controls board={board} round={round} closes_at={closes_at}/>
    }
  </article>
}

view Controls(board: Board, round: Round, closes_at: Moment) {
  var is_moving = false

  <div class="row">
    <button
      class="primary"
      on.click={
        if await dialog.confirm(
          "Close this round now?",
          detail: warning(board, round),
          accept: "Close it",
        ) {
          await Server.rounds.close(board.summary.id, round)
        }
      }
    >
      "Close round"
    </button>
    <button on.click={@is_moving = true}>"Move deadline"</button>
  </div>
  if @is_moving {
    <DeadlineDialog
      id={board.summary.id}
      round={round}
      closes_at={closes_at}
      on.close={@is_moving = false}
    />
  }
}

fn warning(board: Board, round: Round) -> Text {
  next = if round is :first { "the rescue round starts" } else { "the result is final" }
  effect: Text = "Everyone's pledges are revealed, and {next}."
  waiting = board.accounts.filter(it => not it.has_finished).map(it => copy it.team)
  if waiting.is_empty() { effect } else { "Not finished yet: {locale.list(waiting)}. {effect}" }
}

view DeadlineDialog(id: Text, round: Round, closes_at: Moment, on.close) {
  var draft = Draft.of(closes_at)

  <dialog.Dialog aria-label="Move the deadline" on.close={on.close()}>
    <form
      edits={edit @draft}
      key={id}
      on.submit={
        await Server.rounds.move_deadline(id, round, form)
        on.close()
      }
    >
      <h2>"Move the deadline"</h2>
      <Field label="This round closes" type="datetime-local" value={edit @draft} required/>
      <footer>
        <button class="primary">"Save"</button>
        <button type="button" on.click={on.close()}>"Cancel"</button>
      </footer>
    </form>
  </dialog.Dialog>
}
