// One lot in full, with the form for pledging on it.
import editing { Draft }
import form_state
import widgets/dialog
import widgets/toasts
import ../../share/stages { Round }
import ../../share/volumes { Megabytes }
import ../../src/board { Standing }
import ../../src/pledges { Wallet }
import ./lot_parts { LotLines, LotNumber, OutOfReach }

pub view LotDialog(standing: Standing, children: view(), on.close) {
  live lot = standing.lot

  <dialog.Dialog aria-label="Lot {@lot.number}" class="lot-dialog" on.close={on.close()}>
    <div class="stack">
      <div class="row">
        <LotNumber number={@lot.number}/>
        <h2>{@lot.section}</h2>
        <strong class="end">"{volumes.show(@lot.volume)} a day"</strong>
      </div>
      <p><LotLines lot={@lot}/></p>
      if standing.is_out_of_reach {
        <p class="reach">
          <OutOfReach/>
          " It needs {volumes.show(standing.shortfall)}, which is more than all the teams have left."
        </p>
      }
      <div>
        <small class="muted">
          "From {@lot.line_count.with_noun("sample line", "sample lines")}, such as"
        </small>
        <pre class="examples">{@lot.examples.join("\n")}</pre>
      </div>
      children()
    </div>
  </dialog.Dialog>
}

pub view PledgeForm(id: Text, round: Round, standing: Standing, wallet: Wallet, on.close) {
  live number = standing.lot.number
  live saved: Megabytes = wallet.pledges.first_where(it => it.lot_number == @number)?.amount else 0
  live most = wallet.free + @saved
  var draft = Draft.of(@saved)

  <form
    id="pledge"
    class="full"
    edits={edit @draft}
    key={@number}
    on.submit={
      await Server.pledges.set(id, round, @number, form)
      on.close()
    }
  >
    if wallet.first_round.get(@number) is some(earlier) {
      <p>
        "Your team has {volumes.show(earlier)} standing from the first round. This adds to that."
      </p>
    }
    <div>
      <label>
        "Your team's pledge, in MB"
        // With `required`, a blank field would stop "Withdraw" too. The draft refuses one anyway.
        <input
          name="amount"
          inputmode="numeric"
          value={edit @draft}
          aria-required="true"
          autofocus
        />
        <small>"You can pledge up to {volumes.show(@most)}."</small>
      </label>
    </div>
    <div class="row">
      for (label, parts) in shares key label {
        amount = standing.shortfall.ceil_div(parts)
        <button type="button" class="small" disabled={amount > @most} on.click={@draft.set(amount)}>
          "{label} · {amount.with_commas()}"
        </button>
      }
    </div>
    <p role="status" class="muted effect">{effect(@draft.value() else 0, standing, @most)}</p>
    <footer>
      <button class="primary">"Seal pledge"</button>
      <button type="button" on.click={on.close()}>"Cancel"</button>
      if @saved > 0 {
        <button
          type="button"
          class="ghost danger end"
          on.click={
            // The form knows which amount she was shown, and `saved` may be a newer one. The 0 goes
            // in as if she had typed it, or the page would warn that her own text was lost.
            await form_state.enter("pledge", "amount", "0")
            await Server.pledges.set(id, round, @number, form)
            toasts.show("The pledge on lot {@number} was withdrawn.")
            on.close()
          }
        >
          "Withdraw"
        </button>
      }
    </footer>
  </form>
}

const shares: [(Str, Int)] = [("All it needs", 1), ("Half", 2), ("A third", 3), ("A quarter", 4)]

fn effect(amount: Int, standing: Standing, most: Int) -> Text {
  needed = standing.shortfall
  if amount > most {
    "That's {volumes.show(amount - most)} more than your team has left."
  } else if amount == 0 {
    if standing.is_out_of_reach { return "" }
    "It needs {volumes.show(needed)}, from one team or several."
  } else if amount < needed {
    "Other teams would have to add {volumes.show(needed - amount)}. If they don't, this comes back in full when the auction ends."
  } else {
    "This keeps the lot, whatever the other teams do. Any excess comes back in proportion."
  }
}
