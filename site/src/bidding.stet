// An auction while a round is open, and what members see of one that's being prepared.
import ../../share/stages { Round }
import ../../src/board { Board, Standing }
import ../../src/pledges { Wallet }
import ./confirm_card { ConfirmCard }
import ./credit_shares { CreditShares }
import ./lot_dialog { LotDialog, PledgeForm }
import ./lot_table { LotTable }
import ./parts_list { PartsList }
import ./round_card { RoundCard }
import ./wallet_card { WalletCard }

pub view BiddingCards(board: Board, round: Round, closes_at: Moment, wallet: Wallet?) {
  if wallet?.has_confirmed == false { <ConfirmCard auction_id={board.summary.id}/> }
  <div class="columns">
    if wallet is some(own) {
      <WalletCard wallet={own} round={round}/>
    } else {
      <article class="card stack wide">
        <CreditShares board={board}/>
        <p class="muted">
          "You're only watching, since you aren't on a "
          <a href="/teams">"team"</a>
          " that has credit."
        </p>
      </article>
    }
    <RoundCard board={board} round={round} closes_at={closes_at} wallet={wallet}/>
  </div>
}

// What's offered for the lot of a line that's looked up.
pub view LookupOffer(standing: Standing, may_pledge: Bool, on.choose) {
  if standing.verdict is not :short {
    <span class="badge success">"Already kept"</span>
  } else if may_pledge {
    <button class="small" on.click={on.choose()}>"Pledge on this lot"</button>
  }
}

pub view BiddingLots(board: Board, round: Round, wallet: Wallet?, edit chosen: Int?) {
  live short = board.standings.filter(standing => standing.verdict is :short)
  live kept = board.standings.filter(standing => standing.verdict is :kept)

  <section>
    <h2>
      if round is :first { "Lots" } else { "Lots that fell short" }
    </h2>
    <p class="muted">{advice(round)}</p>
    <Lots
      id={board.summary.id}
      standings={@short}
      round={round}
      wallet={wallet}
      chosen={edit @chosen}
    />
  </section>
  if not @kept.is_empty() {
    <section>
      <h2>"Already kept"</h2>
      <PartsList standings={@kept} label="Already kept"/>
    </section>
  }
  if wallet is not none { <section><CreditShares board={board}/></section> }
}

table advice(round: Round) -> Str {
  :first  => "A lot is kept if all the teams' pledges cover its volume. A pledge on one that falls short stays there for the rescue round."
  :rescue => "This is the last chance. The first round's pledges still stand, so a lot is saved if the new ones cover its shortfall."
}

pub view Upcoming(board: Board) {
  var chosen: Int? = none

  <p class="alert">
    "Bidding hasn't opened yet, so these lots and the teams' credit may still change."
  </p>
  if not board.accounts.is_empty() { <section><CreditShares board={board}/></section> }
  <section>
    <h2>"Lots"</h2>
    <Lots
      id={board.summary.id}
      standings={board.standings}
      round={:first}
      wallet={none}
      chosen={edit @chosen}
    />
  </section>
}

// `chosen` is the number of the lot whose dialog is open.
view Lots(id: Text, standings: List<Standing>, round: Round, wallet: Wallet?, edit chosen: Int?) {
  <LotTable
    standings={standings}
    wallet={wallet}
    shows_shortfall={round is :rescue}
    on.choose={@chosen = value}
  />
  if standings.first_where(it => @chosen == it.lot.number) is some(standing) {
    <LotDialog standing={standing} on.close={@chosen = none}>
      if wallet is some(own) and own.has_confirmed {
        <PledgeForm
          id={id}
          round={round}
          standing={standing}
          wallet={own}
          on.close={@chosen = none}
        />
      } else {
        if wallet is not none {
          <p class="alert">
            "Before you pledge, confirm your team's list at the top of this page."
          </p>
        }
        <div><button on.click={@chosen = none}>"Close"</button></div>
      }
    </LotDialog>
  }
}
