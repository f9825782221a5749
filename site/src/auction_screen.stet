// One auction. What's shown depends on how far it has got.
import ../../share/stages { Round, Stage }
import ../../src/board { Board }
import ../../src/pledges { Wallet }
import ./bidding { BiddingCards, BiddingLots, LookupOffer, Upcoming }
import ./layout { Shell }
import ./line_lookup { LineLookup }
import ./manual { Manual, TitleBlock }
import ./parts_list { Stamp }
import ./setup_steps { SetupSteps }

view AuctionScreen(id: Text) at "/auctions/{id}" in Shell {
  live shown = await Server.board.of(id)
  live wallet = await Server.pledges.wallet(id)
  live auction = @shown.summary

  <title>{@auction.title}</title>
  <header>
    <h1>{@auction.title}</h1>
    <Progress stage={@auction.stage}/>
  </header>
  if @auction.stage is not :draft {
    <Opened board={@shown} wallet={@wallet}/>
  } else if @shown.may_manage {
    <SetupSteps id={id}/>
  } else {
    <Upcoming board={@shown}/>
  }
}

// When a round closes, what's above and below the lookup is replaced, and the keys close any form
// that was begun. The lookup itself has to stay, or Stet would warn that its line wasn't saved.
view Opened(board: Board, wallet: Wallet?) {
  live stage = board.summary.stage

  // The lot whose dialog is open. Each round has its own, so that it doesn't reopen in the next.
  var chosen: List<Int?> = List.filled(Round.all.size, none)

  if @stage is :bidding(round, closes_at) {
    <BiddingCards key={round} board={board} round={round} closes_at={closes_at} wallet={wallet}/>
  } else if @stage is :settled(at) {
    <TitleBlock board={board} settled_at={at}/>
  }
  <LineLookup standings={board.standings}>
    view verdict(standing) {
      if @stage is :bidding(round, _) {
        <LookupOffer
          standing={standing}
          may_pledge={wallet is not none}
          on.choose={@chosen[Int(round)] = standing.lot.number}
        />
      } else {
        <Stamp is_kept={standing.verdict is not :short}/>
      }
    }
  </LineLookup>
  if @stage is :bidding(round, _) {
    // allow(old-index): each round's item stays in its place.
    <BiddingLots
      key={round}
      board={board}
      round={round}
      wallet={wallet}
      chosen={edit @chosen[Int(round)]}
    />
  } else {
    <Manual board={board}/>
  }
}

const step_names: [Str] = ["Prepare", "Sealed round", "Rescue round", "Manual"]

view Progress(stage: Stage) {
  <ol class="progress" aria-label="Progress">
    for step, name in step_names key step {
      <li aria-current={if step == stage.step() { "step" }}>
        {name}
      </li>
    }
  </ol>
}
