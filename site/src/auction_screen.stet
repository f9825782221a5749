// One auction. What's shown depends on how far it has got.
import ../../src/auctions { Stage }
import ../../src/board
import ../../src/pledges
import ./bidding { Bidding, Upcoming }
import ./layout { Shell }
import ./manual { Manual }
import ./setup_steps { SetupSteps }

view AuctionScreen(id: Text) at "/auctions/{id}" in Shell {
  live shown = await Server.board.of(id)
  live wallet = await Server.pledges.wallet(id)
  live auction = @shown.summary

  <title>{@auction.title}</title>
  <header>
    <h1>{@auction.title}</h1>
    <Progress stage={@auction.stage}/>
  </header>
  match @auction.stage {
    :draft => if @shown.may_manage { <SetupSteps id={id}/> } else { <Upcoming board={@shown}/> }
    // The key closes a form that was begun in the round before.
    :bidding(round, closes_at) => <Bidding
      key={round}
      board={@shown}
      round={round}
      closes_at={closes_at}
      wallet={@wallet}
    />
    :settled(at) => <Manual board={@shown} settled_at={at}/>
  }
}

const step_names: [Str] = ["Prepare", "Sealed round", "Rescue round", "Manual"]

table step_of(stage: Stage) -> Int {
  :draft               => 0
  :bidding(:first, _)  => 1
  :bidding(:rescue, _) => 2
  :settled(_)          => 3
}

view Progress(stage: Stage) {
  <ol class="progress" aria-label="Progress">
    for step, name in step_names key step {
      <li aria-current={if step == step_of(stage) { "step" }}>
        {name}
      </li>
    }
  </ol>
}
