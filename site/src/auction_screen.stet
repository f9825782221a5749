// One auction. What's shown depends on how far it has got.
import ../../src/account
import ../../src/auctions { Stage }
import ./layout { Shell }
import ./setup_steps { SetupSteps }

view AuctionScreen(id: Text) at "/auctions/{id}" in Shell {
  live auction = await Server.auctions.one(id)
  live is_organizer = await Server.account.is_organizer()

  <title>{@auction.title}</title>
  <header>
    <h1>{@auction.title}</h1>
    <Progress stage={@auction.stage}/>
  </header>
  if @is_organizer and @auction.stage is :draft { <SetupSteps id={id}/> }
}

const step_names: [Str] = ["Prepare", "Sealed round", "Rescue round", "Manual"]

table step_of(stage: Stage) -> Int {
  :draft               => 0
  :bidding(:first, _)  => 1
  :bidding(:rescue, _) => 2
  :settled(_)          => 3
}

view Progress(stage: Stage) {
  <ol class="progress" aria-label="Progress">
    for step, name in step_names key step {
      <li aria-current={if step == step_of(stage) { "step" }}>
        {name}
      </li>
    }
  </ol>
}
