// The first screen lists the auctions, and says how one works.
import icons { Icon }
import router
import widgets/dialog
import ../../share/stages { Stage }
import ../../share/volumes
import ../../src/account
import ../../src/auctions { Summary, Title }
import ../../src/head_starts
import ./layout { Shell }
import ./time_left { TimeLeft }

view AuctionsScreen() at "/" in Shell {
  live everything = await Server.auctions.list()
  live is_organizer = await Server.account.is_organizer()

  <title>"Auctions"</title>
  <header>
    <hgroup>
      <h1>"Auctions"</h1>
      <p>"There isn't room for every log line. Teams pool their credit to decide what stays."</p>
    </hgroup>
    if @is_organizer { <NewAuctionForm earlier={@everything}/> }
  </header>
  if @everything.is_empty() { <NoAuctions may_manage={@is_organizer}/> }
  <ul class="stack auctions">
    for auction in @everything {
      <AuctionRow auction={auction} may_manage={@is_organizer}/>
    }
  </ul>
  <HowItWorks/>
}

view NewAuctionForm(earlier: List<Summary>) {
  action start(title: Title, earlier_id: Text?) {
    skip if running

    id = match earlier_id {
      some(source) => await Server.head_starts.repeat(source, title)
      none => await Server.auctions.create(title)
    }

    router.push("/auctions/{id}")
  }

  <form class="row new-auction" on.submit={start(form)}>
    <div>
      <input name="title" aria-label="Title" placeholder="Title, such as Q2 2027" required/>
    </div>
    <div hidden={earlier.is_empty()}>
      <select name="earlier_id" aria-label="Start from">
        <option value="">"From scratch"</option>
        for auction in earlier {
          <option value={auction.id}>"A copy of {auction.title}"</option>
        }
      </select>
    </div>
    <button class="primary">"New auction"</button>
  </form>
}

view NoAuctions(may_manage: Bool) {
  <div class="empty">
    <p>"No auction has been set up yet."</p>
    if may_manage {
      <button
        on.click={
          id = await Server.head_starts.load_sample()
          router.push("/auctions/{id}")
        }
      >
        "Load a sample quarter"
      </button>
    }
  </div>
}

view AuctionRow(auction: Summary, may_manage: Bool) {
  <li class="card row" class.is-open={auction.stage is :bidding(_, _)}>
    <div class="about">
      <h2><a href="/auctions/{auction.id}">{auction.title}</a></h2>
      <span class="muted">{figures(auction)}</span>
    </div>
    if auction.stage is :bidding(_, closes_at) {
      <span>"Closes " <TimeLeft until={closes_at}/></span>
    }
    <StageBadge stage={auction.stage}/>
    if may_manage and auction.stage is :draft {
      <button
        class="ghost icon"
        aria-label="Delete {auction.title}"
        on.click={
          if await dialog.confirm(
            "Delete {auction.title}?",
            accept: "Delete",
            is_destructive: true,
          ) {
            await Server.auctions.delete(auction.id)
          }
        }
      >
        <Icon name={icons.trash_2}/>
      </button>
    }
  </li>
}

fn figures(auction: Summary) -> Text {
  (lots, volume) = (auction.lot_count.with_noun("lot", "lots"), volumes.show(auction.volume))
  if auction.lot_count == 0 {
    "No lots yet"
  } else if auction.stage is :settled(_) {
    "{lots} · kept {volumes.show(auction.volume_kept)} of {volume} a day"
  } else {
    "{lots} · {volume} a day, with room for {volumes.show(auction.storage)}"
  }
}

view StageBadge(stage: Stage) {
  match stage {
    :draft => <span class="badge">"Being prepared"</span>
    :bidding(:first, _) => <span class="badge primary">"Sealed round open"</span>
    :bidding(:rescue, _) => <span class="badge warning">"Rescue round open"</span>
    :settled(_) => <span class="badge success">"Settled"</span>
  }
}

view HowItWorks() {
  <section>
    <h2>"How it works"</h2>
    <ol class="how">
      <li>
        <h3>"Lots and credit"</h3>
        "Each kind of log line is a lot. The storage is divided among the teams as credit, and 1 MB of credit keeps 1 MB a day."
      </li>
      <li>
        <h3>"Sealed round"</h3>
        "Pledge your team's credit toward the lots that you rely on. A lot is kept if all the teams' pledges cover its volume."
      </li>
      <li>
        <h3>"Rescue round"</h3>
        "Everyone sees what fell short, and by how much. Pledges on those lots stand, and you get one more round to cover the gap."
      </li>
      <li>
        <h3>"The manual"</h3>
        "Each lot is marked keep or remove. Failed pledges return in full, and any excess returns in proportion."
      </li>
    </ol>
  </section>
}
