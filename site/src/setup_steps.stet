// The steps by which an organizer prepares an auction.
import ../../src/setup
import ./setup_credit { CreditForm }
import ./setup_lines { LinesForm }
import ./setup_opening { OpeningForm }

pub view SetupSteps(id: Text) {
  live saved = Server.setup.current(id)
  var has_unsaved_lines = false
  var has_unsaved_credit = false

  if @saved is some(saved) {
    <section>
      <h2>"1. Paste sample lines"</h2>
      <LinesForm id={id} saved={saved.source} on.unsaved={@has_unsaved_lines = value}/>
    </section>
    <section>
      <h2>"2. Divide the storage"</h2>
      <CreditForm id={id} saved={saved} on.unsaved={@has_unsaved_credit = value}/>
    </section>
    <section>
      <h2>"3. Open bidding"</h2>
      <OpeningForm id={id} saved={saved} has_unsaved={@has_unsaved_lines or @has_unsaved_credit}/>
    </section>
  }
}
