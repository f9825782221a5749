// The steps by which an organizer prepares an auction.
import ../../src/setup
import ./setup_credit { CreditForm }
import ./setup_lines { LinesForm }

pub view SetupSteps(id: Text) {
  live saved = Server.setup.current(id)

  if @saved is some(saved) {
    <section>
      <h2>"1. Paste sample lines"</h2>
      <LinesForm id={id} paste={saved.paste}/>
    </section>
    <section>
      <h2>"2. Divide the storage"</h2>
      <CreditForm id={id} saved={saved}/>
    </section>
  }
}
