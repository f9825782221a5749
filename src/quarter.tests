// The auction that most scenes use.
//
//     Lot 1  health check  600 MB      Red    500 MB of credit  Ann
//     Lot 2  cache miss    300 MB      Blue   300 MB            Bo
//     Lot 3  card declined 200 MB      Green  100 MB            nobody
//     Lot 4  webhook sent  100 MB      and 100 MB of the storage isn't given out
import calls { Edit, ExportCall, Seen }
import server/scenarios { TestClient }
import ../share/rescue_lengths { RescueLength }
import ../share/selectors { Selectors }
import ../share/stages { Round }
import ../share/volumes { Megabytes }
import ../share/web_and_jobs { selectors_of }
import ./auctions
import ./ledger { Credit }
import ./pledges { Wallet }
import ./rounds
import ./setup { Division, Source }
import ./teams
import ./users { confirming, seated, signed_in }

pub data Quarter {
  id: Text,
  red: Text,
  blue: Text,
  green: Text,
  admin: TestClient,
  ann: TestClient,
  bo: TestClient,
}

// How many milliseconds a caller in a race sets off after the start. Drawing these also gets a race
// run in some 200 orders, where a scene with no parameters gets under ten.
pub type Lag = Int where 0 <= it <= 3

const lines = """
  # Web
  600 MB health check 1
  300 MB cache miss 2
  # Payments
  150 MB card 3 declined
  50 MB card 4 declined
  100 MB webhook 5 sent
  """

pub fn prepared() -> Quarter { prepared_with(lines, [500, 300, 100]) }

// `amounts` has the credit of Red, Blue and Green.
pub fn prepared_with(paste: Str, amounts: [Megabytes], chosen: [(Str, Str)] = []) -> Quarter {
  admin = signed_in("admin")
  team_ids = ["Red", "Blue", "Green"].map(name => admin.send(Server.teams.add(name)))
  [red, blue, green] = team_ids else panic("three were added")
  id = admin.send(Server.auctions.create("Q1"))
  _ = admin.send(saving(admin, id, paste, chosen))

  credits = List.filled_by(3, place => Credit { team_id: team_ids[place], amount: amounts[place] })
  undivided = admin.send(Server.setup.current(id)).division
  _ = admin.send(Server.setup.save_division(id, Edit.of(undivided, Division {
    storage: 1000,
    credits,
  })))

  (ann, bo) = (seated(admin, "ann", red), seated(admin, "bo", blue))
  Quarter { id, red, blue, green, admin, ann, bo }
}

// The call that replaces whatever lines and selectors the auction has now.
pub fn saving(
  organizer: TestClient,
  id: Str,
  paste: Str,
  chosen: [(Str, Str)] = [],
) -> ExportCall<Source> {
  was = organizer.send(Server.setup.current(id)).source
  Server.setup.save_lots(id, Edit.of(was, Source {
    paste,
    selectors: Selectors(selectors_of(chosen)),
  }))
}

// The first round closes in two hours, and the rescue round lasts for one. Ann and Bo have
// confirmed their teams' lists.
pub fn opened() -> Quarter {
  quarter = prepared()
  quarter.admin.send(quarter.opening(Clock.now() + 2h))
  quarter.confirm([copy quarter.ann, copy quarter.bo])
  quarter
}

pub fn Quarter.opening(self, closes_at: Moment, rescue: RescueLength = :hour) -> ExportCall<()> {
  Server.rounds.open(@id, Seen.of(@admin.send(Server.setup.current(@id))), closes_at, rescue)
}

pub fn Quarter.confirm(self, members: [TestClient]) {
  for member in members { member.send(confirming(member, @id)) }
}

pub fn Quarter.address(self) -> Text { "/auctions/{@id}" }

// The call for a lot on which the caller's team has pledged `was` so far in this round.
pub fn Quarter.pledge(
  self,
  round: Round,
  lot_number: Int,
  amount: Int,
  was: Int = 0,
) -> ExportCall<Megabytes> {
  Server.pledges.set(@id, round, lot_number, Edit.of(Megabytes(was), Megabytes(amount)))
}

pub fn Quarter.wallet(self, member: TestClient) -> Wallet {
  member.send(Server.pledges.wallet(@id)) else panic("they have no credit")
}

// Lot 2 is kept with an excess, lot 3 is rescued with one, lot 1 fails and lot 4 gets no pledges.
pub fn settled() -> Quarter {
  q = opened()
  for (lot_number, amount) in [(2, 300), (3, 40), (1, 110)] {
    _ = q.ann.send(q.pledge(:first, lot_number, amount))
  }

  for (lot_number, amount) in [(2, 100), (3, 110)] {
    _ = q.bo.send(q.pledge(:first, lot_number, amount))
  }

  q.admin.send(Server.rounds.close(q.id, :first))
  _ = (q.ann.send(q.pledge(:rescue, 3, 100)), q.bo.send(q.pledge(:rescue, 1, 15)))
  for member in [q.ann, q.bo] {
    member.send(Server.pledges.set_finished(q.id, :rescue, true))
  }

  q.admin.send(Server.rounds.close(q.id, :rescue))
  q
}
